wafer,good,failed
W1,3,0
W3,0,2

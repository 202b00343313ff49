good,failed
3,2

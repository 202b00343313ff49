wafer,dies
W1,4
W2,4
W3,4
W4,4

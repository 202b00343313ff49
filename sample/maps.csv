wafer,x,y,bin
W1,0,0,1
W1,1,0,1
W1,0,1,7
W1,1,1,1
W2,0,0,7
W2,1,0,1
W2,0,1,9
W2,1,1,1
W3,0,0,1
W3,1,0,1
W3,0,1,1
W3,1,1,9

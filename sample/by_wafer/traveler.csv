step,scrapped,broken
litho,,
etch,W4,
backgrind,,W2

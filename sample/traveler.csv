step,scrapped,broken
litho,,
backgrind,,W2


2114180280 14754 35 2 5454

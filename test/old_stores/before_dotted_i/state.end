
1887150363 9333 24 2 4818

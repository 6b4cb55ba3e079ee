
3004048612 2136 6 2 1884

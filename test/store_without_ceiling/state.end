
78129451 2440 8 2 1988

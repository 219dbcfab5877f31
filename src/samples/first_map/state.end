
1658532850 2139 9 2 1496

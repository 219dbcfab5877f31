
3208979161 1851 6 2 1567

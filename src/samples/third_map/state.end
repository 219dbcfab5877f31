
2404054806 2019 7 2 1611


4087957803 5171 11 3 3272


786930155 28295 66 2 3174

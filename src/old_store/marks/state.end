
2398550203 22796 104 3 5166

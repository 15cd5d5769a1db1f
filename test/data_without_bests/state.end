
2564645735 1854 11 2 1289

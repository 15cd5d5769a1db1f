
2663260806 1410 5 2 1289

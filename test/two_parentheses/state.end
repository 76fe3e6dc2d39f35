
1422818382 6369 9 2 4022


1450688310 8920 18 2 4022

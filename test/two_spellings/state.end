
1389037969 6202 11 2 3760

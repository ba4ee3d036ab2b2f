
3828871936 17082 15 2 2239

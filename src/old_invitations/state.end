
3719204875 11861 18 2 5491


2000316340 21014 35 2 4797

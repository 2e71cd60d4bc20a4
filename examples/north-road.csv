site,sex,age,count
North Road,f,0-4,137
North Road,f,5-11,222
North Road,f,12-17,159
North Road,f,18-59,473
North Road,f,60+,21
North Road,m,0-4,160
North Road,m,5-11,222
North Road,m,12-17,134
North Road,m,18-59,338
North Road,m,60+,34

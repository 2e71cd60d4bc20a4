site,sex,age,count
River Gate,f,0,57
River Gate,f,1,42
River Gate,f,2,49
River Gate,f,3,55
River Gate,f,4,42
River Gate,f,5,49
River Gate,f,6,47
River Gate,f,7,42
River Gate,f,8,45
River Gate,f,9,41
River Gate,f,10,59
River Gate,f,11,33
River Gate,f,12,30
River Gate,f,13,31
River Gate,f,14,25
River Gate,f,15,77
River Gate,f,16,35
River Gate,f,17,16
River Gate,f,18,21
River Gate,f,19,19
River Gate,f,20,58
River Gate,f,21,17
River Gate,f,22,17
River Gate,f,23,8
River Gate,f,24,16
River Gate,f,25,60
River Gate,f,26,12
River Gate,f,27,14
River Gate,f,28,10
River Gate,f,29,10
River Gate,f,30,44
River Gate,f,31,10
River Gate,f,32,13
River Gate,f,33,5
River Gate,f,34,5
River Gate,f,35,50
River Gate,f,36,8
River Gate,f,37,7
River Gate,f,38,8
River Gate,f,39,7
River Gate,f,40,44
River Gate,f,41,5
River Gate,f,42,3
River Gate,f,43,8
River Gate,f,44,4
River Gate,f,45,25
River Gate,f,46,7
River Gate,f,47,3
River Gate,f,48,4
River Gate,f,49,3
River Gate,f,50,24
River Gate,f,51,5
River Gate,f,52,4
River Gate,f,53,4
River Gate,f,54,6
River Gate,f,55,20
River Gate,f,56,7
River Gate,f,57,2
River Gate,f,58,4
River Gate,f,59,4
River Gate,f,60,14
River Gate,f,61,2
River Gate,f,62,5
River Gate,f,63,2
River Gate,f,64,1
River Gate,f,65,5
River Gate,f,66,3
River Gate,f,67,2
River Gate,f,68,1
River Gate,f,70,6
River Gate,f,71,2
River Gate,f,73,2
River Gate,f,75,3
River Gate,f,76,1
River Gate,f,80,1
River Gate,f,85,1
River Gate,f,86,1
River Gate,f,89,1
River Gate,f,90,1
River Gate,m,0,37
River Gate,m,1,52
River Gate,m,2,43
River Gate,m,3,38
River Gate,m,4,39
River Gate,m,5,63
River Gate,m,6,39
River Gate,m,7,39
River Gate,m,8,31
River Gate,m,9,34
River Gate,m,10,56
River Gate,m,11,24
River Gate,m,12,33
River Gate,m,13,21
River Gate,m,14,19
River Gate,m,15,59
River Gate,m,16,20
River Gate,m,17,13
River Gate,m,18,18
River Gate,m,19,18
River Gate,m,20,63
River Gate,m,21,20
River Gate,m,22,9
River Gate,m,23,8
River Gate,m,24,3
River Gate,m,25,37
River Gate,m,26,6
River Gate,m,27,9
River Gate,m,28,2
River Gate,m,29,3
River Gate,m,30,30
River Gate,m,31,7
River Gate,m,32,3
River Gate,m,33,9
River Gate,m,34,2
River Gate,m,35,30
River Gate,m,36,4
River Gate,m,37,4
River Gate,m,38,5
River Gate,m,39,3
River Gate,m,40,21
River Gate,m,41,3
River Gate,m,42,7
River Gate,m,43,8
River Gate,m,44,6
River Gate,m,45,23
River Gate,m,46,8
River Gate,m,47,7
River Gate,m,48,5
River Gate,m,49,4
River Gate,m,50,27
River Gate,m,51,7
River Gate,m,52,4
River Gate,m,53,6
River Gate,m,54,2
River Gate,m,55,19
River Gate,m,56,5
River Gate,m,57,2
River Gate,m,58,5
River Gate,m,60,11
River Gate,m,61,6
River Gate,m,63,2
River Gate,m,65,7
River Gate,m,66,3
River Gate,m,68,3
River Gate,m,70,2
River Gate,m,73,1
River Gate,m,74,1
River Gate,m,75,2
River Gate,m,76,2
River Gate,m,77,1
River Gate,m,79,1
River Gate,m,80,1
River Gate,m,82,1

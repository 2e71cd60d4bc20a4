site,sex,age,count
Clinic,f,0-0,29
Clinic,f,1-4,110
Clinic,f,5-9,136
Clinic,f,10-14,84
Clinic,f,15-19,84
Clinic,f,20-24,82
Clinic,f,25-29,58
Clinic,f,30-34,41
Clinic,f,35-39,45
Clinic,f,40-49,60
Clinic,f,50-59,42
Clinic,f,60+,30
Clinic,m,0-0,34
Clinic,m,1-4,112
Clinic,m,5-9,113
Clinic,m,10-14,95
Clinic,m,15-19,81
Clinic,m,20-24,48
Clinic,m,25-29,34
Clinic,m,30-34,30
Clinic,m,35-39,18
Clinic,m,40-49,58
Clinic,m,50-59,45
Clinic,m,60+,31

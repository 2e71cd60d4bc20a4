need,sex,age,amount,per
Classrooms,all,6-11,1,40
Secondary places,all,12-17,1,1
Grain kg,all,0-4,0.3,1
Grain kg,all,5+,0.45,1
Hygiene kits,female,12-49,1,1
Water liters,all,0+,15,1

date,ticket,collector,plastic,kg,naira_per_kg
2027-01-08,1,Amina,PET,12.50,150
2027-01-08,2,Tunde,HDPE,3.05,200
2027-01-08,3,Ngozi,PET,10.56,150
2027-01-08,4,Bisi,PP,5.00,120
2027-01-08,5,Musa,PP,5.00,120

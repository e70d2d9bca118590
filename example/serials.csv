date,ticket,collector,plastic,kg,naira_per_kg,serial
2027-01-09,1,Amina,PET,12.50,150,001001
2027-01-09,2,Tunde,HDPE,3.05,200,
2027-01-09,3,Bisi,PP,5.00,120,001004
2027-01-09,4,Musa,PP,5.00,120,001005

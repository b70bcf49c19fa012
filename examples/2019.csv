id,distance,type,clock,depth
W10,0.00,weld,,
A1,4.20,corrosion,11:50,18
W20,12.10,weld,,
V1,18.00,valve,,
W30,23.50,weld,,
A2,30.05,corrosion,6:00,25
W40,35.90,weld,,
W50,45.70,weld,,
A3,51.00,corrosion,5:30,62
W60,57.60,weld,,
W70,68.30,weld,,
A4,75.40,corrosion,3:15,10
W80,80.90,weld,,
W90,92.10,weld,,

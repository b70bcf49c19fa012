id,distance,type,clock,depth
G1,2.00,weld,,
B1,6.26,corrosion,12:10,31
G2,14.22,weld,,
V1,20.18,valve,,
B2,32.33,corrosion,6:10,25
G3,38.26,weld,,
G4,48.16,weld,,
G5,52.00,weld,,
B3,53.51,corrosion,5:30,8
G6,55.00,weld,,
G7,60.18,weld,,
G8,70.98,weld,,
G9,83.71,weld,,
B4,88.00,corrosion,7:45,14
G10,95.02,weld,,

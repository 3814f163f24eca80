code,name,quantity,material,length,width,thickness,grain,edges,holes
SL,Left side,1,Oak,2000,580,18,lengthwise,L1 W2,89 50 8 A 12; 89 530 8 A 12; 1991 50 8 A 12; 1991 530 8 A 12; 1500 37 5 A 12; 1500 543 5 A 12; 1564 37 5 A 12; 1564 543 5 A 12; 1628 37 5 A 12; 1628 543 5 A 12
SR,Right side,1,Oak,2000,580,18,lengthwise,L1 W2,89 50 8 B 12; 89 530 8 B 12; 1991 50 8 B 12; 1991 530 8 B 12; 1500 37 5 B 12; 1500 543 5 B 12; 1564 37 5 B 12; 1564 543 5 B 12; 1628 37 5 B 12; 1628 543 5 B 12
TB,Top and bottom,2,Oak,864,580,18,lengthwise,L1,0 50 8 W1 30; 0 530 8 W1 30; 864 50 8 W2 30; 864 530 8 W2 30
DR,Door,2,Oak,1916,447,18,lengthwise,L1 L2 W1 W2,100 22 35 B 13; 958 22 35 B 13; 1816 22 35 B 13; 894 410 5; 1022 410 5
DV,Divider,1,Oak,1400,400,18,lengthwise,L1,0 50 8 W1 30; 0 350 8 W1 30; 1400 50 8 W2 30; 1400 350 8 W2 30
HS,Hat shelf,1,Oak,862,540,18,lengthwise,L1,
SS,Small shelf,2,Oak,421,400,18,lengthwise,L1,
PL,Plinth,1,Oak,864,80,18,lengthwise,L1,
DF,Drawer front,2,Oak,417,180,18,lengthwise,L1 L2 W1 W2,208.5 90 5
DS,Drawer side,4,White,380,140,16,any,L2,20 40 8 A 10; 20 100 8 A 10; 360 40 8 A 10; 360 100 8 A 10
BK,Back,1,HDF,1910,890,6,any,,

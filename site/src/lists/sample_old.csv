code,name,quantity,material,length,width,thickness,grain,edges,holes
SL,Left side,1,Oak,2100,580,18,lengthwise,L1 W2,89 50 8 A 12; 89 530 8 A 12; 2091 50 8 A 12; 2091 530 8 A 12; 1500 37 5 A 12; 1500 543 5 A 12; 1564 37 5 A 12; 1564 543 5 A 12; 1628 37 5 A 12; 1628 543 5 A 12
SR,Right side,1,Oak,2100,580,18,lengthwise,L1 W2,89 50 8 B 12; 89 530 8 B 12; 2091 50 8 B 12; 2091 530 8 B 12; 1500 37 5 B 12; 1500 543 5 B 12; 1564 37 5 B 12; 1564 543 5 B 12; 1628 37 5 B 12; 1628 543 5 B 12
TB,Top and bottom,2,Oak,964,580,18,lengthwise,L1,0 50 8 W1 30; 0 530 8 W1 30; 964 50 8 W2 30; 964 530 8 W2 30
DR,Door,2,Oak,2016,497,18,lengthwise,L1 L2 W1 W2,100 22 35 B 13; 1008 22 35 B 13; 1916 22 35 B 13; 944 460 5; 1072 460 5
HS,Hat shelf,1,Oak,962,540,18,lengthwise,L1,
FS,Filler strip,1,Oak,864,80,18,lengthwise,L1,
DF,Drawer front,2,Oak,958,180,18,crosswise,L1 L2 W1 W2,415 90 5; 543 90 5
DS,Drawer side,4,White,380,140,16,any,L2,20 40 8 A 10; 20 100 8 A 10; 360 40 8 A 10; 360 100 8 A 10
BK,Back,1,HDF,2010,990,3,any,,

name,length,width,value,grain
drawer front,396,140,6.50,length
drawer side,450,120,4.80,length
door panel,520,310,19.00,length
shelf,564,280,16.50,length
toe kick,600,95,4.20,length
corner block,75,75,0.35,any
cleat,250,45,0.80,any
jig base,300,200,5.00,any

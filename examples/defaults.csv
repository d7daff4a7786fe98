pond,kg,rate
North,600,
South,400,0.02

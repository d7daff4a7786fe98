pond,fish,grams_each,water_c,stock_kg
North,5000,120,27,100
South,8000,45.5,19,
Nursery,20000,4,12,60

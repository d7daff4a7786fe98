pond,kg,month,feed_type
North,600,3,floating
South,350,1,sinking
Nursery,80,2,crumble

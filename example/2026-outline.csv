shape,kind,x,y
flight,area,-20,-10
flight,area,45,-10
flight,area,45,35
flight,area,-20,35
cloud,hole,20,13
cloud,hole,29,14
cloud,hole,24,21

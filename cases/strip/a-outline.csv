shape,kind,x,y
flight,area,0,0
flight,area,200,0
flight,area,200,2000
flight,area,0,2000

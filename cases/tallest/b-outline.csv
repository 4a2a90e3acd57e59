shape,kind,x,y
flight,area,-1.58,-7.72
flight,area,1508.41,-1.13
flight,area,1508.23,38.87
flight,area,-1.75,32.28

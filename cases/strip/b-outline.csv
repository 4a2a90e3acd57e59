shape,kind,x,y
flight,area,183.4,-2.07
flight,area,383.4,-1.37
flight,area,376.42,1998.61
flight,area,176.42,1997.92

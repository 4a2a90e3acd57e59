shape,kind,x,y
transect,area,0,0
transect,area,215,0
transect,area,215,10
transect,area,0,10

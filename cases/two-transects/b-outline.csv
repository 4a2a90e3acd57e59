shape,kind,x,y
transect,area,99,0
transect,area,313,0
transect,area,313,10
transect,area,99,10

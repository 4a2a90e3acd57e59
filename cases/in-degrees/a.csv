id,x,y,height
a1,-60.0000000,-2.6000000,41.2
a2,-59.9997477,-2.5999730,35.0
a3,-59.9997207,-2.5997658,47.5
a4,-59.9999820,-2.5997297,38.4
a5,-59.9998739,-2.5998919,33.1
a6,-59.9998198,-2.5998288,29.8
a7,-60.0001351,-2.5998739,36.6

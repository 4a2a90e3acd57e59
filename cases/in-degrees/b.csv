id,x,y,height
b1,-59.9996792,-2.5997934,47.8
b2,-59.9999702,-2.6000135,41.5
b3,-59.9998408,-2.5999114,31.9
b4,-59.9997154,-2.6000012,35.6
b5,-59.9999405,-2.5997450,38.8
b6,-59.9998807,-2.5998295,24.3

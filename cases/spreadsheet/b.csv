id,x,y,height
b1,809507.25,9712002.5,41.5
b2,809531.25,9712000.5,35.3
b3,809536.25,9712024.5,47.8
b4,809506.25,9712028.5,38.7
b5,809517.25,9712009.5,33.4
b6,809540.25,9712011.5,29.7
b7,809512.25,9712018.5,44.6
b8,809521.25,9712033.5,32
b9,809539.25,9712034.5,27.9
b10,809520.25,9712001.5,37.1
b11,809525.25,9712019.5,30.1
b12,809529.25,9712010.5,34.9

Height,Species,Y,X,ID
41.204,Dinizia,9712005,809504,a1
35.004,Dinizia,9712003,809528,"Plot 2, tag 7"
47.504,Dinizia,9712027,809533,açaí 3
38.404,Dinizia,9712031,809503,a4
33.104,Dinizia,9712012,809514,a5
29.404,Dinizia,9712014,809537,a6
44.304,Dinizia,9712021,809509,a7
31.704,Dinizia,9712036,809518,a8
27.604,Dinizia,9712037,809536,a9
36.804,Dinizia,9712004,809517,a10
29.804,Dinizia,9712022,809522,a11
34.604,Dinizia,9712013,809526,a12

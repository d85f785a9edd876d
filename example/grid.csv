record,bus,name,kv,vmin,vmax,plant,pmin,p,pmax,qmax,share,to,r,x
bus,1,ALDER,345,0.95,1.05,,,,,,,,,
bus,2,BIRCH,13.8,1.0002,1.0003,,,,,,,,,
gen,2,,,,,Birch,40,133.42,133.42,1e10,0.333333333,,,
gen,2,,,,,Birch,40,120,150,60,0.333333333,,,
gen,2,,,,,Birch,40,120,150,60,0.333333333,,,
line,1,,,,,,,,,,,2,0.00000004,0.0000123456
end,,,,,,,,,,,,,,

income,aid,region,wave
210,10,north,1
340,0,south,2
185,2.5,east,2
260,7.25,south,1
305,4,north,2
150,12,east,1

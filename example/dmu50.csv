machine,DMU50
units,mm
tool,length_offset,radius_offset,shape,diameter,reach,note
1,1,51,flat,8,20,stub
2,2,52,bull 1,12,40,
3,3,53,flat,8,28,
7,7,57,bull 0.5,12,40,
9,9,59,flat,8,50,long series
14,14,64,drill 118,6.8,45,

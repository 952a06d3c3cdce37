machine,VF2
units,mm
tool,length_offset,radius_offset,shape,diameter,reach,note
1,1,21,bull 0.5,12,35,rougher
2,2,22,flat,8,25,finisher
3,3,23,drill 118,6.8,45,
4,4,24,ball,6,20,

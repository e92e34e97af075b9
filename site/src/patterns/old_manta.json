{"own":[{"name":"My Manta rayada","frames":4,"pedals":2,"warp":["indigo","indigo","indigo","indigo","indigo","indigo","indigo","indigo","indigo","indigo","indigo","indigo","indigo","indigo","indigo","indigo","turquoise","turquoise","turquoise","turquoise","indigo","indigo","indigo","indigo","indigo","indigo","indigo","indigo","indigo","indigo","indigo","indigo","indigo","indigo","red","red","red","red","red","red","yellow","yellow","indigo","indigo","indigo","indigo","indigo","indigo","indigo","indigo","indigo","indigo","indigo","indigo","indigo","indigo","indigo","indigo","indigo","indigo","indigo","indigo","yellow","yellow","red","red","red","red","red","red","indigo","indigo","indigo","indigo","indigo","indigo","indigo","indigo","indigo","indigo","indigo","indigo","indigo","indigo","turquoise","turquoise","turquoise","turquoise","indigo","indigo","indigo","indigo","indigo","indigo","indigo","indigo","indigo","indigo","indigo","indigo","indigo","indigo","indigo","indigo"],"threading":[0,1,2,3],"ties":[[true,false,true,false,false,false,false,false],[false,true,false,true,false,false,false,false],[false,false,false,false,false,false,false,false],[false,false,false,false,false,false,false,false],[false,false,false,false,false,false,false,false],[false,false,false,false,false,false,false,false],[false,false,false,false,false,false,false,false],[false,false,false,false,false,false,false,false],[false,false,false,false,false,false,false,false],[false,false,false,false,false,false,false,false]],"steps":[0,1],"weft":"white"}],"on_the_loom":"My Manta rayada"}

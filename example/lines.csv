section,station,northing,easting
1,130,2010078,6700104
1,370,2010222,6700296
3,130,2010478,6699804
3,370,2010622,6699996

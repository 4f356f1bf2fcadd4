point,northing,easting,elevation,description
101,2010079.12,6700104.66,115.954,LEVEE TOP
102,2010222.4,6700298.2,114.607,LEVEE TOP
103,2010623.6,6699994.8,116.3,LEVEE TOP
104,2010059.4,6700074.2,108.1,TOE
105,2010097,6700133.5,108.45,TOE
106,2010246,6700328,109.5,TOE
107,2010204,6700269.5,108.6,TOE
108,2010645.8,6700034.4,109.6,TOE
109,2010604,6699972,109.4,TOE

section,station,elevation,mark,stretch
1,95,105.4,,west
1,124,113.6,,west
1,130,113.85,crest,west
1,136,113.7,,west
1,165,105.9,,west
1,204,104.8,left_bank,west
1,338,106.1,,east
1,371,112.1,crest,east
1,410,105.6,,east

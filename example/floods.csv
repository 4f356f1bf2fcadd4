section,elevation
1,112.2
2,112.4
3,112.6

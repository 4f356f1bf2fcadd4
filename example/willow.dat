T1  WILLOW SLOUGH LEVEE DISTRICT
T2  100-YEAR FLOOD
T3  WILLOW SLOUGH
J1             2                                           12000   111.0
NC  .060    .060    .035
X1   1.0      10   200.0   300.0
GR 106.0     0.0   105.5   100.0   112.0   130.0   106.0   160.0   105.0   200.0
GR  95.0   250.0   105.0   300.0   106.0   340.0   112.5   370.0   105.5   420.0
X1   2.0       0                     500     500     500             0.4
X1   3.0       0                     500     500     500             0.4
EJ
ER

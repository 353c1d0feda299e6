# name    channel  low  high  first  last  blind
rail      2        4.9  5.1   2      end   0
shunt     1        0    0.15  2      6     3
power-up  2        0    5.1   0      4     1

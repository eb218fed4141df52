Seeds 7 to 8

tv's cast picker     median     p95     max  seed
  fill from 0.000s   0.815s  0.936s  0.936s     7
  fill from 10.000s  0.000s  0.000s  0.000s     7
  fill from 22.000s  0.855s  0.996s  0.996s     7
  missing            1.670s  1.932s  1.932s     7
  stale              0.000s  0.000s  0.000s     7
  doubled            0.000s  0.000s  0.000s     7
  wrong              1.670s  1.932s  1.932s     7
  drop-outs               0       0       0     7

tv's audio picker    median     p95     max  seed
  fill from 0.000s   0.000s  0.000s  0.000s     7
  fill from 10.000s  5.097s  5.193s  5.193s     8
  fill from 22.000s  0.133s  0.135s  0.135s     8
  missing            5.230s  5.328s  5.328s     8
  stale              0.005s  0.005s  0.005s     7
  doubled            0.000s  0.000s  0.000s     7
  wrong              5.235s  5.333s  5.333s     8
  drop-outs               0       0       0     7

phone's cast picker  median     p95     max  seed
  fill from 10.000s  0.074s  0.185s  0.185s     7
  missing            0.924s  1.176s  1.176s     7
  stale              2.850s  2.991s  2.991s     7
  doubled            0.000s  0.000s  0.000s     7
  wrong              2.924s  3.176s  3.176s     7
  drop-outs               0       0       0     7

spare's cast picker  median     p95     max  seed
  missing            0.000s  0.000s  0.000s     7
  stale              0.000s  0.000s  0.000s     7
  doubled            0.000s  0.000s  0.000s     7
  wrong              0.000s  0.000s  0.000s     7
  drop-outs               0       0       0     7

Traffic          median  p95  max  seed
  packets sent       42   42   42     7
  answers sent        3    3    3     7
  answers saved      12   12   12     7

Seeds 1 to 20

phone's cast picker   median      p95      max  seed
  fill from 0.000s    0.924s   1.001s   1.002s     8
  fill from 50.000s   0.076s   0.121s   0.126s     5
  missing             0.998s   1.095s   1.103s    10
  stale              40.000s  40.000s  40.000s     1
  doubled             0.000s   0.000s   0.000s     1
  wrong              40.998s  41.095s  41.103s    10
  drop-outs                0        0        0     1

Traffic          median  p95  max  seed
  packets sent       24   24   24     1
  answers sent        1    1    1     1
  answers saved      14   14   14     1

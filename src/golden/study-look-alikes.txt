Seeds 1 to 3

p's cast picker      median      p95      max  seed
  fill from 0.000s   0.891s   0.915s   0.915s     3
  missing            1.682s   1.902s   1.902s     3
  stale             16.886s  16.910s  16.910s     3
  doubled           14.957s  15.115s  15.115s     2
  wrong             17.777s  17.825s  17.825s     3
  drop-outs               0        0        0     1

Traffic          median  p95  max  seed
  packets sent       25   25   25     1
  answers sent        0    0    0     1
  answers saved       8    8    8     1

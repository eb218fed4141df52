Seeds 1 to 20

phone's cast picker  median      p95      max  seed
  fill from 30.000s  3.187s    never    never     4
  missing            3.187s  10.000s  10.000s     4
  stale              0.000s   0.000s   0.000s     1
  doubled            0.000s   0.000s   0.000s     1
  wrong              3.187s  10.000s  10.000s     4
  drop-outs               0        0        0     1

Traffic          median  p95  max  seed
  packets sent       36   38   38     1
  answers sent       12   14   14     1
  answers saved       0    0    0     1

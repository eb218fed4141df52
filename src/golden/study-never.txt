Seeds 1 to 4

phone's cast picker   median      p95      max  seed
  fill from 5.000s     never    never    never     1
  fill from 10.000s   0.130s   0.158s   0.158s     3
  missing            32.005s  32.005s  32.005s     1
  stale               0.000s   0.000s   0.000s     1
  doubled             0.000s   0.000s   0.000s     1
  wrong              32.005s  32.005s  32.005s     1
  drop-outs                1        1        1     1

Traffic          median  p95  max  seed
  packets sent       24   24   24     1
  answers sent        8    8    8     1
  answers saved       3    3    3     1

Seeds 1 to 1

phone's cast picker    median       p95       max  seed
  fill from 0.000s     0.822s    0.822s    0.822s     1
  missing              1.805s    1.805s    1.805s     1
  stale              100.110s  100.110s  100.110s     1
  doubled              0.000s    0.000s    0.000s     1
  wrong              101.915s  101.915s  101.915s     1
  drop-outs                 0         0         0     1

Traffic          median  p95  max  seed
  packets sent       24   24   24     1
  answers sent        1    1    1     1
  answers saved       9    9    9     1

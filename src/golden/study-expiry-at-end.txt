Seeds 1 to 1

p's cast picker     median     p95     max  seed
  fill from 0.000s  0.822s  0.822s  0.822s     1
  missing           0.822s  0.822s  0.822s     1
  stale             0.000s  0.000s  0.000s     1
  doubled           0.000s  0.000s  0.000s     1
  wrong             0.822s  0.822s  0.822s     1
  drop-outs              0       0       0     1

Traffic          median  p95  max  seed
  packets sent       10   10   10     1
  answers sent        1    1    1     1
  answers saved       2    2    2     1

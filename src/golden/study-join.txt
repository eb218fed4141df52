Seeds 41 to 70

phone's cast picker    median       p95       max  seed
  fill from 0.000s     0.963s    1.849s    1.949s    56
  fill from 20.000s   11.938s   43.120s   43.134s    46
  missing             13.014s   43.943s   44.097s    46
  stale               91.129s   92.015s   93.049s    66
  doubled              0.005s   32.005s   92.005s    49
  wrong              104.170s  132.057s  132.183s    46
  drop-outs                 0         0         0    41

tablet's cast picker    median       p95       max  seed
  fill from 0.000s      0.903s    1.128s    1.208s    55
  fill from 20.000s    12.073s   44.920s  103.149s    54
  missing              13.161s   46.128s  104.145s    54
  stale                91.154s   92.133s   92.205s    58
  doubled               0.005s    0.999s   92.002s    49
  wrong               104.108s  132.123s  132.378s    55
  drop-outs                  0         0         0    41

Traffic          median  p95  max  seed
  packets sent       58   62   63    66
  answers sent        8   10   11    65
  answers saved      37   40   43    49

Timeline
    0.817s  tv     offers cast "TV"
    0.822s  phone  cast picker shows 1 service
                     + "TV" on tv

Pickers at 300.000s
  phone's cast picker shows 1 service
    "TV" on tv

Renamings: none

Clashes not yet settled: none

Traffic
  packets sent           15
  misses by a receiver    0
  answers sent            0
  answers saved           9
    by the asker's copy   9
    by another reply      0

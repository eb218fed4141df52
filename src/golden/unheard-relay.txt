Timeline
    0.817s  tv     offers cast "TV"
   10.000s  phone  is plugged in
   11.165s  phone  cast picker shows 1 service
                     + "TV" on tv

Pickers at 300.000s
  phone's cast picker shows 1 service
    "TV" on tv

Renamings: none

Clashes not yet settled: none

Traffic
  packets sent           18
  misses by a receiver    2
  answers sent            3
  answers saved           9
    by the asker's copy   8
    by another reply      1

Timeline
    0.817s  tv     offers cast "TV"
    5.000s  tv     is unplugged
   10.000s  phone  is plugged in
   10.061s  phone  cast picker shows 1 service
                     + "TV" on tv

Pickers at 60.000s
  phone's cast picker shows 1 service
    "TV" on tv

Renamings: none

Clashes not yet settled: none

Traffic
  packets sent           12
  misses by a receiver    0
  answers sent            1
  answers saved           0
    by the asker's copy   0
    by another reply      0

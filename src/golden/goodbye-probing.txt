Timeline
    0.817s  tv     offers cast "TV"
    0.822s  phone  cast picker shows 1 service
                     + "TV" on tv
   10.000s  tv     is unplugged
   20.000s  tv     is plugged in
   20.500s  tv     shuts down
   20.505s  phone  cast picker shows nothing
                     - "TV" on tv is gone

Pickers at 4800.000s
  phone's cast picker shows nothing

Renamings: none

Clashes not yet settled: none

Traffic
  packets sent           93
  misses by a receiver    0
  answers sent            0
  answers saved           3
    by the asker's copy   3
    by another reply      0

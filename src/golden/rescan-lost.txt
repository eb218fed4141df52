Timeline
    0.817s  tv     offers cast "Living Room"
    0.822s  phone  cast picker shows 1 service
                     + "Living Room" on tv
   20.000s  phone  rescans
   20.000s  phone  cast picker shows nothing
                     - "Living Room" on tv is gone
   23.113s  phone  cast picker shows 1 service
                     + "Living Room" on tv

Pickers at 30.000s
  phone's cast picker shows 1 service
    "Living Room" on tv

Renamings: none

Clashes not yet settled: none

Traffic
  packets sent           15
  misses by a receiver    2
  answers sent            1
  answers saved           5
    by the asker's copy   5
    by another reply      0

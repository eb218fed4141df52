Timeline
    0.817s  tv      offers cast "TV"
   10.000s  phone   is plugged in
   10.500s  tablet  is plugged in
   10.579s  tablet  cast picker shows 1 service
                      + "TV" on tv
   11.083s  phone   cast picker shows 1 service
                      + "TV" on tv

Pickers at 20.000s
  phone's cast picker shows 1 service
    "TV" on tv
  tablet's cast picker shows 1 service
    "TV" on tv

Renamings: none

Clashes not yet settled: none

Traffic
  packets sent           17
  misses by a receiver    3
  answers sent            4
  answers saved           7
    by the asker's copy   5
    by another reply      2

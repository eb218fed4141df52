Timeline
    0.817s  tv      offers cast "TV"
    0.822s  phone   cast picker shows 1 service
                      + "TV" on tv
   20.000s  tv      is unplugged
   40.000s  new-tv  is plugged in
   40.855s  new-tv  offers cast "TV"
   40.860s  phone   cast picker shows 2 services
                        "TV" on tv
                      + "TV" on new-tv

Pickers at 300.000s
  phone's cast picker shows 2 services
    "TV" on tv
    "TV" on new-tv

Renamings: none

Clashes not yet settled: none

Traffic
  packets sent           24
  misses by a receiver    0
  answers sent            0
  answers saved           8
    by the asker's copy   8
    by another reply      0

Timeline
    0.817s  tv      offers cast "Living Room"
    0.822s  phone   cast picker shows 1 service
                      + "Living Room" on tv
    0.822s  tablet  cast picker shows 1 service
                      + "Living Room" on tv
   10.000s  tv      is unplugged
   20.000s  new-tv  is plugged in
   20.855s  new-tv  offers cast "Living Room"
   20.860s  phone   cast picker shows 2 services
                        "Living Room" on tv
                      + "Living Room" on new-tv
   20.860s  tablet  cast picker shows 2 services
                        "Living Room" on tv
                      + "Living Room" on new-tv
   50.000s  phone   rescans
   50.000s  phone   cast picker shows nothing
                      - "Living Room" on tv is gone
                      - "Living Room" on new-tv is gone
   50.122s  phone   cast picker shows 1 service
                      + "Living Room" on new-tv

Pickers at 120.000s
  phone's cast picker shows 1 service
    "Living Room" on new-tv
  tablet's cast picker shows 2 services
    "Living Room" on tv
    "Living Room" on new-tv

Renamings: none

Clashes not yet settled: none

Traffic
  packets sent           34
  misses by a receiver    0
  answers sent            1
  answers saved          15
    by the asker's copy  15
    by another reply      0

Timeline
    0.817s  tv       offers cast "Living Room"
    0.822s  phone    cast picker shows 1 service
                       + "Living Room" on tv
    0.855s  speaker  offers cast "Kitchen"
    0.860s  phone    cast picker shows 2 services
                       + "Kitchen" on speaker
                         "Living Room" on tv
   10.000s  tv       shuts down
   10.005s  phone    cast picker shows 1 service
                         "Kitchen" on speaker
                       - "Living Room" on tv is gone
   12.000s  speaker  is unplugged
   20.000s  phone    rescans
   20.000s  phone    cast picker shows nothing
                       - "Kitchen" on speaker is gone
   20.013s  phone    cast picker shows 1 service
                       + "Kitchen" on speaker

Pickers at 30.000s
  phone's cast picker shows 1 service
    "Kitchen" on speaker

Renamings: none

Clashes not yet settled: none

Traffic
  packets sent           25
  misses by a receiver    1
  answers sent            6
  answers saved           6
    by the asker's copy   6
    by another reply      0

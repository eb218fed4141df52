Timeline
    0.817s  tv       offers cast "Living Room"
    0.822s  tv       cast picker shows 1 service
                       + "Living Room" on tv
    0.855s  speaker  offers audio "Kitchen"
    0.860s  tv       audio picker shows 1 service
                       + "Kitchen" on speaker
   20.000s  tv       rescans
   20.000s  tv       cast picker shows nothing
                       - "Living Room" on tv is gone
   20.000s  tv       audio picker shows nothing
                       - "Kitchen" on speaker is gone
   20.041s  tv       cast picker shows 1 service
                       + "Living Room" on tv
   20.080s  tv       audio picker shows 1 service
                       + "Kitchen" on speaker

Pickers at 30.000s
  tv's cast picker shows 1 service
    "Living Room" on tv
  tv's audio picker shows 1 service
    "Kitchen" on speaker

Renamings: none

Clashes not yet settled: none

Traffic
  packets sent           30
  misses by a receiver    0
  answers sent            2
  answers saved          14
    by the asker's copy  14
    by another reply      0

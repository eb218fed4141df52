Timeline
    0.817s  tv       offers cast "TV"
    0.855s  speaker  offers cast "Speaker"
   10.000s  phone    is plugged in
   10.076s  phone    cast picker shows 2 services
                       + "Speaker" on speaker
                       + "TV" on tv

Pickers at 60.000s
  phone's cast picker shows 2 services
    "Speaker" on speaker
    "TV" on tv

Renamings: none

Clashes not yet settled: none

Traffic
  packets sent           17
  misses by a receiver    0
  answers sent            2
  answers saved          12
    by the asker's copy  10
    by another reply      2

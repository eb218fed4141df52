Timeline
    0.817s  tv  offers cast "TV"
    0.822s  p   cast picker shows 1 service
                  + "TV" on tv
    1.500s  tv  is unplugged
    5.817s  p   cast picker shows nothing
                  - "TV" on tv has expired

Pickers at 5.817s
  p's cast picker shows nothing

Renamings: none

Clashes not yet settled: none

Traffic
  packets sent           8
  misses by a receiver   0
  answers sent           0
  answers saved          1
    by the asker's copy  1
    by another reply     0

Timeline
    0.817s  tv      offers cast "TV"
    0.822s  phone   cast picker shows 1 service
                      + "TV" on tv
  130.000s  new-tv  is plugged in
  130.855s  new-tv  offers cast "TV"
  130.860s  phone   cast picker shows 2 services
                        "TV" on tv
                      + "TV" on new-tv
  183.055s  new-tv  renames cast "TV" to "TV (2)", yielding to tv
  183.060s  phone   cast picker shows 1 service
                        "TV" on tv
                      - "TV" on new-tv is gone
  183.985s  new-tv  offers cast "TV (2)"
  183.990s  phone   cast picker shows 2 services
                        "TV" on tv
                      + "TV (2)" on new-tv

Pickers at 300.000s
  phone's cast picker shows 2 services
    "TV" on tv
    "TV (2)" on new-tv

Renamings
  183.055s  new-tv  cast "TV" to "TV (2)"

Clashes not yet settled: none

Traffic
  packets sent           28
  misses by a receiver    5
  answers sent            0
  answers saved          11
    by the asker's copy  11
    by another reply      0

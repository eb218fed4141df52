Timeline
    0.050s  phone   asks for cast
    0.072s  tv      probes for cast "TV"
    0.322s  tv      probes for cast "TV"
    0.572s  tv      probes for cast "TV"
    0.817s  tv      offers cast "TV"
    0.822s  tv      announces cast "TV" for 4500.000s
    0.822s  phone   cast picker shows 1 service
                      + "TV" on tv
    1.050s  phone   asks for cast
                      knows cast "TV" on tv, 4499.772s left
    1.050s  tv      withholds 1 answer: the asker's copy had enough lifetime left
    1.822s  tv      announces cast "TV" for 4500.000s
    2.000s  tv      is unplugged
    2.000s  new-tv  is plugged in
    2.110s  new-tv  probes for cast "TV"
    2.360s  new-tv  probes for cast "TV"
    2.610s  new-tv  probes for cast "TV"
    2.855s  new-tv  offers cast "TV"
    2.860s  new-tv  announces cast "TV" for 4500.000s
    2.860s  phone   cast picker shows 2 services
                        "TV" on tv
                      + "TV" on new-tv
    3.050s  phone   asks for cast
                      knows cast "TV" on tv, 4498.772s left
                      knows cast "TV" on new-tv, 4499.810s left
    3.050s  new-tv  withholds 1 answer: the asker's copy had enough lifetime left
    3.055s  new-tv  announces cast "TV" for 4500.000s
    3.860s  new-tv  announces cast "TV" for 4500.000s
    4.000s  tv      is plugged in
    4.229s  tv      probes for cast "TV"
    4.234s  new-tv  announces cast "TV" for 4500.000s
    4.234s  tv      renames cast "TV" to "TV (2)", yielding to new-tv
    4.259s  tv      probes for cast "TV (2)"
    4.400s  tv      is unplugged
    4.500s  tv      is plugged in
    4.634s  tv      probes for cast "TV (2)"
    4.884s  tv      probes for cast "TV (2)"
    4.900s  tv      shuts down
    4.905s  tv      says goodbye for cast "TV"
    4.905s  phone   cast picker shows 1 service
                        "TV" on new-tv
                      - "TV" on tv is gone
    5.000s  tv      is plugged in
    5.211s  tv      probes for cast "TV (2)"
    5.400s  tv      shuts down

Pickers at 6.000s
  phone's cast picker shows 1 service
    "TV" on new-tv

Renamings
  4.234s  tv  cast "TV" to "TV (2)"

Clashes not yet settled: none

Traffic
  packets sent           21
  misses by a receiver    0
  answers sent            0
  answers saved           2
    by the asker's copy   2
    by another reply      0

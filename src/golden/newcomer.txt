Timeline
    0.817s  tv      offers cast "Living Room"
    1.157s  phone   cast picker shows 1 service
                      + "Living Room" on tv
    2.000s          networks lounge and loft are joined
    4.000s  new-tv  is plugged in
    4.115s  new-tv  renames cast "living room" to "living room (2)", yielding to tv
    4.978s  new-tv  offers cast "living room (2)"
    4.983s  phone   cast picker shows 2 services
                        "Living Room" on tv
                      + "living room (2)" on new-tv
    8.000s  tv      is unplugged
   24.110s  phone   cast picker shows 1 service
                        "living room (2)" on new-tv
                      - "Living Room" on tv has expired
   30.000s  new-tv  shuts down
   30.005s  phone   cast picker shows nothing
                      - "living room (2)" on new-tv is gone

Pickers at 40.000s
  phone's cast picker shows nothing

Renamings
  4.115s  new-tv  cast "living room" to "living room (2)"

Clashes not yet settled: none

Traffic
  packets sent           24
  misses by a receiver    4
  answers sent            2
  answers saved           7
    by the asker's copy   7
    by another reply      0

Timeline
    0.072s  old    probes for cast "TV"
    0.322s  old    probes for cast "TV"
    0.572s  old    probes for cast "TV"
    0.817s  old    offers cast "TV"
    0.822s  old    announces cast "TV" for 120.000s
    1.822s  old    announces cast "TV" for 120.000s
    2.000s  new    is plugged in
    2.110s  new    probes for cast "TV"
    2.360s  new    probes for cast "TV"
    2.610s  new    probes for cast "TV"
    2.855s  new    offers cast "TV"
    2.860s  new    announces cast "TV" for 120.000s
    3.860s  new    announces cast "TV" for 120.000s
    5.000s         networks lounge and loft are joined
    5.000s  phone  is plugged in
    5.050s  phone  asks for cast
    5.120s  new    replies
                     cast "TV" on new, 120.000s left
    5.120s  phone  cast picker shows 1 service
                     + "TV" on new
    5.125s  old    announces cast "TV" for 120.000s
    5.125s  old    withholds 1 answer: another reply had enough lifetime left
    5.125s  new    renames cast "TV" to "TV (2)", yielding to old
    5.125s  phone  cast picker shows 2 services
                     + "TV" on old
                       "TV" on new
    5.130s  new    says goodbye for cast "TV"
    5.130s  phone  cast picker shows 1 service
                       "TV" on old
                     - "TV" on new is gone
    5.310s  new    probes for cast "TV (2)"
    5.500s  new    shuts down

Pickers at 6.000s
  phone's cast picker shows 1 service
    "TV" on old

Renamings
  5.125s  new  cast "TV" to "TV (2)"

Clashes not yet settled: none

Traffic
  packets sent           15
  misses by a receiver    0
  answers sent            1
  answers saved           1
    by the asker's copy   0
    by another reply      1

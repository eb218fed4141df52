Timeline
    0.072s  tv     probes for cast "TV"
                     missed by hub
    0.322s  tv     probes for cast "TV"
                     missed by hub
    0.572s  tv     probes for cast "TV"
    0.817s  tv     offers cast "TV"
    0.822s  tv     announces cast "TV" for 120.000s
    1.822s  tv     announces cast "TV" for 120.000s
    3.000s  phone  is plugged in
    3.050s  phone  asks for cast
    3.061s  hub    replies
                     cast "TV" on tv, 118.761s left
                     missed by phone
    3.061s  tv     withholds 1 answer: another reply had enough lifetime left
    4.050s  phone  asks for cast
    4.062s  hub    replies
                     cast "TV" on tv, 117.760s left
                     missed by phone
    4.165s  tv     replies
                     cast "TV" on tv, 120.000s left
    4.165s  phone  cast picker shows 1 service
                     + "TV" on tv
    6.050s  phone  asks for cast
                     knows cast "TV" on tv, 118.115s left
    6.050s  tv     withholds 1 answer: the asker's copy had enough lifetime left

Pickers at 7.000s
  phone's cast picker shows 1 service
    "TV" on tv

Renamings: none

Clashes not yet settled: none

Traffic
  packets sent           11
  misses by a receiver    4
  answers sent            3
  answers saved           2
    by the asker's copy   1
    by another reply      1

Timeline
    0.072s  tv      probes for cast "TV"
    0.322s  tv      probes for cast "TV"
    0.572s  tv      probes for cast "TV"
    0.817s  tv      offers cast "TV"
    0.822s  tv      announces cast "TV" for 120.000s
    1.822s  tv      announces cast "TV" for 120.000s
    3.000s  phone   is plugged in
    3.000s  tablet  is plugged in
    3.050s  phone   asks for cast
    3.061s  hub     replies
                      cast "TV" on tv, 118.761s left
    3.061s  phone   cast picker shows 1 service
                      + "TV" on tv
    3.061s  tablet  cast picker shows 1 service
                      + "TV" on tv
    3.067s  tablet  asks for cast
                      knows cast "TV" on tv, 118.755s left
    3.079s  hub     replies
                      cast "TV" on tv, 118.743s left
    3.152s  tv      withholds 1 answer: another reply had enough lifetime left
    3.157s  tv      replies
                      cast "TV" on tv, 120.000s left
    4.050s  phone   asks for cast
                      knows cast "TV" on tv, 119.107s left
    4.066s  hub     replies
                      cast "TV" on tv, 119.091s left
    4.067s  tablet  asks for cast
                      knows cast "TV" on tv, 119.090s left
    4.078s  tv      withholds 1 answer: another reply had enough lifetime left
    4.083s  tv      replies
                      cast "TV" on tv, 120.000s left
    4.085s  hub     replies
                      cast "TV" on tv, 119.072s left

Pickers at 5.000s
  phone's cast picker shows 1 service
    "TV" on tv
  tablet's cast picker shows 1 service
    "TV" on tv

Renamings: none

Clashes not yet settled: none

Traffic
  packets sent           15
  misses by a receiver    0
  answers sent            6
  answers saved           2
    by the asker's copy   0
    by another reply      2

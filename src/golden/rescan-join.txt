Timeline
    0.067s  phone  asks for cast
    0.072s  tv     probes for cast "Bedroom"
    0.322s  tv     probes for cast "Bedroom"
    0.572s  tv     probes for cast "Bedroom"
    0.817s  tv     offers cast "Bedroom"
    0.822s  tv     announces cast "Bedroom" for 4500.000s
    1.067s  phone  asks for cast
    1.822s  tv     announces cast "Bedroom" for 4500.000s
    3.067s  phone  asks for cast
    7.067s  phone  asks for cast
    9.000s         networks upstairs and downstairs are joined
   10.000s  phone  rescans
   10.005s  phone  asks for cast
   10.112s  tv     replies
                     cast "Bedroom" on tv, 4500.000s left
   10.112s  phone  cast picker shows 1 service
                     + "Bedroom" on tv
   11.005s  phone  asks for cast
                     knows cast "Bedroom" on tv, 4499.107s left
   11.005s  tv     withholds 1 answer: the asker's copy had enough lifetime left
   13.005s  phone  asks for cast
                     knows cast "Bedroom" on tv, 4497.107s left
   13.005s  tv     withholds 1 answer: the asker's copy had enough lifetime left
   17.005s  phone  asks for cast
                     knows cast "Bedroom" on tv, 4493.107s left
   17.005s  tv     withholds 1 answer: the asker's copy had enough lifetime left

Pickers at 20.000s
  phone's cast picker shows 1 service
    "Bedroom" on tv

Renamings: none

Clashes not yet settled: none

Traffic
  packets sent           14
  misses by a receiver    0
  answers sent            1
  answers saved           3
    by the asker's copy   3
    by another reply      0

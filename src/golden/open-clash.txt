Timeline
    0.817s  a  offers cast "TV"
    0.855s  b  offers cast "tv"
    0.954s  a  offers audio "Radio"
    0.959s  a  audio picker shows 1 service
                 + "Radio" on a
    5.000s     networks lounge and loft are joined

Pickers at 600.000s
  a's audio picker shows 1 service
    "Radio" on a

Renamings: none

Clashes not yet settled
  a and b both offer cast "TV"

Traffic
  packets sent           38
  misses by a receiver    0
  answers sent            6
  answers saved          10
    by the asker's copy  10
    by another reply      0

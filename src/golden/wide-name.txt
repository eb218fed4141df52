Timeline
    0.817s  テレビ  offers cast "Ann's #1"
    0.822s  phone   cast picker shows 1 service
                      + "Ann's #1" on テレビ

Pickers at 2.500s
  phone's cast picker shows 1 service
    "Ann's #1" on テレビ

Renamings: none

Clashes not yet settled: none

Traffic
  packets sent           7
  misses by a receiver   0
  answers sent           0
  answers saved          1
    by the asker's copy  1
    by another reply     0

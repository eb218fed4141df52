Timeline
    0.020s  c  is unplugged
    0.020s  c  is plugged in
    0.024s  a  renames cast "TV" to "TV (2)", yielding to c
    0.027s  b  renames cast "TV" to "TV (2)", yielding to a
    0.030s  c  renames cast "TV" to "TV (2)", yielding to b
    0.133s  b  renames cast "TV (2)" to "TV (3)", yielding to a
    0.133s  c  renames cast "TV (2)" to "TV (3)", yielding to a
    0.144s  c  renames cast "TV (3)" to "TV (4)", yielding to b
    0.878s  a  offers cast "TV (2)"
    0.889s  b  offers cast "TV (3)"
    0.917s  c  offers cast "TV (4)"

Pickers at 10.000s: none

Renamings
  0.024s  a  cast "TV" to "TV (2)"
  0.027s  b  cast "TV" to "TV (2)"
  0.030s  c  cast "TV" to "TV (2)"
  0.133s  b  cast "TV (2)" to "TV (3)"
  0.133s  c  cast "TV (2)" to "TV (3)"
  0.144s  c  cast "TV (3)" to "TV (4)"

Clashes not yet settled: none

Traffic
  packets sent           18
  misses by a receiver    2
  answers sent            0
  answers saved           0
    by the asker's copy   0
    by another reply      0

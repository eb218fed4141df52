Timeline
    0.817s  a      offers cast "TV (2019)"
    0.822s  phone  cast picker shows 1 service
                     + "TV (2019)" on a
    3.000s  b      is plugged in
    3.110s  b      renames cast "TV (2019)" to "TV (2019) (2)", yielding to b
    3.115s  b      renames cast "TV (2019)" to "TV (2019) (2)", yielding to a
    3.295s  b      renames cast "TV (2019) (2)" to "TV (2019) (3)", yielding to b
    4.040s  b      offers cast "TV (2019) (2)"
    4.045s  phone  cast picker shows 2 services
                       "TV (2019)" on a
                     + "TV (2019) (2)" on b
    4.053s  b      offers cast "TV (2019) (3)"
    4.058s  phone  cast picker shows 3 services
                       "TV (2019)" on a
                       "TV (2019) (2)" on b
                     + "TV (2019) (3)" on b
    8.000s  b      shuts down
    8.005s  phone  cast picker shows 1 service
                       "TV (2019)" on a
                     - "TV (2019) (2)" on b is gone
                     - "TV (2019) (3)" on b is gone
    9.000s  a      shuts down
    9.005s  phone  cast picker shows nothing
                     - "TV (2019)" on a is gone
   10.000s  b      is plugged in
   10.792s  b      offers cast "TV (2019) (2)"
   10.797s  phone  cast picker shows 1 service
                     + "TV (2019) (2)" on b
   10.889s  b      offers cast "TV (2019) (3)"
   10.894s  phone  cast picker shows 2 services
                       "TV (2019) (2)" on b
                     + "TV (2019) (3)" on b

Pickers at 15.000s
  phone's cast picker shows 2 services
    "TV (2019) (2)" on b
    "TV (2019) (3)" on b

Renamings
  3.110s  b  cast "TV (2019)" to "TV (2019) (2)"
  3.115s  b  cast "TV (2019)" to "TV (2019) (2)"
  3.295s  b  cast "TV (2019) (2)" to "TV (2019) (3)"

Clashes not yet settled: none

Traffic
  packets sent           34
  misses by a receiver    0
  answers sent            0
  answers saved           5
    by the asker's copy   5
    by another reply      0

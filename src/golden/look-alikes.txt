Timeline
    0.817s  a  offers cast "Living Room"
    0.954s  a  offers audio "Bob's TV"
    0.974s  a  offers light "IŞIK"
    3.000s  b  is plugged in
    3.115s  b  renames cast "Living Room" to "Living Room (2)", yielding to a
    3.123s  b  renames audio "Bob’s  TV" to "Bob’s  TV (2)", yielding to a
    3.190s  b  renames light "Işık" to "Işık (2)", yielding to a
    3.881s  b  offers audio "Bob’s  TV (2)"
    4.064s  b  offers light "Işık (2)"
    4.093s  b  offers cast "Living Room (2)"
    6.000s  c  is plugged in
    6.813s  c  offers cast "LivingRoom"
    6.834s  c  offers audio "Bob’s Den"
    6.927s  c  offers light "Isik"
    9.000s  p  is plugged in
    9.093s  p  cast picker shows 1 service
                 + "Living Room" on a
    9.093s  p  light picker shows 1 service
                 + "IŞIK" on a
    9.141s  p  cast picker shows 2 services
                   "Living Room" on a
                 + "Living Room (2)" on b
    9.141s  p  audio picker shows 1 service
                 + "Bob’s  TV (2)" on b
    9.141s  p  light picker shows 2 services
                   "IŞIK" on a
                 + "Işık (2)" on b
    9.181s  p  cast picker shows 3 services
                   "Living Room" on a
                   "Living Room (2)" on b
                 + "LivingRoom" on c
    9.181s  p  audio picker shows 2 services
                 + "Bob’s Den" on c
                   "Bob’s  TV (2)" on b
    9.181s  p  light picker shows 3 services
                 + "Isik" on c
                   "IŞIK" on a
                   "Işık (2)" on b
    9.229s  p  audio picker shows 3 services
                   "Bob’s Den" on c
                 + "Bob's TV" on a
                   "Bob’s  TV (2)" on b

Pickers at 10.000s
  p's cast picker shows 3 services
    "Living Room" on a
    "Living Room (2)" on b
    "LivingRoom" on c
  p's audio picker shows 3 services
    "Bob’s Den" on c
    "Bob's TV" on a
    "Bob’s  TV (2)" on b
  p's light picker shows 3 services
    "Isik" on c
    "IŞIK" on a
    "Işık (2)" on b

Renamings
  3.115s  b  cast "Living Room" to "Living Room (2)"
  3.123s  b  audio "Bob’s  TV" to "Bob’s  TV (2)"
  3.190s  b  light "Işık" to "Işık (2)"

Clashes not yet settled: none

Traffic
  packets sent           58
  misses by a receiver    0
  answers sent            9
  answers saved           0
    by the asker's copy   0
    by another reply      0

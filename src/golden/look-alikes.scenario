# The space in b's "Living Room" is a no-break space.
device a on l
  offers cast "Living Room" for 2m
  offers audio "Bob's TV" for 2m
  offers light "IŞIK" for 2m
device b on l unplugged
  offers cast "Living Room" for 2m
  offers audio "Bob’s  TV" for 2m
  offers light "Işık" for 2m
device c on l unplugged
  offers cast "LivingRoom" for 2m
  offers audio "Bob’s Den" for 2m
  offers light "Isik" for 2m
device p on l unplugged
  browses cast
  browses audio
  browses light
at 3s plug b
at 6s plug c
at 9s plug p
end 10s

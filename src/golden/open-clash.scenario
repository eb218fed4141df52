device a on lounge
  offers cast TV for 2m
  offers audio Radio for 2m
  browses audio
device b on loft
  offers cast tv for 2m
at 5s join lounge loft
end 10m

device old on lounge
  offers cast TV for 2m
device new on loft unplugged
  offers cast TV for 2m
device phone on lounge unplugged
  browses cast
at 2s plug new
at 5s join lounge loft
at 5s plug phone
at 5.5s shutdown new
end 6s

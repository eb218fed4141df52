device tv on home
  offers cast TV for 2m
device hub on home
  relays
device phone on home unplugged
  browses cast
lose 100% from tv between 0s and 500ms
lose 100% from hub to phone
at 3s plug phone
end 7s

device tv on home
  offers cast "TV" for 2m
device hub on home
  relays
device phone on home unplugged
  browses cast
device tablet on home unplugged
  browses cast
at 3s plug phone
at 3s plug tablet
end 5s

device tv on home
  offers cast "TV" for 75m
device hub on home
  relays
device phone on home unplugged
  browses cast
device tablet on home unplugged
  browses cast
at 10s plug phone
at 10.5s plug tablet
lose 100% from hub to phone
end 20s

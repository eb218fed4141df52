device tv on home
  offers cast "TV" for 75m
device hub on home
  relays
device phone on home unplugged
  browses cast
at 10s plug phone
lose 100% from hub to phone
end 5m

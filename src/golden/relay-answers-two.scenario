device tv on home
  offers cast "TV" for 75m
device speaker on home
  offers cast "Speaker" for 75m
device hub on home
  relays
device phone on home unplugged
  browses cast
at 10s plug phone
end 1m

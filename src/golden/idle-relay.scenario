device tv on home
  offers cast "TV" for 75m
device hub on home
  relays
device phone on home
  browses cast
end 5m

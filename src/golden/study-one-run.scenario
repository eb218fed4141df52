device tv on lounge
  offers cast "Living Room" for 2m
device new-tv on lounge unplugged
  offers cast "Living Room" for 2m
device phone on lounge
  browses cast
lose 10%
at 10s plug new-tv
at 30s unplug tv
end 3m

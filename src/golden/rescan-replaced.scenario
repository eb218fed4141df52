device tv on lounge
  offers cast "Living Room" for 75m
device new-tv on lounge unplugged
  offers cast "Living Room" for 75m
device phone on lounge
  browses cast
device tablet on lounge
  browses cast
at 10s unplug tv
at 20s plug new-tv
at 50s rescan phone
end 2m

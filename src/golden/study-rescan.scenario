device tv on lounge
  offers cast "Living Room" for 75m
device speaker on lounge
  offers cast "Kitchen" for 75m
device phone on lounge
  browses cast
at 10s unplug tv
at 50s rescan phone
end 2m

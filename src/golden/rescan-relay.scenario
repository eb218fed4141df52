device tv on lounge
  offers cast "Living Room" for 75m
device speaker on lounge
  offers cast "Kitchen" for 75m
device hub on lounge
  relays
device phone on lounge
  browses cast
lose 100% from tv to hub between 10s and 11s
at 10s shutdown tv
at 12s unplug speaker
at 20s rescan phone
end 30s

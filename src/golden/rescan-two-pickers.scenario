device tv on lounge
  offers cast "Living Room" for 75m
  browses cast
  browses audio
device speaker on lounge
  offers audio "Kitchen" for 75m
at 20s rescan tv
end 30s

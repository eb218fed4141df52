device tv on lounge
  offers cast "Living Room" for 75m
device phone on lounge
  browses cast
lose 100% from phone between 20s and 22s
at 20s rescan phone
end 30s

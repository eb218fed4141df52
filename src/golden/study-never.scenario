device tv on home
  offers cast "TV" for 20s
device phone on home unplugged
  browses cast
lose 100% to phone between 0s and 8s
lose 100% to phone between 15s and 40s
at 5s plug phone
at 7s unplug phone
at 10s plug phone
end 1m

device tv on den
  offers cast "TV" for 2m
  browses cast
  browses audio
device speaker on loft
  offers audio "Loft" for 2m
device phone on loft unplugged
  browses cast
device spare on den unplugged
  browses cast
at 10s plug phone
at 10s join den loft
at 15s join loft den
at 20s unplug tv
at 22s plug tv
at 25s shutdown speaker
end 30s

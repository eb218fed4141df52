device tv on lounge
  offers cast "Living Room" for 20s
device new-tv on loft unplugged
  offers cast "living room" for 20s
device phone on lounge
  browses cast
lose 100% from tv to phone between 0s and 900ms
at 2s join lounge loft
at 4s plug new-tv
at 8s unplug tv
at 30s shutdown new-tv
end 40s

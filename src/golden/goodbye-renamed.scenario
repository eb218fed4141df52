device tv on lounge
  offers cast TV for 75m
device new-tv on lounge unplugged
  offers cast TV for 75m
device phone on lounge
  browses cast
at 2s unplug tv
at 2s plug new-tv
at 4s plug tv
at 4.4s unplug tv
at 4.5s plug tv
at 4.9s shutdown tv
at 5s plug tv
at 5.4s shutdown tv
end 6s

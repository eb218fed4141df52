device tv on lounge
  offers cast TV for 75m
device phone on lounge
  browses cast
at 10s unplug tv
at 20s plug tv
at 20.5s shutdown tv
end 80m

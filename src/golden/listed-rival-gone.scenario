device tv on home
  offers cast "TV" for 75m
device new-tv on home unplugged
  offers cast "TV" for 75m
device phone on home
  browses cast
at 20s unplug tv
at 40s plug new-tv
end 5m

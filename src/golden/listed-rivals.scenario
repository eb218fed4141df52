device tv on home
  offers cast "TV" for 75m
device new-tv on home unplugged
  offers cast "TV" for 75m
device phone on home
  browses cast
at 130s plug new-tv
lose 100% from new-tv to tv between 130s and 133s
end 5m

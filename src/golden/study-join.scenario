device lounge-tv on downstairs
  offers cast "TV" for 2m
device soundbar on downstairs
  offers cast "Soundbar" for 2m
device phone on downstairs
  browses cast
device loft-tv on upstairs
  offers cast "tv" for 2m
device tablet on upstairs
  browses cast
lose 10%
at 20s join downstairs upstairs
at 1m unplug soundbar
end 5m

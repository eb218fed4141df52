device tv on upstairs
  offers cast "Bedroom" for 75m
device phone on downstairs
  browses cast
at 9s join upstairs downstairs
at 10s rescan phone
end 20s

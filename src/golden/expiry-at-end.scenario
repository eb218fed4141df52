device tv on l
  offers cast TV for 5s
device p on l
  browses cast
at 1500ms unplug tv
end 5817ms

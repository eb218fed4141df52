device tv on l
  offers cast TV for 5s
device p on l
  browses cast
lose 100% from tv between 1500ms and 1m
end 5817ms

device tv on l
  offers cast "İpek’s TV" for 20s
device new-tv on l unplugged
  offers cast "ipek's tv" for 20s
device p on l
  browses cast
at 5s unplug tv
at 6s plug new-tv
end 30s

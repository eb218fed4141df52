device a on l
  offers cast "TV (2019)" for 2m
device b on l unplugged
  offers cast "TV (2019)" for 2m
  offers cast "TV (2019)" for 2m
device phone on l
  browses cast
at 3s plug b
at 8s shutdown b
at 9s shutdown a
at 10s plug b
end 15s

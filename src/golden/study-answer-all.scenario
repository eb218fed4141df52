device s1 on home
  offers cast "S1" for 2m
device s2 on home
  offers cast "S2" for 2m
device s3 on home
  offers cast "S3" for 2m
device s4 on home
  offers cast "S4" for 2m
device phone on home unplugged
  browses cast
lose 30%
at 30s plug phone
end 40s

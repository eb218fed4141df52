# The den
device テレビ on den
  offers cast "Ann's #1" for 1m30s  # the big one
device phone on den
  browses cast

end 2.5s

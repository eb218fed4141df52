device a on l
  offers cast TV for 2m
device b on l
  offers cast TV for 2m
device c on l
  offers cast TV for 2m
lose 100% from c to b between 0s and 300ms
at 20ms unplug c
at 20ms plug c
end 10s

#!/bin/sh
# Runs the largest study, of 10000 seeds, and replays the seed that it gives for the most packets.
set -eu

cat > home <<'END'
device lounge-tv on downstairs
  offers cast "TV" for 2m
device phone on downstairs
  browses cast
device loft-tv on upstairs
  offers cast "tv" for 2m
device hub on upstairs
  relays
lose 30%
at 20s join downstairs upstairs
at 1m unplug lounge-tv
end 5m
END

for option in "" --answer-all; do
  "$PROGRAM" home --runs 10000 $option > study
  grep -qx 'Seeds 1 to 10000' study

  # The row's words are: packets sent MEDIAN P95 MAX SEED
  set -- $(grep 'packets sent' study)
  "$PROGRAM" home --seed "$6" $option | grep -qx "  packets sent  *$5"
done

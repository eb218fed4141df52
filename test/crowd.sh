#!/bin/sh
# Runs the built program on far more devices than a home has: 100 televisions on two lossy networks,
# all with one name, which are joined after 30 seconds.
set -eu
. "$(dirname "$0")/helpers.sh"

{
  for i in $(seq 100); do
    echo "device tv$i on floor$((i % 2))"
    echo 'offers cast "TV" for 2m'
  done
  for i in 1 2 3 4; do
    echo "device phone$i on floor$((i % 2))"
    echo "browses cast"
  done
  echo "device hub on floor0"
  echo "relays"
  echo "lose 20% between 0s and 2m"
  echo "at 30s join floor0 floor1"
  echo "at 3m unplug tv1"
  echo "end 10m"
} > crowd
"$PROGRAM" crowd > report
sed -n '/^Pickers at/,$p' report > summary

expect_equal "full pickers" 4 "$(grep -c 'picker shows 99 services' summary)"
expect_equal "different names" 99 "$(grep '^    "' summary | cut -d '"' -f 2 | sort -u | wc -l)"
expect_equal "expiries" 4 "$(grep -c 'on tv1 has expired' report)"
grep -qx 'Clashes not yet settled: none' summary

# The same scenario gives the same report, from a file or from standard input.
"$PROGRAM" - < crowd | cmp - report

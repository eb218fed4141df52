#!/bin/sh
# Presses "Search again" every 50 ms for 1000 seconds, after one of 20 televisions is unplugged.
set -eu
. "$(dirname "$0")/helpers.sh"

{
  for i in $(seq 20); do
    echo "device tv$i on lounge"
    echo "offers cast TV$i for 75m"
  done
  echo "device phone on lounge"
  echo "browses cast"
  echo "at 5s unplug tv1"
  seq 10000 50 1009950 | sed 's/.*/at &ms rescan phone/'
  echo "end 1010900ms"
} > home
"$PROGRAM" home --packets > report
"$PROGRAM" home --runs 3 > study

# Four queries come before the first rescan, and then one each second from 10s to 1010s.
expect_equal "queries" 1005 "$(grep -c 'asks for cast' report)"
expect_equal "times that tv1 appears" 1 "$(grep -c '+ "TV1" on tv1' report)"
grep -qx "  phone's cast picker shows 19 services" report
expect_equal "fills" 20001 "$(grep -c 'fill from' study)"
grep -qx '  drop-outs  *0  *0  *0  *1' study

#!/bin/sh
# A map with 10,000 pairs over 100,000 edits, and a number with 200,001 digits.
set -eu

awk 'BEGIN {
  print "version 1\nadd code\nadd price\nversion 2\nscale price by 100 places 2 to 0"
  printf "map code"
  for (p = 0; p < 10000; p++) printf " old%d to new%d", p, p
  print "\nnode old v1\nnode new v2"
  for (p = 0; p < 100000; p++) print "old: set item" p " code old" p % 10000
  printf "old: set huge price "
  for (d = 0; d < 199998; d++) printf "9"
  print ".995"
}' > scenario

timeout 40 "$PROGRAM" scenario > out
grep -qxF '  item99999: code = new9999, price = (unset)' out
grep '^  huge: ' out | tail -n 1 > huge
grep -qx '  huge: code = (unset), price = 10*' huge
test "$(tr -cd 0 < huge | wc -c)" -eq 200000
tail -n 1 out | grep -qx 'All nodes agree, in every version.'

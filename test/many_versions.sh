#!/bin/sh
# A shop that deploys often: 100 versions, and 500 products with 20 fields each.
set -eu

awk 'BEGIN {
  print "version 1"
  for (f = 0; f < 20; f++) print "add field" f
  name = "field0"
  for (v = 2; v <= 100; v++) {
    print "version " v
    if (v % 2) print "add extra" v " default none"
    else { print "rename " name " to name" v; name = "name" v }
  }

  print "node old v1"
  for (v = 97; v <= 100; v++) print "node new" v " v" v
  for (p = 0; p < 500; p++) for (f = 0; f < 20; f++) print "old: set item" p " field" f " " p
}' > scenario

timeout 40 "$PROGRAM" scenario > out
grep -q '^  item499: name100 = 499, field1 = 499, .* extra99 = none (default)$' out
tail -n 1 out | grep -qx 'All nodes agree, in every version.'

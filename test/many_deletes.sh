#!/bin/sh
# 100,000 products are deleted, and only those whose currency the old node couldn't see are left.
set -eu

awk 'BEGIN {
  print "version 1\nadd title\nversion 2\nadd currency\nadd stock default 0"
  print "node old v1\nnode new v2"
  for (p = 0; p < 100000; p++) print "new: set item" p " title " p
  for (p = 0; p < 100000; p += 1000) print "new: set item" p " currency EUR"
  print "settle"
  for (p = 0; p < 100000; p++) print "old: delete item" p
  print "old: upgrade v2"
}' > scenario

timeout 40 "$PROGRAM" scenario > out
grep -qxF '  stock has no edits in 100 records, and shows its default 0 there' out
test "$(grep -c ", sparing 1 value that v1 didn't show$" out)" -eq 100
test "$(grep -c '^  item' out)" -eq 200
test "$(grep -c '^  item.*: title = (unset), currency = EUR, stock = 0 (default)$' out)" -eq 100
tail -n 1 out | grep -qx 'All nodes agree, in every version.'

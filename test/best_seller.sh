#!/bin/sh
# 30,000 edits to one product's stock, which another node receives as they're made, and a third at
# the end.
set -eu

awk 'BEGIN {
  print "version 1\nadd stock\nnode a v1\nnode b v1"
  for (n = 1; n <= 30000; n++) print "a: set mug stock " n "\ntick"
  print "node c v1\nsettle\nc: set mug stock 30000"
}' > scenario

timeout 20 "$PROGRAM" scenario > out
grep -qxF '  saved as a@30000' out
grep -qxF '  unchanged' out
grep -qxF '  mug: stock = 30000' out
tail -n 1 out | grep -qx 'All nodes agree, in every version.'

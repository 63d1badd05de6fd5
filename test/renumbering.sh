#!/bin/sh
# A map gives each of 200,000 products a new code. Each version writes half of them, and reads all.
set -eu

awk 'BEGIN {
  printf "version 1\nadd sku\nversion 2\nmap sku"
  for (p = 1; p <= 200000; p++) printf " A%d to B%d", p, p
  print "\nnode a v1\nnode b v2\nnode c v2"
  for (p = 1; p <= 200000; p++) print (p % 2 ? "a: set p" p " sku A" p : "b: set p" p " sku B" p)
}' > scenario

timeout 40 "$PROGRAM" scenario > out
test "$(grep -cx '  p\([0-9]*\): sku = A\1' out)" -eq 200000
test "$(grep -cx '  p\([0-9]*\): sku = B\1' out)" -eq 200000
tail -n 1 out | grep -qx 'All nodes agree, in every version.'

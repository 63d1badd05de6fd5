#!/bin/sh
# A long random run, with thousands of crashes and deploys, ends in agreement.
set -eu

timeout 30 "$PROGRAM" "$(dirname "$0")/../scenarios/shop.txt" --random 200000 > out
tail -n 1 out | grep -qx 'All nodes agree, in every version.'

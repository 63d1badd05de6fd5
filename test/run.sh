#!/bin/sh
# Runs the built program, $PROGRAM, in an empty folder.
set -eu
shop="$(dirname "$0")/../scenarios/shop.txt"

"$PROGRAM" "$shop" > out
grep -qF 'tags = [kitchen, gift, sale], stock = 12, currency = EUR' out
"$PROGRAM" < "$shop" | diff out -
"$PROGRAM" --help | grep -q 'rename FIELD to NAME'
"$PROGRAM" --help | grep -qF 'map FIELD OLD to NEW [OLD to NEW]...'
"$PROGRAM" --help | grep -qF 'scale FIELD by FACTOR places OLD to NEW'
"$PROGRAM" --help | grep -qF 'NAME: delete RECORD'

code=0
echo nonsense | "$PROGRAM" 2> err || code=$?
test "$code" = 1
grep -q 'line 1' err

# A long random run ends in agreement.
"$PROGRAM" "$shop" --random 20000 > out
tail -n 1 out | grep -qx 'All nodes agree, in every version.'

# The shop has no step that changes values, so this run's output must stay as it is.
test "$(cksum < out)" = '902240048 4159968'

"$PROGRAM" "$(dirname "$0")/../scenarios/prices.txt" --random 20000 > out
grep -m 1 -A 1 -x 'old: set mug colour blue' out | grep -qx '  unchanged'
grep -qxF '  saved as old@3, keeping cobalt from v2' out
tail -n 1 out | grep -qx 'All nodes agree, in every version.'

#!/bin/sh
# README.md's example prints just what the page shows.
set -eu
readme="$(dirname "$0")/../README.md"

awk '/^END$/ { exit } is_inside { print } /^tmp\/main <</ { is_inside = 1 }' "$readme" > scenario
awk 'is_inside && /^```$/ { exit } is_inside { print } /^```text$/ { is_inside = 1 }' "$readme" > shown
"$PROGRAM" < scenario | diff shown -

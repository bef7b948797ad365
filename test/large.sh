#!/bin/sh
# Draws boxes that are far larger than any workshop's, and counts their cuts.
set -eu

expect_cuts() {
  expected=$1
  shift
  timeout 60 "$PROGRAM" "$@" -o box.svg 2> err || { echo "$*: exit code $?"; cat err; exit 1; }
  cuts=$(grep -c 'stroke="#ff0000"' box.svg)
  [ "$cuts" = "$expected" ] || { echo "$*: expected $expected cuts, but got $cuts"; exit 1; }
}

# The most fingers that the limits allow, 99,999 to an edge. Six panels and the test joint.
expect_cuts 8 10000x10000x10000 -t 0.1 -k 0.05 --finger 0 --lid closed

# Ten thousand compartments. Five panels, 198 dividers with two tabs at each end, and the test joint.
expect_cuts 997 1000x1000x50 -t 3 -k 0.15 -c 100 -r 100

# Letters among 499 holes for each end of 499 dividers. Five panels and the test joint too.
expect_cuts 498508 1000x100x100 -t 0.1 -k 0.05 --finger 0 -c 500

# The largest notch in the largest tray, and a wide one over 249 holes for each end of 99 dividers.
expect_cuts 7 10000x10000x10000 -t 0.1 -k 0.05 --finger 0 --notch 9999.8x9999.9
expect_cuts 49408 1000x100x100 -t 0.1 -k 0.05 --finger 0 -c 100 --divider-height 50 --notch 999.8x50

expect_groups() {
  expected=$1
  shift
  rm -f box-*.svg
  timeout 60 "$PROGRAM" "$@" -o box.svg 2> err || { echo "$*: exit code $?"; cat err; exit 1; }
  groups=$(cat box-*.svg | grep -c '<g id=')
  [ "$groups" = "$expected" ] || { echo "$*: expected $expected groups, but got $groups"; exit 1; }
}

# A hundred copies of 1,004 parts. They go on the largest sheet with the test joint, and then on
# over a thousand small ones without it.
expect_groups 100402 300x1x0.5 -t 0.1 -k 0.05 -c 1000 --copies 100 --sheet 10000x10000
expect_groups 100400 300x1x0.5 -t 0.1 -k 0.05 -c 1000 --copies 100 --sheet 310x8

#!/bin/bash
# However crowded a box's panels are, it takes about as long to draw, byte for byte, as a plain one.
# This compares processor time, so it doesn't depend on how fast or how busy the machine is.
set -euo pipefail

# Runs the program, with its standard output in box.svg, and prints the milliseconds that it took.
milliseconds() {
  TIMEFORMAT='%3U %3S'
  { time "$PROGRAM" "$@" > box.svg 2> err; } 2> took || { cat err >&2; exit 1; }
  read -r user system < <(tr -d '.,' < took)
  echo $((10#$user + 10#$system))
}

# Prints the microseconds that a box takes for each kilobyte of its drawing.
pace() {
  spent=$(milliseconds "$@" -t 0.1 -k 0.05) || exit 1
  echo $((spent * 1000000 / $(wc -c < box.svg)))
}

plain=$(pace 3000x3000x3000 --finger 0 --lid closed)
failed=0

expect_plain_pace() {
  crowded=$(pace "$@")
  if ((crowded > 5 * plain)); then
    echo "$*: took $crowded us for each KB, where a plain box takes $plain"
    failed=1
  fi
}

expect_plain_pace 10x10x2000 --finger 0 -c 2 -r 2  # Many holes for each divider.
expect_plain_pace 1000x100x100 --finger 0 -c 100   # Holes all over the front and the back.
expect_plain_pace 100x1000x100 --finger 0 -r 100   # And all over the sides.
expect_plain_pace 60x60x1 -c 300 -r 300            # Slots and letters all along each divider.

# Prints the milliseconds that a hundred crowded trays take.
trays() {
  milliseconds 400x280x50 -t 3 -k 0.15 -c 20 -r 15 --copies 100 -o trays.svg "$@"
}

# Drawing them takes half a second, and the search for fewer sheets mustn't make that two.
drawn=$(trays)
for sheet in 600x400 400x600; do
  packed=$(trays --sheet $sheet)
  if ((packed > 4 * drawn)); then
    echo "the trays took $packed ms on sheets of $sheet, and $drawn ms without"
    failed=1
  fi
done

exit $failed

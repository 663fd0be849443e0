#!/bin/sh
set -e
# Builds a 16 by 16 table with the built program, and checks the rules on what it prints.
. "$(dirname "$0")/tables.inc"

full_size_setup engine.json > engine.json
list_cells > cells.csv
grep -q "no acceptable angle: $(grep -c marked cells.csv); cells left rough: 0" messages

# The example has a step of 0.75 from -6 to 42, a margin of 0.1, and jumps of 6 and 7.5.
check_rows '
  function is_near(other, jump) {
    return !(other in entry) || (entry[other] - angle) ^ 2 <= jump ^ 2
  }
  { angle = field("advance_deg"); best = field("best_advance_deg") }
  field("status") == "marked" { check(angle == "", "a marked cell has no angle"); next }
  {
    check(angle / 0.75 == int(angle / 0.75), "it is a multiple of the step")
    check(-6 <= angle && angle <= 42, "it is in the range")
    check(field("knock_integral") <= 0.9, "it keeps the margin")
    check(angle <= best, "smoothing only delays")
    check((angle < best) == (field("limit") == "smoothing"), "smoothing is named when it delays")
    check(is_near(place(1, 0), 6) && is_near(place(0, 1), 7.5), "it is smooth")
    entry[place(0, 0)] = angle
  }
  END { check(NR == 257, "every cell is listed") }
' cells.csv

grep -q '^500,245,marked' cells.csv
"$PROGRAM" sweep engine.json --rpm 500 --kpa 245 > sweep.csv
test "$(grep -c ',knock$' sweep.csv)" = 65

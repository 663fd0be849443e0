#!/bin/sh
set -e
# Builds a 16 by 16 table with the built program, and checks the rules on what it prints.

setup_of_full_size() {
  sed -e "s/\"speeds_rpm\": \[.*\]/\"speeds_rpm\": [$(seq -s, 500 500 8000)]/" \
    -e "s/\"loads_kpa\": \[.*\]/\"loads_kpa\": [$(seq -s, 20 15 245)]/" \
    "$(dirname "$0")/../examples/engine.json"
}

setup_of_full_size > engine.json
code=0
"$PROGRAM" build engine.json --format cells > cells.csv 2> warning || code=$?

# High boost at low speed knocks at every angle, so some cells are marked.
test "$code" = 1
grep -q "no acceptable angle: $(grep -c marked cells.csv); cells left rough: 0" warning

# The example has a step of 0.75 from -6 to 42, a margin of 0.1, and jumps of 6 and 7.5.
awk -F, '
  function check(holds, rule) { if (!holds) { print rule ": " $0; failed = 1 } }
  function is_near(cell, jump) { return !(cell in entry) || (entry[cell] - $5) ^ 2 <= jump ^ 2 }
  NR == 1 { next }
  $3 == "marked" { check($5 == "", "a marked cell has no angle"); next }
  {
    check($5 / 0.75 == int($5 / 0.75) && -6 <= $5 && $5 <= 42, "the controller can use it")
    check($7 <= 0.9, "it keeps the margin")
    check($5 <= $11, "smoothing only delays")
    check(($5 < $11) == ($4 == "smoothing"), "smoothing is named when it delays")
    check(is_near(($1 - 500) "," $2, 6) && is_near($1 "," ($2 - 15), 7.5), "it is smooth")
    entry[$1 "," $2] = $5
  }
  END { check(NR == 257, "every cell is listed"); exit failed }
' cells.csv

grep -q '^500,245,marked' cells.csv
"$PROGRAM" sweep engine.json --rpm 500 --kpa 245 > sweep.csv
test "$(grep -c ',knock$' sweep.csv)" = 65

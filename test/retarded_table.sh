#!/bin/sh
set -e
# Builds a 16 by 16 table with both limits, and checks each cell under --retard against the table
# without it.

sed -e "s/\"speeds_rpm\": \[.*\]/\"speeds_rpm\": [$(seq -s, 500 500 8000)]/" \
  -e "s/\"loads_kpa\": \[.*\]/\"loads_kpa\": [$(seq -s, 20 15 245)]/" \
  "$(dirname "$0")/../examples/boosted.json" > engine.json

list_cells() {
  code=0
  "$PROGRAM" build engine.json --format cells "$@" 2> messages || code=$?
  test "$code" = 1
}

list_cells > plain.csv
list_cells --retard 0 > zero.csv
cmp plain.csv zero.csv
list_cells --retard 7 > held.csv

# The step is 1.5 from -15, so the retard is 7.5. The limits are 7500 kPa and 1650 K, the margin is
# 0.1, and the jumps are 9 and 12. Each line has the retarded cell's 16 columns, and then the plain's.
paste -d, held.csv plain.csv | awk -F, '
  function check(holds, rule) { if (!holds) { print rule ": " $0; failed = 1 } }
  function check_jump(other, jump) {
    if (!(other in entry)) return
    check($5 - entry[other] <= jump || $3 == "rough", "it is smooth or flagged")
    check(entry[other] - $5 <= jump || status[other] == "rough", "its neighbor is smooth or flagged")
  }
  NR == 1 { next }
  { for (at = 10; at <= 15; at++) check($at == $(at + 16), "the best choice is the same") }
  $19 == "marked" { for (at = 1; at <= 16; at++) check($at == $(at + 16), "a mark stays"); next }
  {
    moved = $21 - $5
    check(0 <= moved && moved <= 7.5, "it is no earlier, and no later than was asked")
    check($4 == (moved > 0 ? "retard" : $20), "the retard is named when it delays")
    check($5 >= -15 && $7 <= 0.9 && $8 <= 7500 && $9 <= 1650, "it keeps every limit")
    if (moved != 7.5) printf "sparkmap: %s rpm, %s kPa: delayed by %.1f, not 7.5\n", $1, $2, moved > "named"
    if (moved < 7.5) { short++; check($5 == -15 || $9 > 1620, "only the range or heat stops it") }
    check_jump(($1 - 500) "," $2, 9)
    check_jump($1 "," ($2 - 15), 12)
    entry[$1 "," $2] = $5
    status[$1 "," $2] = $3
  }
  END { check(NR == 257 && short > 0, "some cells fall short"); print short > "short"; exit failed }
'

grep -q "as far as --retard asks: $(cat short)$" messages
grep "delayed by" messages | cmp - named

#!/bin/sh
set -e
# Builds a 16 by 16 table with both limits, and checks each cell under --retard against the table
# without it.
. "$(dirname "$0")/tables.inc"

full_size_setup boosted.json > engine.json
list_cells > plain.csv
list_cells --retard 0 > zero.csv
cmp plain.csv zero.csv
list_cells --retard 7 > retarded.csv

# Each row has a retarded cell, and then the plain one, whose headings start with plain_.
sed '1s/[^,][^,]*/plain_&/g' plain.csv | paste -d, retarded.csv - > both.csv

# The step is 1.5 from -15, so the retard is 7.5. The limits are 7500 kPa and 1650 K, the margin is
# 0.1, and the jumps are 9 and 12.
check_rows '
  function check_unchanged(headings, rule,    name) {
    for (name in columns) {
      if (name ~ headings && name !~ /^plain_/) check(field(name) == field("plain_" name), rule)
    }
  }
  function check_jump(other, jump) {
    if (!(other in entry)) return
    check(angle - entry[other] <= jump || field("status") == "rough", "it is smooth or flagged")
    check(entry[other] - angle <= jump || status[other] == "rough", "so is its neighbor")
  }
  { check_unchanged("^best_", "the best choice is the same") }
  field("plain_status") == "marked" { check_unchanged(".", "a mark stays"); next }
  {
    angle = field("advance_deg")
    moved = field("plain_advance_deg") - angle
    check(0 <= moved && moved <= 7.5, "it is no earlier, and no later than was asked")
    limit = moved > 0 ? "retard" : field("plain_limit")
    check(field("limit") == limit, "the retard is named when it delays")
    check(angle >= -15 && field("knock_integral") <= 0.9, "it keeps the range and the margin")
    check(field("peak_kpa") <= 7500 && field("exhaust_k") <= 1650, "it keeps the limits")
    check_jump(place(1, 0), 9)
    check_jump(place(0, 1), 12)
    entry[place(0, 0)] = angle
    status[place(0, 0)] = field("status")
  }
  moved != 7.5 {
    printf "sparkmap: %s rpm, %s kPa: delayed by %.1f, not 7.5\n",
      field("speed_rpm"), field("load_kpa"), moved > "named"
  }
  moved < 7.5 {
    short++
    check(angle == -15 || field("exhaust_k") > 1620, "only the range or heat stops it")
  }
  END { check(NR == 257 && short > 0, "some cells fall short"); print short > "short" }
' both.csv

grep -q "as far as --retard asks: $(cat short)$" messages
grep "delayed by" messages | cmp - named

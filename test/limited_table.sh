#!/bin/sh
set -e
# Builds a 16 by 16 table with both limits, and checks each cell against its own sweep.

# At the example's 1650 K, no cell would be too hot at its torque peak.
sed -e 's/"max_exhaust_k": 1650/"max_exhaust_k": 1580/' \
  -e "s/\"speeds_rpm\": \[.*\]/\"speeds_rpm\": [$(seq -s, 500 500 8000)]/" \
  -e "s/\"loads_kpa\": \[.*\]/\"loads_kpa\": [$(seq -s, 20 15 245)]/" \
  "$(dirname "$0")/../examples/boosted.json" > engine.json

code=0
"$PROGRAM" build engine.json --format cells > cells.csv 2> warning || code=$?
test "$code" = 1
test "$(wc -l < cells.csv)" = 257
for sign in ,ok, ,rough, ,marked, ,pressure, ,exhaust,; do grep -q "$sign" cells.csv; done

tail -n +2 cells.csv | while IFS=, read -r rpm kpa rest; do
  "$PROGRAM" sweep engine.json --rpm "$rpm" --kpa "$kpa" > sweep.csv

  # The limits are 7500 kPa and 1580 K.
  awk -F, -v line="$rpm,$kpa,$rest" '
    function check(holds, rule) { if (!holds) { print rule ": " line; failed = 1 } }
    BEGIN { split(line, cell); status = cell[3]; entry = cell[5] }
    NR == 1 { next }
    status == "marked" || $1 < entry { later[$6] = 1 }
    status != "marked" && $1 == entry { verdict = $6 }
    status != "marked" && $1 < entry && $6 != "late_burn" {
      check($2 <= cell[6], "no later spark has more torque")
    }
    # Torques that print alike may differ, so ties are left to the tests in src/sweep.tests.
    status != "marked" && $6 != "too_early" && $2 > cell[12] {
      distance = ($1 - cell[11]) ^ 2
      if (!rival || distance < nearest) { rival = $6; nearest = distance }
    }
    END {
      if (status != "marked") {
        check(verdict == "acceptable" && cell[8] <= 7500 && cell[9] <= 1580, "it keeps the limits")
        check(rival ? cell[10] == rival : cell[10] ~ /^(torque_peak|range)$/, "best_limit is true")
      }

      split("knock,late_burn,pressure,exhaust", faults)
      for (at = 1; at <= 4; at++) if (faults[at] in later) held_by = held_by "+" faults[at]
      check(cell[16] == (status == "ok" ? "" : substr(held_by, 2)), "held_by is true")
      exit failed
    }
  ' sweep.csv
done

#!/bin/sh
set -e
# Builds a 16 by 16 table with both limits, and checks each cell against its own sweep.
. "$(dirname "$0")/tables.inc"

# At the example's 1650 K, no cell would be too hot at its torque peak.
full_size_setup boosted.json | sed 's/"max_exhaust_k": 1650/"max_exhaust_k": 1580/' > engine.json
list_cells > cells.csv
test "$(wc -l < cells.csv)" = 257
for sign in ,ok, ,rough, ,marked, ,pressure, ,exhaust,; do grep -q "$sign" cells.csv; done

tail -n +2 cells.csv | while IFS=, read -r rpm kpa rest; do
  { head -n 1 cells.csv; echo "$rpm,$kpa,$rest"; } > cell.csv
  "$PROGRAM" sweep engine.json --rpm "$rpm" --kpa "$kpa" > sweep.csv

  # The limits are 7500 kPa and 1580 K.
  check_rows '
    FILENAME == "cell.csv" {
      line = $0; status = field("status"); held_by = field("held_by")
      entry = field("advance_deg"); entry_nm = field("torque_nm")
      keeps_limits = field("peak_kpa") <= 7500 && field("exhaust_k") <= 1580
      best = field("best_advance_deg"); best_nm = field("best_torque_nm")
      best_limit = field("best_limit")
      next
    }
    { subject = line; angle = field("advance_deg"); verdict = field("verdict") }
    status == "marked" || angle < entry { later[verdict] = 1 }
    status == "marked" { next }
    angle == entry { entry_verdict = verdict }
    angle < entry && verdict != "late_burn" {
      check(field("torque_nm") <= entry_nm, "no later spark has more torque")
    }
    # Torques that print alike may differ, so ties are left to the tests in src/sweep.tests.
    verdict != "too_early" && field("torque_nm") > best_nm {
      distance = (angle - best) ^ 2
      if (!rival || distance < nearest) { rival = verdict; nearest = distance }
    }
    END {
      if (status != "marked") {
        check(entry_verdict == "acceptable" && keeps_limits, "it keeps the limits")
        is_peak = best_limit ~ /^(torque_peak|range)$/
        check(rival ? best_limit == rival : is_peak, "best_limit is true")
      }

      split("knock,late_burn,pressure,exhaust", faults)
      for (at = 1; at <= 4; at++) if (faults[at] in later) found = found "+" faults[at]
      check(held_by == (status == "ok" ? "" : substr(found, 2)), "held_by is true")
    }
  ' cell.csv sweep.csv
done

# Reviews

## 2027-01-08, of e9a552f: no bug found

What I tried, all through the built program:
- 1,000 random setups, with Wiebe and measured curves, limits, odd steps and jumps, and retards from
  0.1 to 30. Each table was checked against its cells' sweeps, and against the table with no retard:
  angles, numbers, marks, rough flags, the letter `D`, the count of short entries and the exit code.
  The three formats agreed, and `--retard 0` changed nothing.
- 3,000 of those setups' cycles against a simulation of my own. Torque, knock integral, peak pressure
  and exhaust temperature agreed to 0.2%, give or take the last printed places.
- 30 spellings and edges of `--retard`. Setups with repeated, misspelled, misplaced and null fields,
  and ones that were cut short, doubled, empty, in UTF-16, behind a link or piped in. A full disk and
  a closed output.
- Large input: 32 × 32 cells with 481 angles (59 s), 3,000 speeds with a jump of 0 (25 s), four cells
  with 26,301 angles (15 s), and curves of 100,000 points (2 s).

### For the owner to decide
Each of these follows README.md and NOTES.md, so I don't count it as a bug, but each could hurt
someone. Unless it says otherwise, each exits with 0 and prints no warning. The likeliest is first.

1. **An entry that `--retard` can't delay in full doesn't change the exit code.** This is NOTES.md's
   open question. With examples/engine.json and `--retard 12`, the entry at 1000 rpm and 130 kPa moves
   from 2.25 to -6.00, which is 8.25 degrees, and reads `D` like the rest. Standard error counts one
   such entry, and nothing says which. Should the table show it?
2. **`--retard` can delay an entry by far more than was asked, with no notice.** Take
   examples/boosted.json with `watch_until_burned` 0.5, `min_advance_deg` -110, and only 6000 rpm and
   160 kPa. `--retard 3` moves the entry from 24.0 to -93.0, and its torque falls from 72.8 to 1.1 Nm.
   A burn in two stages does it too: take examples/engine.json with the points
   `[0, 0.3, 0.3, 0.3, 0.3, 0.3, 0.3, 1]`, `duration_deg` 100, `watch_until_burned` 0.5, a step of 3,
   `max_advance_deg` 120, 4000 rpm, and 70, 100 and 130 kPa. `--retard 3` delays all three entries by
   21, and the knock integral at 130 kPa *rises*, from 0.875 to 0.887. Should these be counted on
   standard error, as the short ones are?
3. **A very late spark passes the exhaust limit by leaving its fuel unburned.** With item 2's changes
   to boosted.json, no retard, and only 4000 rpm and 200 kPa, the cell is `ok` at -97.5, with 1.2 Nm.
   With the example's range it's marked. On the example's own axes, smoothing then spreads this, so
   that 6000 rpm at 90 kPa reads `-88.5 S` with no flag of its own (that table does exit with 1, for
   other cells). You settled the rule for the temperature, and README.md warns of it, but the program
   doesn't.
4. **An entry with negative torque is `ok`.** README.md's case holds: examples/engine.json with a range
   of 62 to 75, at 500 rpm and 130 kPa, gets 62.25, with -4.2 Nm and a peak of 9,113 kPa. A spark that's
   early so that its burn ends in time can do the same: with `exhaust_opens_deg_atdc` 20,
   `duration_deg` 80, `watch_until_burned` 1 and `max_advance_deg` 120, 6000 rpm at 50 kPa gets 107.25,
   with -15.2 Nm. Should such a cell be marked, or warned of?
5. **A spark can get inside the exhaust limit far past the torque peak, if the peak also burns late.**
   Take examples/engine.json with Wiebe `a` 6.9 and `m` 1, `duration_deg` 140, `watch_until_burned` 1,
   `max_exhaust_k` 1700 and `max_advance_deg` 120, at 6000 rpm and 50 kPa. The peak is at 63.00, at
   1,762 K. The cell is `ok` at 87.75, at 1,697 K, with the peak pressure up from 2,459 to 3,501 kPa.

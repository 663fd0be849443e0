# Reviews

## 2027-01-08, of e9a552f: no bug found

What I tried, all through the built program:
- 1,000 random setups, with Wiebe and measured curves, limits, odd steps and jumps, and retards from
  0.1 to 30. Each table was checked against its cells' sweeps, and against the table with no retard:
  angles, numbers, marks, rough flags, the letter `D`, the count of short entries and the exit code.
  The three formats agreed, and `--retard 0` changed nothing.
- 3,000 of those setups' cycles against a simulation of my own. Torque, knock integral, peak pressure
  and exhaust temperature agreed to 0.2%, give or take the last printed places.
- 30 spellings and edges of `--retard`. Setups with repeated, misspelled, misplaced and null fields,
  and ones that were cut short, doubled, empty, in UTF-16, behind a link or piped in. A full disk and
  a closed output.
- Large input: 32 × 32 cells with 481 angles (59 s), 3,000 speeds with a jump of 0 (25 s), four cells
  with 26,301 angles (15 s), and curves of 100,000 points (2 s).

### For the owner to decide
Each of these follows README.md and NOTES.md, so I don't count it as a bug, but each could hurt
someone. Unless it says otherwise, each exits with 0 and prints no warning. The likeliest is first.

1. **An entry that `--retard` can't delay in full doesn't change the exit code.** This is NOTES.md's
   open question. With examples/engine.json and `--retard 12`, the entry at 1000 rpm and 130 kPa moves
   from 2.25 to -6.00, which is 8.25 degrees, and reads `D` like the rest. Standard error counts one
   such entry, and nothing says which. Should the table show it?
2. **`--retard` can delay an entry by far more than was asked, with no notice.** Take
   examples/boosted.json with `watch_until_burned` 0.5, `min_advance_deg` -110, and only 6000 rpm and
   160 kPa. `--retard 3` moves the entry from 24.0 to -93.0, and its torque falls from 72.8 to 1.1 Nm.
   A burn in two stages does it too: take examples/engine.json with the points
   `[0, 0.3, 0.3, 0.3, 0.3, 0.3, 0.3, 1]`, `duration_deg` 100, `watch_until_burned` 0.5, a step of 3,
   `max_advance_deg` 120, 4000 rpm, and 70, 100 and 130 kPa. `--retard 3` delays all three entries by
   21, and the knock integral at 130 kPa *rises*, from 0.875 to 0.887. Should these be counted on
   standard error, as the short ones are?
3. **A very late spark passes the exhaust limit by leaving its fuel unburned.** With item 2's changes
   to boosted.json, no retard, and only 4000 rpm and 200 kPa, the cell is `ok` at -97.5, with 1.2 Nm.
   With the example's range it's marked. On the example's own axes, smoothing then spreads this, so
   that 6000 rpm at 90 kPa reads `-88.5 S` with no flag of its own (that table does exit with 1, for
   other cells). You settled the rule for the temperature, and README.md warns of it, but the program
   doesn't.
4. **An entry with negative torque is `ok`.** README.md's case holds: examples/engine.json with a range
   of 62 to 75, at 500 rpm and 130 kPa, gets 62.25, with -4.2 Nm and a peak of 9,113 kPa. A spark that's
   early so that its burn ends in time can do the same: with `exhaust_opens_deg_atdc` 20,
   `duration_deg` 80, `watch_until_burned` 1 and `max_advance_deg` 120, 6000 rpm at 50 kPa gets 107.25,
   with -15.2 Nm. Should such a cell be marked, or warned of?
5. **A spark can get inside the exhaust limit far past the torque peak, if the peak also burns late.**
   Take examples/engine.json with Wiebe `a` 6.9 and `m` 1, `duration_deg` 140, `watch_until_burned` 1,
   `max_exhaust_k` 1700 and `max_advance_deg` 120, at 6000 rpm and 50 kPa. The peak is at 63.00, at
   1,762 K. The cell is `ok` at 87.75, at 1,697 K, with the peak pressure up from 2,459 to 3,501 kPa.

## 2027-01-08, of 67d6219: no bug found

A second review of the same code, where the first didn't look. All through the built program:
- One thing changed at a time, in 600 random setups with both limits and ranges within -30 to 75. A
  lower octane, a wider margin or a tighter limit never made a best choice earlier, or gave a marked
  cell a number. A larger `--retard` never gave an earlier spark than a smaller one.
- 4,000 cycles against a fine-stepped simulation of my own, with bores of 30 to 400 mm, 100 to 15,000
  rpm, and Wiebe `m` from 0 to 10. The worst was 0.7% off, and 0.12% from 600 rpm up. Then 3,000 far
  stranger ones (item 9), with noisy curves of up to 7,200 points among them. Each of those traces ran
  from valve to valve in order, and had its sweep's peak, knock integral and exhaust temperature.
- Odd values of `--rpm`, `--kpa` and `--advance`. Setups with exponents, quoted numbers, escaped names,
  two curves at once, a byte order mark, CRLF, a million brackets, or one setup inside another. Steps
  from 0.01 to 180. The 23 given cases.
- A full or closed standard error, an output file cut off by its size limit, a slow non-blocking pipe,
  odd file names, one core, and the program piped into itself.
- Large input: 200 × 200 cells with 4 angles (25 s), 6 × 6 with 4,801 angles and jumps of 0 (15 s), and
  16 × 16 with a noisy curve of 7,200 points (8 s).

### For the owner to decide
These add to the five above. Each follows README.md and NOTES.md, so I don't count it as a bug. The
likeliest is first.

6. **A cell can read `K` when it's the pressure limit that holds it.** The letter describes the angle
   with the most torque, as your ticket on limits asked, but rule 7 can be read as promising more. Take
   examples/boosted.json with only 4000 rpm and 160 kPa. The cell is `19.5 K`, with a knock integral of
   0.70 of the 0.9 allowed, and the next angle's verdict is `pressure`. With `octane` 120 it's `19.5 P`,
   so someone who bought better fuel for that `K` gained nothing. `held_by` is empty, and only `sweep`
   shows the cause. The unchanged example has the same `best_limit` there. Should the table say what
   rules out the next earlier angle?
7. **Worse fuel can give earlier sparks, because a marked cell stops holding its neighbors back.** Take
   examples/engine.json, at 130 kPa. With `octane` 82 the row is -6.00, 0.00, 6.00, 12.00, 18.00, 24.00.
   With 81 it's `none`, 7.50, 13.50, 19.50, 25.50, 30.75. Each entry keeps the margin, and the exit code
   is 1, for the marked cell. But that cell needs a spark later than -6, so whatever the user fills in
   is over 13.5 degrees from its neighbor, where 6 is allowed, and nothing is flagged as rough. A wider
   margin or a tighter limit can make entries earlier too. Should a marked cell's neighbors be flagged?
8. **A temperature in Celsius gives a knocking table, with exit code 0 and no warning.** README.md says
   that the prediction is only as good as the constants, and the field's name has the unit. Still, with
   `temperature_k` 57 for 330 in examples/engine.json, no cell reads `K`, and 1000 rpm at 130 kPa goes
   from 2.25 to `16.50 T`. At 330 K, that angle's knock integral is 2.20. Should a charge far colder
   than any engine's be refused, or warned of?
9. **Far outside the tested engines, the numbers can be well off, with no notice.** The errors of over
   10% all came below 300 rpm. Take examples/engine.json with a bore of 22, a stroke of 14, a rod of 35,
   `compression_ratio` 21, `gamma` 1.64, `duration_deg` 90, and Wiebe `a` 1 and `m` 1. At 150 rpm, 22
   kPa and an advance of 60, it gives a peak of 3,947 kPa and a knock integral of 76, where I get 2,659
   and 42. I know of no real engine like that. Should README.md give the range that was tested?

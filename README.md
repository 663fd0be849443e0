# sparkmap

sparkmap builds a draft ignition table for one engine cylinder, so that an engine control engineer has
somewhere to start before a test bench is booked. You describe the engine in a JSON file. For each
speed and load, sparkmap simulates compression and combustion, and looks for the spark angle with the
most torque that keeps clear of knock, which is the damaging self-ignition of unburned fuel.

**The prediction is only as good as your constants, so confirm the table on the bench.**

## Building a table
From the project's top folder, build the program with `stet build -o tmp/sparkmap`. Then run it on the
example:

    $ tmp/sparkmap build examples/engine.json
    Spark advance, in degrees before top dead center

    kPa/rpm     1000     2000     3000     4000     5000     6000
         30  18.75 T  24.75 S  30.75 S  36.75 S  42.00 R  42.00 R
         50  16.50 T  22.50 S  28.50 S  34.50 S  38.25 T  41.25 T
         70  15.00 T  21.00 S  27.00 S  33.00 T  36.00 T  38.25 T
         90  12.75 K  18.75 S  24.75 S  30.75 S  34.50 T  36.75 T
        110   6.75 K  12.75 S  18.75 S  24.75 S  30.75 S  35.25 T
        130   2.25 K   8.25 S  14.25 S  20.25 S  26.25 S  32.25 S

    T  at the torque peak
    K  held by the knock margin
    R  at the end of the controller's range
    S  delayed by smoothing

The table has a *cell* for each speed and load. A cell's number is its spark advance, so a larger one
is an earlier spark, and a negative one is after top dead center. Its letter says what stops it from
gaining torque. The table is made in four steps:

1. Every *candidate* is simulated in every cell. The candidates are the angles that your engine's
   controller can use, which are the multiples of its step that lie in its range.
2. Each cell makes its *best choice*, which is the *acceptable* candidate with the most torque. An
   acceptable angle keeps clear of knock, burns in time and stays inside any pressure and exhaust
   limits, as [Reading the table](#reading-the-table) sets out. A cell that has none is *marked*.
3. *Smoothing* delays each spark that's too far ahead of a neighbor's. A cell that's still too far
   ahead at its latest acceptable angle stays there, and is *rough*.
4. If you ask for a *retard*, the whole table is delayed. The angle where a cell ends up is its
   *entry*, which is what's printed.

On four cores, a 16 × 16 table with 65 candidates takes about 2 seconds, and a 32 × 32 table with 481
takes about 50.

## The setup file
Copy [examples/engine.json](examples/engine.json), and put in your own engine's numbers. Every field is
required, except the limits. The parts from `cylinder` to `limits` are inside `engine`.

| Part | What it means |
|-|-|
| `cylinder` | This is a slider and crank under a disc-shaped chamber. The cycle runs from the intake valve's closing to the exhaust valve's opening. |
| `charge` | The gas is one zone of ideal gas with a constant `gamma`, which is at `temperature_k` as the intake closes. For a rich mixture, lower `combustion_efficiency`. |
| `burn` | It starts `delay_deg` after the spark, and lasts `duration_deg`. Both are multiplied by (rpm / `reference_rpm`)^`speed_exponent` × (kPa / `reference_kpa`)^`load_exponent`. |
| `burn.curve` | `{"wiebe": {"a": 5, "m": 2}}` is 1 − exp(−a x^(m+1)), scaled to end at 1. Or give measured burned fractions at evenly spaced angles, as in `{"points": [0, 0.1, 0.5, 0.9, 1]}`. |
| `heat_loss` | Heat is lost by Woschni's h = `scale` × bore^−0.2 × p^0.8 × T^−0.55 × w^0.8, in m, kPa, K and m/s. `c1` and `c2` are his constants for the gas speed w. |
| `knock.delay` | The unburned gas ignites by itself after τ = `scale_ms` × (`octane` / 100)^`octane_exponent` × (p / `reference_kpa`)^−`pressure_exponent` × exp(`activation_k` / T), where T is that of the unburned gas. The example has Douaud and Eyzat's constants. |
| `knock` | The knock integral ∫ dt / τ runs until the fraction `watch_until_burned` has burned, when the unburned gas counts as gone. Knock is predicted at 1, and the integral may be at most 1 − `margin`. |
| `limits` | `max_peak_kpa` limits the peak pressure, and `max_exhaust_k` the exhaust temperature. Either may be left out, or the whole part, and then rules nothing out. |
| `controller` | This gives the angle step, and the range from `min_advance_deg` to `max_advance_deg`. |
| `smoothing` | The two *jumps* say how far apart entries may be, at neighboring speeds and at neighboring loads. A jump of 360 turns smoothing off. |
| `speeds_rpm`, `loads_kpa` | These are the table's axes, and each has to rise. Load is the absolute pressure in the cylinder as the intake closes. |

Temperatures are in kelvin, and pressures in kPa. `temperature_k` and `wall_temperature_k` must be 200
or more, and each of `loads_kpa`, like the option `--kpa`, must be 5 or more. **These bounds can't
catch every wrong unit.** A wall at 220 °C passes, as does a load in psi, and `reference_kpa` and the
limits only have to be above 0.

**The controller's range must start later than the torque peak, with steps fine enough to find it,**
or a spark far past the peak can pass. Only the candidates are judged, for knock and for the limits
alike. With a range of 62 to 75, the example's engine at 500 rpm and 130 kPa gets `62.25 R`, whose
torque is negative.

## Reading the table
Each candidate gets one *verdict*. That's the first of these that applies, or else `acceptable`. The
first four are its *faults*.

| Verdict | What it means | Letter |
|-|-|-|
| `knock` | It breaks the knock margin. | `K` |
| `late_burn` | Unburned gas is left when the exhaust valve opens. | `B` |
| `pressure` | Its peak pressure is above your limit. | `P` |
| `exhaust` | Its exhaust temperature is above your limit. | `E` |
| `too_early` | A later candidate with the verdict `knock`, `pressure` or `exhaust` has at least as much torque. So no spark is advanced past the torque peak to get away from those. | |

A cell's letter is the first of these that applies:
- `D` means that the retard has moved the entry.
- `S` means that smoothing has delayed it, so an acceptable angle has more torque.
- `K`, `B`, `P` and `E` give the verdict of the nearest candidate that beats the entry, by more torque
  or by as much at a later angle. Those that are `too_early` are left out, and of two as near, it's the
  later. In a marked cell, they give the verdict of the candidate with the most torque, or of the
  latest in a tie.
- `R` and `T` mean that no candidate beats the entry. With `R` it's at an end of the range, and with
  `T` it's inside.

A marked cell reads `none`, and a rough cell has a `!`. [examples/boosted.json](examples/boosted.json)
has both. It's the same engine under boost, with
`"limits": { "max_peak_kpa": 7500, "max_exhaust_k": 1650 }`. The last line here is on standard error:

    $ tmp/sparkmap build examples/boosted.json
    Spark advance, in degrees before top dead center

    kPa/rpm    1000    2000     4000    6000
         90  12.0 K  21.0 S   30.0 S  36.0 T
        120   4.5 K  13.5 S   22.5 S  31.5 S
        160  -4.5 K  !6.0 S  !16.5 S  24.0 P
        200  none K  none K   none K  none K

    T     at the torque peak
    K     held by the knock margin
    P     held by the pressure limit
    S     delayed by smoothing
    none  no angle is acceptable
    !     rough: too far ahead of a neighbor, but no later angle is acceptable
    sparkmap: cells with no acceptable angle: 4; cells left rough: 2

**A letter names one fault, and another may stand right behind it.** A cell reads `K` even if its next
angle also breaks the pressure limit, so look at the cell's `sweep`, as shown below, before you pay for
better fuel.

**Worse fuel can make a marked cell's neighbors earlier.** A marked cell delays no neighbor, so the
entries on its two sides may also be far apart. In examples/engine.json, going from octane 82 to 81
marks 1000 rpm at 130 kPa, and moves the rest of that row about 7 degrees earlier. Each entry still
keeps the knock margin.

## Getting the numbers
These commands print CSV:

    tmp/sparkmap build examples/engine.json --format csv    # the bare table
    tmp/sparkmap build examples/engine.json --format cells  # each cell's entry and best choice
    tmp/sparkmap sweep examples/engine.json --rpm 2000 --kpa 110               # every candidate
    tmp/sparkmap trace examples/engine.json --rpm 2000 --kpa 110 --advance 15  # one cycle

The bare table has no letters and no `!`, so there only the warning on standard error tells you that
some cell is rough.

`--format cells` has a line for each cell, with these columns among its numbers:
- `status` is `ok`, `rough` or `marked`.
- `limit` is the cell's letter as a word: a fault's name, `retard`, `smoothing`, `range` or
  `torque_peak`. `best_limit` is the same for its best choice.
- `held_by` lists the faults of a marked cell's candidates, such as `knock+exhaust` at 1000 rpm and
  200 kPa in the boosted table. For a rough cell, it lists those of the candidates later than its
  entry, or reads `range` if there are no such candidates. Both rough cells above are held by
  `exhaust`. For an `ok` cell, it's empty.

Torque is one cylinder's indicated work between the valve events, over a four-stroke cycle. It leaves
out pumping and friction.

**The exhaust temperature is inside the cylinder, so it isn't what a probe in the manifold reads.**
It's the gas's temperature as the exhaust valve opens, which is the last `temperature_k` of a trace.
`sweep` and `--format cells` show it as `exhaust_k`, with or without limits. It leaves out any fuel
that has yet to burn, so a spark that's very late can look cool if `watch_until_burned` is low.

## Delaying the table for the first bench run
A real engine may knock sooner than predicted, so you may want to start with the whole table later.
`build` takes `--retard DEG` in all three formats. DEG is from 0 to 30 crank degrees, with at most 8
decimal places, and is rounded up to a whole number of the controller's steps.

    $ tmp/sparkmap build examples/engine.json --retard 3
    Spark advance, in degrees before top dead center

    kPa/rpm     1000     2000     3000     4000     5000     6000
         30  15.75 D  21.75 D  27.75 D  33.75 D  39.00 D  39.00 D
         50  13.50 D  19.50 D  25.50 D  31.50 D  35.25 D  38.25 D
         70  12.00 D  18.00 D  24.00 D  30.00 D  33.00 D  35.25 D
         90   9.75 D  15.75 D  21.75 D  27.75 D  31.50 D  33.75 D
        110   3.75 D   9.75 D  15.75 D  21.75 D  27.75 D  32.25 D
        130  -0.75 D   5.25 D  11.25 D  17.25 D  23.25 D  29.25 D

    D  delayed by --retard

In `--format cells`, an entry's numbers are those at its new angle. Marked cells and the `best_`
columns don't change.

**An entry is only delayed to an acceptable angle, so some may not get what you asked for.** A later
spark has a hotter exhaust, and can burn late, knock or leave the controller's range. If the angle
that you asked for isn't acceptable, one of two things happens:
- The entry goes further if a later angle is acceptable, and its neighbors follow as far as the jumps
  need. The extra delay can be large.
- Otherwise it stops at its latest acceptable angle, and keeps its letter if it was there already. If
  that leaves it too far ahead of a neighbor, it's rough.

Standard error counts the entries that fell short. It then names each entry that was delayed by less
than the rounded retard, or by more, in the order of `--format cells`. That alone doesn't change the
exit code. With examples/boosted.json and `--retard 3`, the exhaust limit stops all four entries at
160 kPa, and standard error begins:

    sparkmap: entries that can't be delayed as far as --retard asks: 4
    sparkmap: 1000 rpm, 160 kPa: delayed by 0.0, not 3.0
    sparkmap: 2000 rpm, 160 kPa: delayed by 0.0, not 3.0
    sparkmap: 4000 rpm, 160 kPa: delayed by 0.0, not 3.0
    sparkmap: 6000 rpm, 160 kPa: delayed by 1.5, not 3.0

## Warnings and exit codes
Standard error warns of marked and rough cells by counting them. It also warns of each entry whose
torque is at most a quarter of the most among its cell's candidates, acceptable or not. That includes
any torque of zero or less. Such an entry keeps its angle and its status, and gets a line like this:

    sparkmap: 500 rpm, 130 kPa: too little torque

| Exit code | What it means |
|-|-|
| 0 | The results were printed, with no warning. |
| 1 | The table was printed, with a warning. |
| 2 | The input is bad, and no results were printed. That includes constants that make any simulation overflow. |
| 3 | The results couldn't be written, as to a full disk or a closed pipe. |

## What's proved, and what's only tested
The rules for choosing angles are proved of every table that's built. The proofs take the simulation's
numbers as given, and they're about the table as it's worked out: **the physics, reading your input
and printing the table are only tested.** The proofs cover runs that finish, and don't rule out a
crash. `stet prove` checks them, and `stet test --scripts` runs the tests.
[src/table_rules.stet](src/table_rules.stet) has the table's promises in their exact form.

### Proved
These are proved of the entries:
- Every entry is a whole multiple of the step, inside the controller's range.
- Every entry, even a rough one, is simulated again at its final angle. There it keeps the knock margin
  and each limit that you gave, and its burn ends in time. Each run also checks that result.
- No entry fires earlier than a candidate that has as much torque or more and the verdict `knock`,
  `pressure` or `exhaust`.
- Unless `--retard` has moved it, an entry has more torque than each later candidate whose burn ends in
  time. Its torque may still be low, or negative.
- A cell's best choice has the most torque of its acceptable angles, and its entry is never earlier.
- A cell is marked exactly when it has no acceptable angle.
- A cell is rough exactly when it's ahead of a neighbor by more than the allowed jump. It then has no
  later acceptable angle.

These are proved of smoothing, before any retard:
- An entry gives up torque only for a neighbor: each acceptable angle with more torque would be too far
  ahead of one.
- Smoothing delays no more than it must. No other table has an earlier spark in any cell, if it keeps
  the same rule for jumps, and each of its entries is acceptable and has more torque than the later
  acceptable angles.

These are proved of `--retard`:
- Compared with a retard of 0, it makes no spark earlier, and changes no cell's best choice.
- Each entry is delayed by at least the retard, rounded up to whole steps, unless it ends at its latest
  acceptable angle.
- An entry is delayed by more only if the angle asked for isn't acceptable, or would be too far ahead
  of a neighbor. That never happens unless some cell has to skip the angle asked for to reach an
  acceptable one.

These are proved of what you're told:
- A cell's letter, `status`, `limit` and `held_by` are exactly as this page describes them, and a rough
  cell has its `!` in the text table.
- A line is made for each entry that isn't delayed by exactly the rounded retard, and for no other
  entry. The same goes for each entry with too little torque.
- There's a warning exactly when some cell is marked or rough, or some entry has too little torque. So
  with no warning, every entry's torque is above zero.

These are proved of the command:
- No simulation starts with a charge, a wall or a load below its bound.
- A valid setup is refused a table exactly when one of its simulations reports an overflow.
- Once the command line is accepted, the exit code is 2 if the command fails, and 3 if its results are
  lost. Otherwise it's 1 with a warning, and 0 without.

### Only tested
These jobs have tests, and no proof:
- Reading the command line and the setup, including the retard and the limits, and choosing the exit
  code for a bad command line.
- Printing each cell in its place, with its own angle, numbers and `best_limit`, or with `none` if it's
  marked. That includes giving only a rough cell a `!`, and listing `held_by` in order with no repeats.
- Wording and ordering the lines on standard error, working out their counts, and printing them.
- Printing the legend, and all that `sweep` and `trace` print.
- Printing just the same for `--retard 0` as for no option.
- Deciding what counts as an overflow.

The physics, which includes the peak pressure and the exhaust temperature, is tested against the
Otto cycle, worked examples, and a separate Runge-Kutta solution of the same equations. Nothing has
been compared with a real engine. The two solutions agree to 0.1% on cases drawn from these ranges,
where torque's error is measured against a mean effective pressure of ten times the load:

| What | Tested range |
|-|-|
| Speed | 500 to 9,000 rpm |
| Load | 20 to 300 kPa |
| Spark advance | −20 to 60 degrees |
| Bore | 50 to 130 mm, with the example's stroke of 90 and rod of 145 |
| Compression ratio | 7 to 15 |
| Each valve event | 90 to 180 degrees from top dead center |
| Charge | 280 to 400 K, with `gamma` from 1.25 to 1.4 |
| Burn | `duration_deg` from 20 to 90, watched until 0.7 to 0.99 has burned |
| Burn curve | Wiebe's with `a` 5 and `m` from 1 to 4, or up to 400 measured points, smooth or jagged |
| Heat loss | `scale` from 0 to 6 |

The example's own engine is also tested with `a` from 1 to 100, and with each constant in turn 15%
lower. **Outside these ranges the numbers can be well off, with no warning.** With a bore of 22 mm and
a `gamma` of 1.64, at 150 rpm, one peak pressure was 48% too high.

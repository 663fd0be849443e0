# sparkmap

Builds a draft ignition table for one engine cylinder, to start from before a test bench is booked.
It simulates compression and combustion for every speed, load and spark angle, picks the angle with
the most torque that keeps clear of predicted knock and inside your pressure and exhaust limits,
smooths the table, and says what limited each cell. The prediction is only as good as your constants,
so confirm the table on the bench.

## Running it
Build it with `stet build -o tmp/sparkmap`. Then:

    $ tmp/sparkmap build examples/engine.json
    Spark advance, in degrees before top dead center

    kPa/rpm     1000     2000     3000     4000     5000     6000
         30  18.75 T  24.75 S  30.75 S  36.75 S  42.00 R  42.00 R
         50  16.50 T  22.50 S  28.50 S  34.50 S  38.25 T  41.25 T
         70  15.00 T  21.00 S  27.00 S  33.00 T  36.00 T  38.25 T
         90  12.75 K  18.75 S  24.75 S  30.75 S  34.50 T  36.75 T
        110   6.75 K  12.75 S  18.75 S  24.75 S  30.75 S  35.25 T
        130   2.25 K   8.25 S  14.25 S  20.25 S  26.25 S  32.25 S

    T  at the torque peak
    K  held by the knock margin
    R  at the end of the controller's range
    S  delayed by smoothing

An angle that the controller can use is *acceptable*, unless `sweep` gives it one of these verdicts. It
gets the first that applies:
- `knock`: it breaks the knock margin.
- `late_burn`: unburned gas is left when the exhaust valve opens. `B` means that this limited a cell.
- `pressure`: its peak pressure is above your limit. The letter is `P`.
- `exhaust`: its exhaust temperature is above your limit. The letter is `E`.
- `too_early`: a later candidate with the verdict `knock`, `pressure` or `exhaust` has at least as
  much torque. So no spark is advanced past the torque peak to get away from those.

`K`, `B`, `P` and `E` name what stops a cell from gaining torque: the verdict of the nearest candidate
that would beat its best choice. Something else may stand right behind it. An angle that knocks can
also break the pressure limit, so look at the cell's `sweep` before you pay for better fuel.

**The controller's range must start later than the torque peak, with steps fine enough to find it,**
or a spark far past the peak can pass. Only the controller's own angles are judged, for knock and for
the limits alike. With a range of 62 to 75, the example's engine at 500 rpm and 130 kPa gets
`62.25 R`, whose torque is negative.

Standard error warns of each entry whose torque is at most a quarter of the most among its cell's
candidates, acceptable or not. That includes any torque of zero or less. The entry and its status
stay as they are:

    sparkmap: 500 rpm, 130 kPa: too little torque

A cell with no acceptable angle reads `none`. A `!` flags a *rough* cell, which is too far ahead of a
neighbor but has no later acceptable angle.

A marked cell holds no neighbor back, so **worse fuel can make its neighbors earlier.** In the example,
going from octane 82 to 81 marks 1000 rpm at 130 kPa, and moves the rest of that row about 7 degrees
earlier. Each entry still keeps the knock margin.

These print CSV:

    tmp/sparkmap build examples/engine.json --format csv    # the bare table
    tmp/sparkmap build examples/engine.json --format cells  # each cell, after and before smoothing
    tmp/sparkmap sweep examples/engine.json --rpm 2000 --kpa 110               # every candidate
    tmp/sparkmap trace examples/engine.json --rpm 2000 --kpa 110 --advance 15  # one cycle

The exit code is 1 if the table was printed but has a marked or rough cell or an entry with too little
torque, 2 for bad input, and 3 if the results couldn't be written, as to a full disk or a closed pipe.

## Pressure and exhaust limits
[examples/boosted.json](examples/boosted.json) is the same engine under boost, with both limits:

    {
      "engine": {
        ...
        "limits": { "max_peak_kpa": 7500, "max_exhaust_k": 1650 }
      },
      "controller": { "angle_step_deg": 1.5, "min_advance_deg": -15, "max_advance_deg": 48 },
      "smoothing": { "max_speed_jump_deg": 9, "max_load_jump_deg": 12 },
      "speeds_rpm": [1000, 2000, 4000, 6000],
      "loads_kpa": [90, 120, 160, 200]
    }

Its table has marked and rough cells:

    $ tmp/sparkmap build examples/boosted.json
    Spark advance, in degrees before top dead center

    kPa/rpm    1000    2000     4000    6000
         90  12.0 K  21.0 S   30.0 S  36.0 T
        120   4.5 K  13.5 S   22.5 S  31.5 S
        160  -4.5 K  !6.0 S  !16.5 S  24.0 P
        200  none K  none K   none K  none K

    T     at the torque peak
    K     held by the knock margin
    P     held by the pressure limit
    S     delayed by smoothing
    none  no angle is acceptable
    !     rough: too far ahead of a neighbor, but no later angle is acceptable

**The exhaust temperature is inside the cylinder, so it isn't what a probe in the manifold reads.**
It's the gas's temperature as the exhaust valve opens, which is the last `temperature_k` of a trace.
`sweep` and `--format cells` show it as `exhaust_k`, with or without limits. It leaves out any fuel
that has yet to burn, so a spark that's very late can look cool if `watch_until_burned` is low.

The last column of `--format cells` is `held_by`. It lists which of `knock`, `late_burn`, `pressure`
and `exhaust` a marked cell's candidates have, such as `knock+exhaust` at 1000 rpm and 200 kPa above.
For a rough cell, it lists those of the candidates later than its entry, or reads `range` if there are
no such candidates. Both rough cells above are held by `exhaust`. For an `ok` cell, it's empty.

## Holding the spark back for the first bench run
A real engine may knock sooner than predicted, so you may want to start with the whole table later.
`build` takes `--retard DEG` in all three formats. DEG is from 0 to 30 crank degrees, with at most 8
decimal places, and is rounded up to a whole number of the controller's steps.

    $ tmp/sparkmap build examples/engine.json --retard 3
    Spark advance, in degrees before top dead center

    kPa/rpm     1000     2000     3000     4000     5000     6000
         30  15.75 D  21.75 D  27.75 D  33.75 D  39.00 D  39.00 D
         50  13.50 D  19.50 D  25.50 D  31.50 D  35.25 D  38.25 D
         70  12.00 D  18.00 D  24.00 D  30.00 D  33.00 D  35.25 D
         90   9.75 D  15.75 D  21.75 D  27.75 D  31.50 D  33.75 D
        110   3.75 D   9.75 D  15.75 D  21.75 D  27.75 D  32.25 D
        130  -0.75 D   5.25 D  11.25 D  17.25 D  23.25 D  29.25 D

    D  delayed by --retard

An entry that has moved gets the letter `D`. In `--format cells` its `limit` is `retard`, and its
numbers are those at its new angle. Marked cells and the `best_` columns don't change.

**An entry is only delayed to an acceptable angle, so some may not get what you asked for.** A later
spark has a hotter exhaust, and can burn late, knock or leave the controller's range. If the angle
that you asked for isn't acceptable:
- The entry goes further if a later angle is acceptable, and its neighbors follow as far as the jumps
  need.
- Otherwise it stops at its latest acceptable angle, and keeps its letter if it was there already. If
  that leaves it too far ahead of a neighbor, it's rough.

Standard error counts the entries that fell short. It then names each entry that was delayed by less
than the rounded retard, or by more, in the order of `--format cells`. That alone doesn't change the
exit code. With examples/boosted.json and `--retard 3`, the exhaust limit stops all four at 160 kPa:

    sparkmap: entries that can't be delayed as far as --retard asks: 4
    sparkmap: 1000 rpm, 160 kPa: delayed by 0.0, not 3.0
    sparkmap: 2000 rpm, 160 kPa: delayed by 0.0, not 3.0
    sparkmap: 4000 rpm, 160 kPa: delayed by 0.0, not 3.0
    sparkmap: 6000 rpm, 160 kPa: delayed by 1.5, not 3.0

## The setup file
Start from [examples/engine.json](examples/engine.json). Every field is required, except the limits.

| Part | What it means |
|-|-|
| `cylinder` | A slider and crank under a disc-shaped chamber. The cycle runs from the intake valve's closing to the exhaust valve's opening. |
| `charge` | One zone of ideal gas with a constant `gamma`, which is at `temperature_k` as the intake closes. For a rich mixture, lower `combustion_efficiency`. |
| `burn` | It starts `delay_deg` after the spark, and lasts `duration_deg`. Both are multiplied by (rpm / `reference_rpm`)^`speed_exponent` × (kPa / `reference_kpa`)^`load_exponent`. |
| `burn.curve` | `{"wiebe": {"a": 5, "m": 2}}` is 1 − exp(−a x^(m+1)), scaled to end at 1. Or give measured burned fractions at evenly spaced angles, as in `{"points": [0, 0.1, 0.5, 0.9, 1]}`. |
| `heat_loss` | Woschni's h = `scale` × bore^−0.2 × p^0.8 × T^−0.55 × w^0.8, in m, kPa, K and m/s. `c1` and `c2` are his constants for the gas speed w. |
| `knock.delay` | τ = `scale_ms` × (`octane` / 100)^`octane_exponent` × (p / `reference_kpa`)^−`pressure_exponent` × exp(`activation_k` / T), where T is that of the unburned gas. The example has Douaud and Eyzat's constants. |
| `knock` | ∫ dt / τ runs until the fraction `watch_until_burned` has burned, when the unburned gas counts as gone. Knock is predicted at 1, and the integral may be at most 1 − `margin`. |
| `limits` | `max_peak_kpa` and `max_exhaust_k`, each above 0. Either may be left out, or the whole part, and then rules nothing out. |
| `controller` | Its angle step and range. Every multiple of the step in that range is tried. A negative advance is after top dead center. |
| `smoothing` | How far apart entries may be, at neighboring speeds and at neighboring loads. 360 turns it off. |
| `speeds_rpm`, `loads_kpa` | The table's axes, rising. Load is the absolute pressure in the cylinder as the intake closes. |

Temperatures are in kelvin, and pressures in kPa. `temperature_k` and `wall_temperature_k` must be 200
or more, and each of `loads_kpa`, like `--kpa`, must be 5 or more. **These bounds can't catch every
wrong unit.** A wall at 220 °C passes, as does a load in psi, and `reference_kpa` and the limits only
have to be above 0.

Torque is one cylinder's indicated work between the valve events, over a four-stroke cycle. It leaves
out pumping and friction. On four cores, a 16 × 16 table with 65 angles takes about 2 seconds, and a
32 × 32 table with 481 angles about 50.

## What's proved, and what's tested
A *candidate* is an angle that the controller can use. A cell's *best choice* is the one that it picks
by itself, and its *entry* is where it ends up, after smoothing and any retard.

The rules below are proved of every table that's built. They take the simulation's numbers as given,
and they're about the table as it's worked out: **reading your input and printing the table are only
tested.** The proofs cover runs that finish, and don't rule out a crash.

Entries:
- Every entry is a whole multiple of the step, inside the controller's range.
- Every entry, even a rough one, is simulated again at its final angle. There it keeps the knock margin
  and each limit that you gave, and its burn ends in time. Each run also checks that result.
- No entry fires earlier than a candidate that has as much torque or more and the verdict `knock`,
  `pressure` or `exhaust`.
- Unless `--retard` has moved it, an entry has more torque than each later candidate whose burn ends in
  time. Its torque may still be low, or negative.
- A cell's best choice has the most torque of its acceptable angles, and its entry is never earlier.
- A cell is marked exactly when it has no acceptable angle.
- A cell is rough exactly when it's ahead of a neighbor by more than the allowed jump. It then has no
  later acceptable angle.

Smoothing, before any retard:
- An entry gives up torque only for a neighbor: each acceptable angle with more torque would be too far
  ahead of one.
- Smoothing delays no more than it must. No other table has an earlier spark in any cell, if it keeps
  the same rule for jumps, and each of its entries is acceptable and has more torque than the later
  acceptable angles.

`--retard`:
- Compared with a retard of 0, it makes no spark earlier, and changes no cell's best choice.
- Each entry is delayed by at least the retard, rounded up to whole steps, unless it ends at its latest
  acceptable angle.
- An entry is delayed by more only if the angle asked for isn't acceptable, or would be too far ahead
  of a neighbor. That never happens unless some cell has to skip the angle asked for to reach an
  acceptable one. The extra delay can be large.
- A line is made for each entry that isn't delayed by exactly the rounded retard, and for no other
  entry. What the lines say, their order and the count above them are only tested.

What you're told about a cell:
- Its letter is true, as is its `limit` in `--format cells`. It's `D` exactly when the retard has moved
  the entry. Otherwise it's `S` exactly when an acceptable angle has more torque than the entry.
- Otherwise, `K`, `B`, `P` and `E` give the verdict of the nearest candidate that beats the entry, by more
  torque or by as much at a later angle. Those that are `too_early` are left out, and of two as near,
  it's the later. In a marked cell, they give that of the candidate with the most torque, or the latest
  of them in a tie.
- `R` and `T` mean that no candidate beats the entry, which is at an end of the range or inside it.
- `held_by` names exactly those of `knock`, `late_burn`, `pressure` and `exhaust` that a marked cell's
  candidates have, or those later than a rough cell's entry. It reads `range` exactly when there are no
  such candidates, and is empty for an `ok` cell.
- Its `status` is true, and a rough cell has its `!` in the text table. `--format csv` has no letters
  and no `!`, so there only the warning tells you that some cell is rough.

The command:
- No simulation starts with a charge or a wall below 200 K, or with a load below 5 kPa.
- A valid setup is refused a table exactly when one of its simulations reports an overflow.
- There's a warning exactly when some cell is marked or rough, or some entry has at most a quarter of
  the torque of one of its cell's candidates. So with no warning, every entry's torque is above zero.
- A line is made for each entry with too little torque, and for no other entry. What the lines say,
  their order and the counts below them are only tested.
- Once the command line is accepted, the exit code is 2 if the command fails, and 3 if its results are
  lost. Otherwise it's 1 with a warning, and 0 without.

These are only tested:
- Reading the command line and the setup, including the retard and the limits, and the exit code for a
  bad command line.
- That each cell is printed in its place, with its own angle and numbers, or with `none` if it's marked.
  That only a rough cell has a `!`, and that `held_by` is in order with no repeats.
- The legend, that the lines and counts reach standard error, and all that `sweep` and `trace` print.
- That `--retard 0` prints just what no option does, and what counts as an overflow.

The physics is only tested, and that includes the peak pressure and the exhaust temperature: against
the Otto cycle, worked examples, and a separate Runge-Kutta solution of the same equations. Nothing has
been compared with a real engine. The two solutions agree to 0.1% on cases drawn from these ranges,
where torque's error is measured against a mean effective pressure of ten times the load:

| What | Tested range |
|-|-|
| Speed | 500 to 9,000 rpm |
| Load | 20 to 300 kPa |
| Spark advance | −20 to 60 degrees |
| Bore | 50 to 130 mm, with the example's stroke of 90 and rod of 145 |
| Compression ratio | 7 to 15 |
| Each valve event | 90 to 180 degrees from top dead center |
| Charge | 280 to 400 K, with `gamma` from 1.25 to 1.4 |
| Burn | `duration_deg` from 20 to 90, watched until 0.7 to 0.99 has burned |
| Burn curve | Wiebe's with `a` 5 and `m` from 1 to 4, or up to 400 measured points, smooth or jagged |
| Heat loss | `scale` from 0 to 6 |

The example's own engine is also tested with `a` from 1 to 100, and with each constant in turn 15%
lower. **Outside these ranges the numbers can be well off, with no warning.** With a bore of 22 mm and
a `gamma` of 1.64, at 150 rpm, one peak pressure was 48% too high.

# sparkmap

Builds a draft ignition table for one engine cylinder, to start from before a test bench is booked.
It simulates compression and combustion for every speed, load and spark angle, picks the angle with
the most torque that keeps clear of predicted knock, smooths the table, and says what limited each
cell. The prediction is only as good as your constants, so confirm the table on the bench.

## Running it
Build it with `stet build -o tmp/sparkmap`. Then:

    $ tmp/sparkmap build examples/engine.json
    Spark advance, in degrees before top dead center

    kPa/rpm     1000     2000     3000     4000     5000     6000
         30  18.75 T  24.75 S  30.75 S  36.75 S  42.00 R  42.00 R
         50  16.50 T  22.50 S  28.50 S  34.50 S  38.25 T  41.25 T
         70  15.00 T  21.00 S  27.00 S  33.00 T  36.00 T  38.25 T
         90  12.75 K  18.75 S  24.75 S  30.75 S  34.50 T  36.75 T
        110   6.75 K  12.75 S  18.75 S  24.75 S  30.75 S  35.25 T
        130   2.25 K   8.25 S  14.25 S  20.25 S  26.25 S  32.25 S

    T  at the torque peak
    K  the angle with the most torque breaks the knock margin
    R  at the end of the controller's range
    S  delayed by smoothing

An angle that the controller can use is *acceptable*, unless `sweep` gives it one of these verdicts:
- `knock`: it breaks the knock margin.
- `late_burn`: unburned gas is left when the exhaust valve opens. `B` means that this limited a cell.
- `too_early`: a later candidate breaks the knock margin and has at least as much torque. So no spark
  is advanced past the torque peak to get away from knock.

A cell with no acceptable angle reads `none`. A `!` flags a *rough* cell, which is too far ahead of a
neighbor but has no later acceptable angle.

These print CSV:

    tmp/sparkmap build examples/engine.json --format csv    # the bare table
    tmp/sparkmap build examples/engine.json --format cells  # each cell, after and before smoothing
    tmp/sparkmap sweep examples/engine.json --rpm 2000 --kpa 110               # every candidate
    tmp/sparkmap trace examples/engine.json --rpm 2000 --kpa 110 --advance 15  # one cycle

The exit code is 1 if the table was printed but has a marked or rough cell, 2 for bad input, and 3
if the results couldn't be written, as to a full disk or a closed pipe.

## The setup file
Start from [examples/engine.json](examples/engine.json). Every field is required.

| Part | What it means |
|-|-|
| `cylinder` | A slider and crank under a disc-shaped chamber. The cycle runs from the intake valve's closing to the exhaust valve's opening. |
| `charge` | One zone of ideal gas with a constant `gamma`, which is at `temperature_k` as the intake closes. For a rich mixture, lower `combustion_efficiency`. |
| `burn` | It starts `delay_deg` after the spark, and lasts `duration_deg`. Both are multiplied by (rpm / `reference_rpm`)^`speed_exponent` × (kPa / `reference_kpa`)^`load_exponent`. |
| `burn.curve` | `{"wiebe": {"a": 5, "m": 2}}` is 1 − exp(−a x^(m+1)), scaled to end at 1. Or give measured burned fractions at evenly spaced angles, as in `{"points": [0, 0.1, 0.5, 0.9, 1]}`. |
| `heat_loss` | Woschni's h = `scale` × bore^−0.2 × p^0.8 × T^−0.55 × w^0.8, in m, kPa, K and m/s. `c1` and `c2` are his constants for the gas speed w. |
| `knock.delay` | τ = `scale_ms` × (`octane` / 100)^`octane_exponent` × (p / `reference_kpa`)^−`pressure_exponent` × exp(`activation_k` / T), where T is that of the unburned gas. The example has Douaud and Eyzat's constants. |
| `knock` | ∫ dt / τ runs until the fraction `watch_until_burned` has burned, when the unburned gas counts as gone. Knock is predicted at 1, and the integral may be at most 1 − `margin`. |
| `controller` | Its angle step and range. Every multiple of the step in that range is tried. A negative advance is after top dead center. |
| `smoothing` | How far apart entries may be, at neighboring speeds and at neighboring loads. 360 turns it off. |
| `speeds_rpm`, `loads_kpa` | The table's axes, rising. Load is the absolute pressure in the cylinder as the intake closes. |

Torque is one cylinder's indicated work between the valve events, over a four-stroke cycle. It leaves
out pumping and friction. On four cores, a 16 × 16 table with 65 angles takes about 2 seconds, and a
32 × 32 table with 481 angles about 50.

## What's proved, and what's tested
These are proved of every table that's built, taking the simulation's numbers as given:
- Every entry is a whole multiple of the step, inside the controller's range.
- Every entry is simulated again at its final angle, where it keeps the knock margin and its burn
  ends in time. Each run also checks that result.
- No entry fires earlier than a knocking candidate that has as much torque or more.
- Every entry has more torque than each later candidate whose burn ends in time.
- A cell's best choice has the most torque of its acceptable angles, and its entry is never earlier.
- A cell is marked exactly when it has no acceptable angle.
- A cell is flagged as rough exactly when it's ahead of a neighbor by more than the allowed jump, and
  then it has no later acceptable angle.
- Any acceptable angle with more torque than a cell's entry would be too far ahead of a neighbor.
- Smoothing delays no more than it must. Of all the tables that are smooth in the same way, and whose
  entries are acceptable and have more torque than each later acceptable angle, none has an earlier
  spark in any cell.
- A cell's letter is true, as is its `limit` in `--format cells`. It's `S` exactly when an acceptable
  angle has more torque than the entry. Otherwise it describes the candidate with the most torque,
  or the latest of them in a tie. That one knocks (`K`), or burns late (`B`), or is the entry, at an
  end of the range (`R`) or inside it (`T`).
- A cell's `status` is true, a rough cell has its `!`, and there's a warning exactly when some cell is
  marked or rough.

It's also proved that a valid setup is refused a table exactly when one of its simulations reports an
overflow, and that a command's exit code is 2 if it fails, 3 if its results are lost, and otherwise 1
with a warning or 0 without. The proofs cover runs that finish. They don't rule out a crash.

Of what's printed, the proofs cover only each cell's letter, `limit` and `status`, and a rough cell's
`!`. That a cell is printed with its own angle, or with `none` if it's marked, is only tested. So are
the other numbers, that no other cell has a `!`, the layout and the legend, reading the command line
and the setup, and what counts as an overflow.

The physics is only tested: against the Otto cycle, worked examples, and a separate Runge-Kutta
solution of the same equations. That agrees to 0.1% over a wide range of engines, with Wiebe burns
(`a` from 1 to 100, `m` from 1 to 4) and with measured curves of up to 400 points, smooth or jagged.
Nothing has been compared with a real engine.

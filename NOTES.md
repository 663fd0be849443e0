# Notes
README.md defines the words that are used here.

## Rules that must always hold
1. Every entry, even a rough one, is simulated again at its final angle. There it keeps my knock
   margin and each limit that I gave, and the unburned gas is gone when the exhaust valve opens.
2. No entry gets clear of knock, or inside a limit, by firing earlier than a candidate that has as
   much torque or more and the verdict `knock`, `pressure` or `exhaust`.
3. My controller can use every entry as it is: a whole multiple of its angle step, inside its range.
4. A cell is marked exactly when it has no acceptable angle, and it never gets a number from its
   neighbors.
5. I give up no torque without a reason: a cell's best choice has the most torque of its acceptable
   angles, and smoothing delays it no more than it must. My asking for `--retard` is reason enough.
6. Smoothing and `--retard` only delay. Smoothing never fires a spark earlier than its cell's best
   choice. `--retard` never makes a spark earlier or changes a best choice, and at 0 it does nothing.
7. Neighboring entries differ by no more than I allowed, or else I'm told.
8. A cell's letter names what stops it from gaining torque. What its letter and `held_by` tell me is
   true, and `held_by` leaves nothing out.
9. Standard error names exactly the entries that didn't get my retard, and those with too little
   torque.

## Other rules
- Nothing but rule 2 rules out an angle for being early, and it goes by the verdict alone. So a spark
  may pass the torque peak to end its burn in time, even if the sparks that burn late are also too hot.
- Torques, peak pressures and exhaust temperatures are compared unrounded. One that's exactly at its
  limit keeps it, but with a margin of 0, a knock integral of exactly 1 still counts as knock.
- Of two acceptable angles with the same torque, the later spark is the best choice.
- If smoothing needs an angle that isn't acceptable, the cell is delayed further, to one that is.
- `--retard` takes the angle asked for if it's acceptable, even if a later one has more torque. An
  entry that has to go further takes the later acceptable angle with the most torque.
- Standard error has the retard's lines, then the entries with too little torque, and last the counts
  of marked and rough cells. An entry can be named for both its delay and its torque.
- The unburned gas exchanges heat with the wall until some of the charge has burned, and not after.
  So extra zeros at the start of a measured curve act just like a longer delay.
- A field that's `null` is refused, even if it's a limit.
- The angle step is at least 0.01 degrees, which bounds a sweep's size.
- The controller's angles and the jumps may have 8 decimal places. There and in `--retard`, more are
  refused unless they're zeros, and are never rounded.
- The controller's whole range has to lie where both valves are closed.

# Notes

## Open questions about the spec
- **Should a cell say so when two things hold it at once?** An angle has one verdict, and knock comes
  first. So a cell reads `K` if its next angle knocks and is also over the pressure limit, and **better
  fuel alone gains nothing there.** With examples/boosted.json at only 3500 rpm and 140 kPa, the cell is
  `24.0 K`, and 25.5 has a knock integral of 0.93 and a peak of 7,625 kPa. The alternative is to list
  every fault of that angle in `held_by`.

## Rules that must always hold
1. No entry in my table is predicted to knock: each is simulated again at its final angle, and keeps
   my knock margin.
2. My controller can use every entry as it is: a whole multiple of its angle step, inside its range.
3. Smoothing never fires a spark earlier than that cell's own best choice.
4. A cell is marked exactly when it has no acceptable angle, and it never gets a number from its
   neighbors.
5. I give up no torque without a reason: a cell's best choice has the most torque of its acceptable
   angles, and smoothing delays it no more than it must. My asking for `--retard` is reason enough.
6. Neighboring entries differ by no more than I allowed, or else I'm told.
7. A cell's letter names what stops it from gaining torque. What its letter and `held_by` tell me is
   true, and `held_by` leaves nothing out.
8. No entry gets clear of knock by firing earlier than a knocking candidate that has as much torque
   or more.
9. At every entry, the unburned gas is gone when the exhaust valve opens.
10. No entry breaks a limit that I gave: each is simulated again at its final angle against both the
    pressure limit and the exhaust limit, rough cells too.
11. No entry gets inside a limit by firing earlier than a candidate with the verdict `pressure` or
    `exhaust` and as much torque or more.
12. `--retard` never makes a spark earlier, and never changes a cell's best choice.
13. `--retard 0` gives the same answers as leaving the option out.
14. Standard error names exactly the entries that didn't get my retard, and those with too little
    torque.

## Other rules
- Only the controller's own angles are judged, for knock and for the limits alike. No angle outside
  its range, or between its steps, makes a spark too early.
- Nothing but rules 8 and 11 rules out an angle for being early. One that's past the torque peak only
  so that the burn ends in time is acceptable. Low torque is warned of, and rules nothing out.
- Peak pressure and exhaust temperature are compared unrounded, and one exactly at its limit keeps it.
- The exhaust temperature is the gas's own, with nothing added for fuel that has yet to burn.
- A limit that's left out rules nothing out. One that's `null` is refused, like any other field.
- If smoothing asks for an angle that isn't acceptable, the cell is delayed further, to one that is.
  If there is none, it keeps its latest acceptable angle, and is rough and not marked.
- `--retard` asks for each entry of the smoothed table, later by DEG rounded up to whole steps. If
  that angle is acceptable it's taken, even if a later one has more torque. If not, the entry takes
  the later acceptable angle with the most torque, or if there is none, its latest acceptable angle.
- The jumps apply to the table that's printed. An entry that `--retard` can't delay in full is rough
  if that leaves it too far ahead of a neighbor. One that has to go further than was asked takes its
  neighbors with it, as far as the jumps need.
- An entry is `D` if `--retard` moved it at all. One that it couldn't move keeps its letter.
- Standard error has the count of short entries, then the delays, then the entries with too little
  torque, and last the counts of marked and rough cells. Short and long delays share one list, and an
  entry can be named for both its delay and its torque.
- Load is the absolute pressure in the cylinder as the intake valve closes.
- The knock delay has one Arrhenius formula. The user gives its constants, and not an expression.
- The unburned gas exchanges heat with the wall until some of the charge has burned, and not after.
  So extra zeros at the start of a measured curve act just like a longer delay.
- Torques are compared unrounded.
- If two angles have the same torque, the later spark is chosen.
- Smoothing never picks an angle if a later acceptable one has at least as much torque.
- A marked cell puts no limit on its neighbors, so the entries on its two sides may be far apart.
- The limit given for a marked cell is whatever rules out its angle with the most torque.
- An angle has one verdict, the first that applies of `knock`, `late_burn`, `pressure`, `exhaust` and
  `too_early`. Letters, `held_by` and rule 11 go by that verdict alone. So an angle that burns late
  makes no spark too early, even if it's also too hot.
- `held_by` lists the verdicts of all of a marked cell's candidates, or of those later than a rough
  cell's entry, but never `too_early`.
- With a margin of 0, an integral of exactly 1 still counts as knock.
- The angle step is at least 0.01 degrees, which bounds a sweep's size. The controller's angles, the
  jumps and `--retard` may have 8 decimal places. More are refused unless they're zeros, and never
  rounded.
- The controller's whole range has to lie where both valves are closed.
- If any simulation overflows, no table is printed. That's reported as bad input, and not as a marked
  cell.

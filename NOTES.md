# Notes

## Open questions about the spec
- **What makes an angle acceptable?** The spec names only the knock margin. But a spark so late that
  the fuel hardly burns would pass that, so the end gas also has to burn before the exhaust valve
  opens. Peak pressure, exhaust temperature and low torque rule nothing out.
- **What if smoothing asks for an angle that knocks?** A later spark isn't always safer, since the
  end gas waits longer. The cell is then delayed further, to an acceptable angle. If there is none,
  it keeps its latest acceptable angle and is flagged as rough. It isn't marked, since it has an
  acceptable angle.
- **What is load?** It's taken to be the absolute pressure in the cylinder as the intake valve
  closes, which is close to manifold pressure.
- **How free is the delay formula?** The user gives the constants of one Arrhenius formula, and not
  an expression. So it can't describe a fuel whose delay grows with temperature over some range.

## Rules that must always hold
1. No entry in my table is predicted to knock: each is simulated again at its final angle, and keeps
   my knock margin.
2. My controller can use every entry as it is: a whole multiple of its angle step, inside its range.
3. Smoothing never fires a spark earlier than that cell's own best choice.
4. A cell is marked exactly when it has no acceptable angle, and it never gets a number from its
   neighbors.
5. I give up no torque without a reason: a cell's best choice has the most torque of its acceptable
   angles, and smoothing delays it no more than it must.
6. Neighboring entries differ by no more than I allowed, or else I'm told.
7. The reason given for a cell is the one that limited it.

## Other rules
- If two angles have the same torque, the later spark is chosen.
- Smoothing never picks an angle if a later acceptable one has at least as much torque.
- A marked cell puts no limit on its neighbors, so the entries on its two sides may be far apart.
- The limit given for a marked cell is whatever rules out its angle with the most torque.
- An angle that both knocks and burns late counts as knock.
- With a margin of 0, an integral of exactly 1 still counts as knock.
- The angle step is at least 0.01 degrees, which bounds a sweep's size. The controller's angles and
  the jumps may have 8 decimal places. More are refused, and never rounded.
- The controller's whole range has to lie where both valves are closed.
- If any simulation overflows, no table is printed. That's reported as bad input, and not as a marked
  cell.

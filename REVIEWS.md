# Reviews

## 2027-01-08, after ranges (cd51099)

Tried from a separate program that imports the package. Masses are 1, and a state is (position,
momentum). Nothing was wrong in these:
- 6,000 random watched pendulums with ranges, against the same without: six schemes, split or not, both
  forms and directions. The crossings were the same, and their times and the readings within 2e-10.
- 80 integer searches, spinning, swinging and at rest on a range's end. A range changed no answer.
- A million ranges, times, tied times and tied events. Time grows in proportion. Without ranges, bench/
  is as fast as before the ticket, within noise.

Then I tried repeating boxes of size 2 to 100 on four grids, with a force that insists on a position in
its box. That found two bugs. In both, "the cell force" looks up item `floor(x - low)` in a table that
has one 0 for each unit of the box, so the body is free. The scheme is leapfrog, the step is 1, and the
grid is README.md's `Grid(1e-15, 1e-15)`, on which 12 snaps to exactly 12,000,000,000,000,000 units.

### Bugs

1. **Watching an integer run gives the force the range's high end, and so crashes a sound run.**
   - Input: the range 0 to 12 and the cell force, from the snapped (11, 2).
     `Watch { times: [0.5] }.run_int(integrator, start, 4, 1)`.
   - Right: a reading at position 0, or just under 12. The ticket and README.md say that landing on the
     high end gives the low end, and that the forces see positions in range, in watched runs too. Only
     findings are allowed rounding. `watch.run` reads 0, an integer step of 0.5 gives 0, and the
     unwatched `run_int` succeeds.
   - Did: the force was given 12, and the program stopped with "The index is out of range". With no
     force, the reading is 12.
   - It needs no round start. I watched the event `x - 4` for 10,000 steps of 0.01, from 100 random
     starts with momenta of 0.5 to 1.5. The force got a position out of range in 88 runs, and in none
     unwatched. The high ends 3, 6, 23, 46 and 92 fail too, as do 15, 29 and 58 with units of 1e-9.
2. **An integer run gives the force a position under the range's low end.**
   - Input: the range -12 to 12 and the cell force, from the snapped (11, 1). `advance_int(start, 1)`.
   - Right: the body lands on the high end, so the force sees -12, as it does in `advance`. The forces
     are promised positions in range.
   - Did: the integer position is right, but the force was given -12.000000000000002, looked up cell -1,
     and the program stopped. A start on the low end does the same. Of the ranges -n to n, for n from
     2 to 100, 21 fail on this grid, such as 3, 25, 50 and 100, and 10 fail with units of 1e-9.

### Known gaps that could hurt, for the owner to decide

README.md or NOTES.md names each of these. Worst first:
- **A search can step over a wall, with a clean report.** Take the potential
  `exp(-((x - 5.3) / 0.01)^2)`, leapfrog from (0, 1), a relative tolerance of 1e-6 and a trial span of
  12. The body has half the energy that it needs to pass. `integrate` over 10 chooses 0.75 and ends at
  10.5, where it should have bounced back to 0.1. `largest_error`, which README.md says to check, is
  1e-8.
- **Rounded ends can lie outside the box that the user gave.** With -pi to pi on units of 1e-9, a force
  that looks up one of 64 cells runs a million steps of 0.1 from (0, 3). Watching the sine of the angle,
  as README.md advises, crashes it on the first lap. The ticket allows this, but no call tells the user
  the rounded ends as such.
- **A jump can hide every crossing.** A free body in the range 0 to 10, from (5.05, 1) with steps of
  0.1, rises through 0.02 a hundred times in 10,000 steps. None is reported, and `stop_at: 1` never
  stops it. Two true crossings in a step hide each other too: a unit spring from (0, 1) passes 0.9999
  200 times in 100 swings, and `suzuki4()` with steps of 0.1 reports 52.
- **`to_floats` can put a sample outside its range.** In 0 to 12 on units of 1e-15, the last integer in
  range gives 12.000000000000002, which is past the high end, and not just on it as README.md says.
- **A pendulum can't start at the top as `pi` in integer form.** In -pi to pi, the snapped (pi, 1) is
  refused with `:outside_range`, though floats accept it. This is NOTES.md's open question.
- **A step of your own can freeze a body without warning.** On units of 1e-6, a free body from
  (1, 4e-6) is still at 1 after a million steps of 0.1. In floats it's at 1.4.
- **Energies that cancel can pass a tolerance that wasn't met.** Take a unit spring from (0.5, 0), a free
  body with momentum 1e8, and -5e15 added to the potential. A leapfrog search over 16, for an absolute
  1e-9, chooses the step 1, whose true energy error is 0.023.
- **A rounded length can add drift on a coarse grid.** README.md's spinning pendulum, on units of 1e-6
  for a million steps, drifts by -0.0097 in the range -pi/2 to 3pi/2, and by -0.0015 with no range.
  The report does call the first a drift.

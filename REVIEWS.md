# Reviews

## 2027-01-08, after ranges (cd51099)

Tried from a separate program that imports the package. Masses are 1, and a state is (position,
momentum). Nothing was wrong in these:
- 6,000 random watched pendulums with ranges, against the same without: six schemes, split or not, both
  forms and directions. The crossings were the same, and their times and the readings within 2e-10.
- 80 integer searches, spinning, swinging and at rest on a range's end. A range changed no answer.
- A million ranges, times, tied times and tied events. Time grows in proportion. Without ranges, bench/
  is as fast as before the ticket, within noise.

Then I tried repeating boxes of size 2 to 100 on four grids, with a force that insists on a position in
its box. That found two bugs. In both, "the cell force" looks up item `floor(x - low)` in a table that
has one 0 for each unit of the box, so the body is free. The scheme is leapfrog, the step is 1, and the
grid is README.md's `Grid(1e-15, 1e-15)`, on which 12 snaps to exactly 12,000,000,000,000,000 units.

### Bugs

1. **Watching an integer run gives the force the range's high end, and so crashes a sound run.**
   - Input: the range 0 to 12 and the cell force, from the snapped (11, 2).
     `Watch { times: [0.5] }.run_int(integrator, start, 4, 1)`.
   - Right: a reading at position 0, or just under 12. The ticket and README.md say that landing on the
     high end gives the low end, and that the forces see positions in range, in watched runs too. Only
     findings are allowed rounding. `watch.run` reads 0, an integer step of 0.5 gives 0, and the
     unwatched `run_int` succeeds.
   - Did: the force was given 12, and the program stopped with "The index is out of range". With no
     force, the reading is 12.
   - It needs no round start. I watched the event `x - 4` for 10,000 steps of 0.01, from 100 random
     starts with momenta of 0.5 to 1.5. The force got a position out of range in 88 runs, and in none
     unwatched. The high ends 3, 6, 23, 46 and 92 fail too, as do 15, 29 and 58 with units of 1e-9.
2. **An integer run gives the force a position under the range's low end.**
   - Input: the range -12 to 12 and the cell force, from the snapped (11, 1). `advance_int(start, 1)`.
   - Right: the body lands on the high end, so the force sees -12, as it does in `advance`. The forces
     are promised positions in range.
   - Did: the integer position is right, but the force was given -12.000000000000002, looked up cell -1,
     and the program stopped. A start on the low end does the same. Of the ranges -n to n, for n from
     2 to 100, 21 fail on this grid, such as 3, 25, 50 and 100, and 10 fail with units of 1e-9.

### Known gaps that could hurt, for the owner to decide

README.md or NOTES.md names each of these. Worst first:
- **A search can step over a wall, with a clean report.** Take the potential
  `exp(-((x - 5.3) / 0.01)^2)`, leapfrog from (0, 1), a relative tolerance of 1e-6 and a trial span of
  12. The body has half the energy that it needs to pass. `integrate` over 10 chooses 0.75 and ends at
  10.5, where it should have bounced back to 0.1. `largest_error`, which README.md says to check, is
  1e-8.
- **Rounded ends can lie outside the box that the user gave.** With -pi to pi on units of 1e-9, a force
  that looks up one of 64 cells runs a million steps of 0.1 from (0, 3). Watching the sine of the angle,
  as README.md advises, crashes it on the first lap. The ticket allows this, but no call tells the user
  the rounded ends as such.
- **A jump can hide every crossing.** A free body in the range 0 to 10, from (5.05, 1) with steps of
  0.1, rises through 0.02 a hundred times in 10,000 steps. None is reported, and `stop_at: 1` never
  stops it. Two true crossings in a step hide each other too: a unit spring from (0, 1) passes 0.9999
  200 times in 100 swings, and `suzuki4()` with steps of 0.1 reports 52.
- **`to_floats` can put a sample outside its range.** In 0 to 12 on units of 1e-15, the last integer in
  range gives 12.000000000000002, which is past the high end, and not just on it as README.md says.
- **A pendulum can't start at the top as `pi` in integer form.** In -pi to pi, the snapped (pi, 1) is
  refused with `:outside_range`, though floats accept it. This is NOTES.md's open question.
- **A step of your own can freeze a body without warning.** On units of 1e-6, a free body from
  (1, 4e-6) is still at 1 after a million steps of 0.1. In floats it's at 1.4.
- **Energies that cancel can pass a tolerance that wasn't met.** Take a unit spring from (0.5, 0), a free
  body with momentum 1e8, and -5e15 added to the potential. A leapfrog search over 16, for an absolute
  1e-9, chooses the step 1, whose true energy error is 0.023.
- **A rounded length can add drift on a coarse grid.** README.md's spinning pendulum, on units of 1e-6
  for a million steps, drifts by -0.0097 in the range -pi/2 to 3pi/2, and by -0.0015 with no range.
  The report does call the first a drift.

## 2027-01-08, a second look at the same code (93b6779)

The bugs above are still open, so I looked away from them, again from a separate program. Nothing was
wrong in these:
- 3,000 random integer runs against a model in Python: coupled, split, with uneven masses and units,
  a range, schemes made from stages, and both directions. Every last state was the same, and every
  report was within 1e-15 of its largest error from an exact line fit.
- 200,000 float starts, brought into ranges with ends up to 1e307, against exact fractions. All were in
  range, and within two floats' spacing of a whole number of lengths.
- A watched integer run of 100 million steps, which took 14 MB and went back to its start.
- Forces, potentials and events that carry a table of a million numbers, which doesn't slow the steps.
- README.md's three programs, and schemes that are empty, lopsided or have the largest weights.

Then I gave the integer search systems at rest, and bodies too slow or too light for their grid. That
found two bugs, both with one body balanced on a hilltop beside another that isn't. Masses are 1, the
scheme is leapfrog, the trial span is 20, and every momentum starts at 0.

### Bugs

1. **A body on a hilltop makes the integer search accept a step that freezes another body.**
   - Input: a pendulum and a falling body, with the potential `1 - cos(x0) - 1e-4 * x1`, from the
     positions (pi, 0) on `Grid(1e-3, 1e-3)`. `choose_step_int` with `:absolute(1e-7)`.
   - Right: `:grid_too_coarse`. The second body should fall 0.02, which is 20 units, and gain a kinetic
     energy of 20 times the tolerance. NOTES.md lets off only coordinates that start at rest on a
     hilltop, and this one is on a slope. The search does refuse that body alone, or with the pendulum
     hanging at 0.
   - Did: it chose the step 1.25. After 16 steps the body is still at 0, and `largest_error` is 0.
2. **The integer search refuses a system at rest, if one body is on a hilltop and one in a valley.**
   - Input: two separate pendulums whose angles are measured from the level, so that the potential is
     `sin(x0) + sin(x1)`. One is up and one is down, at (pi/2, -pi/2), on README.md's
     `Grid(1e-15, 1e-15)`. `choose_step_int` with `:absolute(1e-6)`.
   - Right: the step 1.25. NOTES.md says that a system at rest is let off, and README.md that the search
     accepts one. That's the step for either pendulum alone, for both up, for both down, and for this
     start in floats. An integer run of it from this start has no energy error.
   - Did: it failed with `:grid_too_coarse`, "the step that met the tolerance freezes a body, so use
     smaller units". So did units of 1e-3, 1e-6, 1e-9 and 1e-12.
   - It needs no symmetry. README.md's pendulum at pi, beside a spring of stiffness 2 at its rest
     length of 1/3, is refused on units of 1e-3, 1e-6 and 1e-9, and with a trial span of 100 on 1e-12
     and 1e-15 too.

### More gaps that could hurt, for the owner to decide

In each, `choose_step_int` keeps its written rules, and chooses a step whose motion is wrong. Worst first:
- **A light body can ignore gravity, on README.md's grid.** All bodies share one unit of momentum, and
  a light one's kicks round to 0. With G = 1, take a sun of mass 1 at (0, 0) with velocity (0, -0.001),
  a planet of 1e-3 at (1, 0) with (0, 1), and an asteroid of 1e-13 at (-4, 0) with (0, -0.5). Search
  with `suzuki4()` over 25, for an absolute 1e-12. The asteroid flies straight to (-4, -12.5), within
  the tolerance. In floats, the same steps take it half round the sun, to (3.995, -0.05).
- **A slow body can move backward.** A scheme's drifts are rounded one by one, so the negative one can
  be all that's left. On units of 1e-6, a free body from (0, 1.3e-5) gets the step 0.0625 from a search
  over 1 with `suzuki4()`. It ends at -1.6e-5, and in floats at 1.3e-5. The check for a coarse grid
  asks only whether it moved.
- **A stiff spring at rest can hide a frozen body.** In bug 1, replace the pendulum with a mass of 1e-3
  on a spring of stiffness 0.01, at its rest length of 1/3, and add a free body with momentum 1. The
  search chooses 1.25, and the falling body never moves. With a stiffness of 1e-6 it's refused. NOTES.md
  allows for the float run's own energy error, which the stiff spring makes huge.

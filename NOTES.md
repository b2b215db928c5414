# Notes

## Rules that must always hold
1. In integer form, if I go any number of steps forward and as many backward, I get my starting
   state, bit for bit.
2. In integer form, a number that doesn't fit is an error. It's never wrapped or clamped. Only
   a range that I gave brings a position round.
3. A scheme that isn't symmetric is refused, so I can never run one.
4. My chosen step kept my tolerance in both runs of its trial, and no larger step that was tried
   did. If none did, I get an error and no step.
5. If my run covers two periods of the slowest wobble, energy that only wobbles isn't reported as
   drift. Steady drift isn't hidden as wobble: it shows in `drift`, and `is_drifting()` is true just
   when that's over three times the `wobble`, as a gain or a loss. Rounding that adds up counts as drift.
6. A run that blows up is an error. I'm never handed a state, a report or a finding with a NaN or an
   infinity.
7. I'm never told that a step met a tolerance finer than a float can resolve in my starting energy.
8. Watching never changes the motion. My samples, last state and energy report are bit for bit those
   of an unwatched run of as many steps, so an integer run that stopped still goes back to its start.
9. Every crossing that my events count is reported exactly once.
10. In either form, every position that my forces, potential or events are given by a run or a search,
    and every position in a finding, is in the range that I gave. Those of samples and last states are
    in their ranges too, which in integer form lie between the rounded ends.
11. Coming round changes a position only by whole lengths of its range, exactly so in integer form.
12. For the same allowed error in energy, adding a separate body at rest on a hilltop never hides a
    frozen body, and never gets a system at rest refused as too coarse for its grid.

## Other rules
Neither SPEC.md nor README.md gives these.

### Systems and schemes
- A system checks its masses, and then its ranges in the order given.
- `System.energy` takes positions as they're given, and brings none into range. It panics on a state of
  the wrong size, where a run or a search fails with `:wrong_size`.
- Symmetric means that the stages, as written, are exactly the same from both ends. A table that's
  padded with a zero weight at one end has to have that stage left out.
- A split system keeps the order of a composed scheme. With a scheme that's made from stages, it may
  fall to order 2, unless its `fast_scheme` has the higher order too.

### Runs
- `integrate` never shortens its step, so its run can end up to one step after the span.
- `run` and `run_int` break down at the first step whose time is too large for a float, whether or
  not it's sampled. `advance` and `advance_int` give no times, so they go on.
- A run that fails returns no samples, and leaves the caller's state as it was.

### Searches
- A relative tolerance goes by the starting energy's size, and is refused if that energy is 0.
- A search divides its trial span into `fewest_steps`, doubles that until a trial passes or
  `most_steps` (2^20) fails, and then bisects up to four times.
- A trial is listed once, with its first run's steps and step. Its second run is never listed or chosen,
  and may go one step past `most_steps`. `met` holds the largest error of both runs, which may equal the
  tolerance. `exceeded` and `broke_down` hold the first failure, with a breakdown's step counted within
  its own run. An error that's too large for a float is a breakdown.

### The integer form
- A grid is refused with `:bad_unit` if a float can't hold its units' ratio, at about 1e308 either way.
- Halves round away from 0, so negating the momenta also retraces a run.
- A change that doesn't fit in 64 bits is an overflow, even if the sum would fit. In a range, neither
  the sum before it comes round nor the range's length has to fit.
- A run or a search checks its start's size, then every range's rounded ends, and then that the start is
  in range.
- A grid is judged too coarse from the chosen step's run over the whole trial span, and never from the
  trial's second run. A coordinate that comes round to just where it was has moved. Coordinates that start
  with no momentum are one body if nudging one changes the force on another. A body is at rest if its
  force is 0, or turns round within the distance that snapping can have moved it.
  - In judging a frozen system, bodies at rest on hilltops are left out. The others are let off if, taken
    as one, they rest in a valley, and the whole system, taken as one, is at rest.
  - A frozen part's kinetic energy has to exceed, at some step in floats, the tolerance plus that run's
    own energy error. A body at rest on a hilltop is held still in floats, unless it's so exactly on top
    that only a knock would move it. If it topples on the grid, neither its motion nor its energy error
    excuses another. In a system at rest, each body is judged by itself, and only if it has several
    coordinates. So one that snapping lifted in its valley is let off only if the whole system is at rest.

### Watching
- A watched run checks its start, then its times, then its energy limit. With a limit, a starting
  energy that isn't finite is `:energy_not_finite`, as in a search, and not a breakdown at 0.
  `integrate_watched` makes those checks after its search, whose trials aren't watched.
- A watched time belongs to the step that covers it, as `steps_to_cover` counts. So one that's a
  rounding error past a step's time is kept if the run ends there, and a breakdown on the way to it
  names that step. The times 0 and -0 take no steps, and suit a run in either direction.
- A crossing's time is never past its step's own. Crossings in one step are ordered by where they were
  located, even if their times round to the same float.
- If an event's number crosses zero three or more times in one step, at most one crossing is reported,
  which has the step's overall direction but needn't be the first. On a grid, locating it can miss
  shorter steps that cross zero and come back, and it's then put at the step's end.
- A breakdown in a watched step wins over a stop in that step.

### Ranges
- A position comes round after every drift, and not just at the end of a step. In floats, one that
  would round to the high end gives the low end, and one that isn't finite is a breakdown.
- An integer run's shorter steps, and the floats that its search compares it with, come round at the
  rounded ends. They go on from where a position really is, and not from where it's shown.
- On a grid that's finer than floats, a position just under the high end can round up to it as a float.
  The forces, the potential, events and findings then get the float just under that end.

# leapfrog

Orbits, molecules and pendulums slowly gain or lose energy under ordinary solvers. This Stet package
integrates such frictionless motion over long spans without that steady drift. You give it masses,
forces and a starting state. It picks a fixed step from short trial runs, and returns sampled states and
a report that tells energy wobble from drift.

It can also [run in integers](#running-backward-in-integer-form), and then go back to precisely its
start. You can [watch a run](#watching-a-run) for chosen times and events, and
[keep an angle within its range](#keeping-an-angle-within-its-range). The last sections give the
[rare limits](#rare-limits), [what's proved](#whats-proved) and [what's only tested](#whats-only-tested).

## A first run

Make a program, and add the package to it:

    stet new swing tool empty
    cd swing
    stet add PATH_TO_THIS_FOLDER physics/leapfrog

Put this pendulum in src/main.stet, and run it with `stet run src/main.stet`.

```stet
import physics/leapfrog { Scheme, Search, State, System }

fn potential(angles: [F64]) -> F64 { 1.0 - angles[0].cos() }
fn force(angles: [F64], edit forces: [F64]) { forces[0] = -angles[0].sin() }

fn main() {
  pendulum = System([1.0], potential, force)
  start = State { positions: [2.0], momenta: [0.0] }

  // Pick a step from trials of 20 units of time, and then run for 10,000.
  search = Search { tolerance: :relative(1e-6), trial_span: 20.0 }
  run = leapfrog.integrate(pendulum, Scheme.suzuki4(), start, 10_000.0, search, intervals: 2).run
  for sample in run.samples {
    Console.print("time {sample.time.to_fixed(1)}, angle {sample.state.positions[0].to_fixed(3)}")
  }

  Console.print("wobble {run.energy.wobble.to_fixed(9)}, drifting: {run.energy.is_drifting()}")
}
```

It prints:

    time 0.0, angle 2.000
    time 5000.0, angle 0.932
    time 10000.0, angle -1.355
    wobble 0.000000507, drifting: false

Positions, momenta and masses are flat lists with one item for each coordinate. A force or a
potential is a named function, and can carry parameters, as in `spring(_, _, stiffness)`. The scheme is
the pattern of position updates (drifts) and momentum updates (kicks) that makes one step. The samples
divide the run into at most `intervals` parts, which is 100 unless you give it.

## Choosing a step

A `Search` says how far the energy may stray, as a `:relative` share of the starting energy or as an
`:absolute` amount. It tries smaller and smaller steps, and chooses the largest whose trial passed.

A trial of n steps is two runs over the whole `trial_span`, from the same start: one of n steps and,
if that keeps the tolerance, one of n + 1. It passes just if both do, since one step that's in time
with the motion can keep the energy by luck.

No rule catches all luck, and **both runs can still step over a brief encounter.** So set the search's
`fewest_steps` (16) to put several steps in the briefest one. The tolerance is only enforced in the
trials, so make them long enough to include the hardest part of the motion, and check the full run's
`largest_error`.

## Reading the energy report

The energy report fits a straight line to the energy after every step. `drift` is that line's rise
over the run, `wobble` is the root mean square of what's left, and `is_drifting()` says whether the
drift, up or down, is over three times the wobble. A smaller drift shows only in `drift`.

**Run for at least two periods of the slowest wobble before you trust `drift` or `is_drifting()`,**
since part of one wobble looks just like a drift. A unit spring from position 1 at rest only wobbles,
yet after 200 leapfrog steps of 0.01, which is a third of a swing, `is_drifting()` is true.

The slowest wobble can last far longer than an orbit or a swing, since the step beats against the
motion. With `kahan_li8()` and a relative tolerance of 1e-6, an orbit of eccentricity 0.9 counts as
drifting after 100 orbits, and not after 1,000. A very accurate run can count as drifting too, where
all that's left is rounding that adds up. So look at the size of `drift`, and at whether it grows
in a longer run.

## Running backward in integer form

Floats round at every step, so a run in floats can't be undone exactly, and in chaotic motion it can
miss its start by far. The integer form holds each position and momentum as a 64-bit count of a small
unit. A `Grid` gives the two units, and its `snap` rounds a state to whole units. Your forces are still
the same functions of floats, but each update is rounded to whole units before it's added, so going
backward can subtract just the same amount. A number that doesn't fit in 64 bits is an error.

```stet
import physics/leapfrog { Grid, Scheme, Search, State, System }

fn potential(angles: [F64]) -> F64 { 1.0 - angles[0].cos() }
fn force(angles: [F64], edit forces: [F64]) { forces[0] = -angles[0].sin() }

fn main() {
  pendulum = System([1.0], potential, force)
  first = Grid(1e-15, 1e-15).snap(State { positions: [2.0], momenta: [0.0] })
  search = Search { tolerance: :relative(1e-6), trial_span: 20.0 }
  integrator = search.choose_step_int(pendulum, Scheme.suzuki4(), first).integrator

  // Take a million steps, and then undo them.
  last = integrator.advance_int(first, 1_000_000)
  Console.print("the angle is {last.to_floats().positions[0]}")
  Console.print("{integrator.advance_int(last, 1_000_000, :backward) == first}")  // true
}
```

### Choosing a grid's units

On a grid, an update that's under half a unit rounds to 0. **All bodies share one unit of momentum, so
a light or slow one can go badly wrong within the tolerance, or even move backward.** On units of
1e-15, an asteroid of 1e-13 suns feels no gravity, and on 1e-18 it follows its orbit.

So make each unit as small as overflow allows. The integers reach about 9e18, so divide the largest
position that you expect by 1e18, and do the same for the largest momentum. Then check that the
weakest force times the step is many units of momentum, and that the slowest speed times the step is
many units of position. If they aren't, use floats. **Compare with floats** in any case: take the same
steps with `advance` and `advance_int`, for less time than chaos needs, and look at each body's position.

`choose_step_int` catches the plainest cases. It fails with `:grid_too_coarse` if the chosen step would
freeze a body or round away its force, though [it can misjudge](#the-checks-for-a-coarse-grid). A step
of your own isn't checked against the grid.

## Watching a run

A `Watch` holds any times, any events and an optional energy limit. This one follows the pendulum
above until its third swing to the right through the bottom.

```stet
import physics/leapfrog { Event, Integrator, Scheme, State, System, Watch }

fn potential(angles: [F64]) -> F64 { 1.0 - angles[0].cos() }
fn force(angles: [F64], edit forces: [F64]) { forces[0] = -angles[0].sin() }
fn angle(state: State) -> F64 { state.positions[0] }

fn main() {
  integrator = Integrator(System([1.0], potential, force), Scheme.suzuki4(), 0.1)
  start = State { positions: [2.0], momenta: [0.0] }
  watch = Watch {
    times: [1.25, 12.34],
    events: [Event { number: angle, counts: :rising, stop_at: 3 }],
    energy_limit: :relative(1e-6),
  }

  watched = watch.run(integrator, start, 10_000, sample_every: 100)
  for reading in watched.readings { Console.print("{angle(reading.state)} at {reading.time}") }
  for crossing in watched.crossings { Console.print("at the bottom at {crossing.time}") }
  match watched.ending {
    :event(_) => Console.print("the third swing ended it, after {watched.steps} steps")
    :energy_limit => Console.print("the energy strayed, so take a smaller step")
    :took_all_steps => Console.print("it never swung three times")
  }
}
```

`watched.run` is what an unwatched run of `watched.steps` steps returns. The findings, `readings` and
`crossings`, are floats in both forms. Memory grows with them and the samples, and not with the steps.

**Times** are counted as samples' times are, so they're negative in a run into the past. Each gets a
reading, in the order given. Between steps, its state is one shorter step, of the same scheme and
splitting, from the last whole step before it. Before any step, `:bad_time(at)` gives the place, from
0, of the first time that isn't finite, has the wrong sign, or takes more steps to cover than the run
has.

**An event's** `number` is a named function of the state. It `counts` crossings that are `:rising`,
`:falling` or `:both`, which is the default. Rising means as time increases, also in a run into the
past. A step has a crossing when the number is nonzero at its start, and zero or of the other sign at
its end. So starting on zero isn't one, and landing on zero counts once. **Two crossings within one
step can both be missed,** so use a step that's shorter than the time between them.

A `Crossing` has its `event`'s place in your list, whether it `rose`, its `step`, its `time` and its
`state`. It's located along that step's shorter steps to within 1e-12 of a step, apart from the time's
own rounding, which costs 40 shorter steps. It's only as near the true moment as your step is accurate.
Its state is on the far side, where the number is zero or has the new sign. If no shorter step gets
there, as can happen on a grid, it's at the step's end. Crossings are listed in the order that the run
meets them, and ties in the events' order.

**Stopping.** `stop_at: n` stops the run at that event's nth counted crossing. `energy_limit` stops it
at the first step whose energy error is over the limit, and is refused as a search's tolerance is. A
stop isn't an error, so **look at `ending`.** It's the reason given even in the last step. The run
finishes that step, keeps all of its crossings, and leaves out the times that it no longer covers. If
one step has several reasons to stop, the energy limit wins, or else the first listed crossing that
stops it.

If an event's number or a shorter step's state isn't finite, the run fails with a `Breakdown` at that
step, or at 0 for the start.

## Keeping an angle within its range

A system, split or not, can give any of its coordinates a `Range`, from `low` up to but not including
`high`. A position that moves out is brought back in, by as many whole lengths of the range as it
takes, so landing on `high` gives `low`. Momenta are untouched. Without its range, this spinning
pendulum would overflow at step 35,421.

```stet
import math { pi }
import physics/leapfrog { Grid, Integrator, Range, Scheme, State, System }

fn potential(angles: [F64]) -> F64 { 1.0 - angles[0].cos() }
fn force(angles: [F64], edit forces: [F64]) { forces[0] = -angles[0].sin() }

fn main() {
  pendulum = System([1.0], potential, force, ranges: [Range { coordinate: 0, low: -pi, high: pi }])
  integrator = Integrator(pendulum, Scheme.suzuki4(), 0.1)
  first = Grid(1e-15, 1e-15).snap(State { positions: [0.0], momenta: [3.0] })

  run = integrator.run_int(first, 1_000_000, sample_every: 100_000)
  for sample in run.samples { Console.print("{sample.state.to_floats().positions[0]}") }
  Console.print("{integrator.advance_int(run.end, 1_000_000, :backward) == first}")  // true
}
```

Ranges hold in both forms and directions, and in trials and watched runs. The forces, the potential and
events all see positions in range. **It's your job to make the forces and the potential repeat.**

**An event's number can jump when a position does, and a change of sign there is a crossing like any
other.** As this pendulum spins, its angle rises through zero at the bottom, and also falls through it
at the top, from pi to -pi. A jump can hide a true crossing in the same step, too. To leave jumps out,
watch a number that repeats, such as the sine of the angle.

In integer form, each end is rounded to the grid as a position is, and positions come round at those
rounded ends. So the range's length can be up to a unit off the one that you gave.

In floats, a start that's outside its range is brought in. **An integer start has to be in range,** or
the call fails with `:outside_range(coordinate)`, since going back couldn't restore it.

`:bad_range(coordinate)` refuses a range whose coordinate doesn't exist or has another range, whose
ends or length aren't finite, or whose low end isn't below its high end. An integer run or search also
gives it, before any step, if the rounded ends are equal or either doesn't fit in 64 bits.

## Calls

| Call | What it does |
|-|-|
| `System(masses, potential, force)` | Describes what moves. |
| `System.split(masses, potential, slow, fast, substeps)` | Does the same, with a fast force that takes `substeps` small steps between kicks of the slow one. |
| `System(…, ranges)`, `System.split(…, ranges: ranges)` | Makes either of those, with coordinates that [come round](#keeping-an-angle-within-its-range). |
| `Scheme.leapfrog()`, `yoshida4()`, `suzuki4()`, `yoshida6()`, `kahan_li8()` | Give schemes of order 2 to 8. |
| `Scheme.composed(weights)`, `Scheme(stages)` | Make your own scheme, from leapfrog steps or from drifts and kicks. It's refused unless it's symmetric. |
| `integrate(system, scheme, start, span, search)` | Chooses a step, and runs in floating point. |
| `search.choose_step(system, scheme, start)` | Just chooses a step, and returns an integrator and every trial. |
| `Integrator(system, scheme, step)` | Uses a step of your own. |
| `integrator.steps_to_cover(span)` | Counts the steps in a span. |
| `integrator.run(start, steps, sample_every)` | Returns samples, the last state and an energy report. |
| `integrator.advance(start, steps)` | Returns just the last state, and never evaluates the potential. |
| `Grid(position_unit, momentum_unit).snap(state)`, `to_floats()` | Converts a state to 64-bit integers, and back. |
| `choose_step_int`, `run_int`, `advance_int` | Choose a step, run and advance in integer form. The last two also take `:backward`. |
| `watch.run(integrator, start, steps, sample_every)`, `watch.run_int(…)` | Do what `run` and `run_int` do, and [watch the run](#watching-a-run). |
| `integrate_watched(system, scheme, start, span, search, watch)` | Does what `integrate` does, and watches the run. It returns `choice` and `watched`. |

A call can fail with a `SchemeError`, an `InputError`, `NoStepFound`, or a `Breakdown`, which names
the step at which a number overflowed or stopped being finite.

## More examples, and speed

demo/main.stet has four more examples to start from. It prints:

    A comet, for 100 orbits
      step 0.0115, from 11 trials
      energy wobble 0.083 ppm, drift 0.000 ppm
    The same comet, watched for 1257 steps
      x = -1.8000 at time 3.1416
      perihelion at time 6.2832
      perihelion at time 12.5664
    A molecule, with 20 fast steps to each slow one
      energy wobble 98.824 ppm, drift 0.177 ppm
    Two chaotic pendulums, 20000 steps forward and back
      floats miss by 87.0 radians
      integers return bit for bit: true

bench/main.stet times the package. With 1,000 coordinates on springs, a leapfrog step of `advance`
took about 1 ns a coordinate, and one of `advance_int` about 4 ns.

## Rare limits

### At the edges of what a float can hold

A tolerance that comes to less than 2^-52 times the size of the starting energy is refused with
`:bad_tolerance`, since a float would round such an error away. So leave any large constant out of
the potential. Only the total is checked: if a large kinetic energy cancels a large potential, their
rounding can still hide an error.

`Integrator` fails with `:bad_step` if the step's size divided by any mass is infinite, or under the
smallest normal float, about 2e-308. So does a search that comes to such a step, in either run of a
trial. **A step's ratio to a grid's units isn't checked.** Beyond about 1e308 either way, an integer
run can break down or silently lose motion. Nor are a step's parts checked, so one that's at the very
edge of a float's range can still overflow or lose digits in a scheme's weights or in substeps.

### With very many substeps

An integrator's memory grows with `substeps`, to about 460 MB for a million under `kahan_li8()`.

### At the ends of a range on a grid

A position between the rounded ends can be just outside the range that you gave. Your functions and the
findings then get the nearest float inside.

`snap` and `to_floats` know nothing of ranges. So **a position from `to_floats` can land just outside
either end.** If `snap` rounds a position up to the high end, start from the low end instead.

Even in a range, a single move that doesn't fit in 64 bits is an overflow.

### The checks for a coarse grid

`choose_step_int` fails with `:grid_too_coarse` if the chosen step's own run does any of these:
- **It freezes the system.** A body should move, and nothing does.
- **It freezes part of the system.** The bodies that stand still would, in floats, together have more
  kinetic energy than the tolerance.
- **It loses kicks.** It moves a coordinate whose every kick rounds to 0, though at the end of some step
  those kicks, slow and fast together, come to more than one unit and more than a hundredth of its
  momentum.

Separate bodies that are each at rest aren't frozen, in any mix of hilltops, valleys and level ground.
Beside moving bodies, only one on a hilltop is let off, and it excuses no other. To tell which is which,
the search calls your forces at positions just beside the start.

**These checks can still misjudge:**
- Coordinates that act on each other are judged as one body. A strong force on a hilltop can then hide a
  weak one that's frozen. Such a body can also be refused though it's at rest, if it's on a saddle, or
  if snapping lifted it by more than the tolerance. Bodies that only meet later count as separate.
- A frozen body whose kinetic energy would be within the tolerance can pass, if another moves or rests in
  a valley. A relative tolerance grows with every body's energy, including one that's on a hilltop.
- A stiff spring at rest can be unstable in floats at the chosen step, and then hides any frozen body.
- A body that moves at all isn't frozen, however wrong its speed or direction.
- A single kick that's felt gets a coordinate past the check for lost kicks.

## What's proved

The proofs cover calls that return or fail. They don't rule out a panic, in your functions or in the
package. The rules that compare several calls are stated in proved.stet.

**The integer form**
- After any number of steps in either direction, as many steps of `advance_int` the other way don't
  fail, and restore the state bit for bit.
- Integer steps never wrap or clamp at 64 bits. `advance_int` gives what unlimited integers would, and
  breaks down only if a position, a momentum or a change to one isn't finite or doesn't fit in 64 bits.
  Each change is worked out in floats and rounded, and that it's the right amount is only tested.
- `snap` gives each number divided by its unit and rounded, and fails just if one of those isn't
  finite or doesn't fit in 64 bits.

**Ranges**
- In integer form, coming round changes a position by exactly a whole number of its range's lengths.
  Every sample and last state of `advance_int`, `run_int` and `watch.run_int` is between the rounded
  ends.
- Every position in a finding of `watch.run_int` is in the range that you gave. That one which would
  lie outside becomes the nearest float inside is only tested.
- In floats, every position that `advance`, `run` or `watch.run` gives, in a sample, a last state or a
  finding, is in the range that you gave. Each one that comes round is checked, and is put at the low
  end if it's still outside. That it moves by whole lengths is only tested.

**Schemes and steps**
- Every scheme that exists is symmetric. `Scheme(stages)` is accepted just if it's symmetric, its
  weights are finite, and its drifts and its kicks each come to within 1e-9 of 1. Adding them up, and
  turning a scheme into a step's updates, are only tested.
- In every integrator that exists, the step's size divided by each mass is finite, and at least the
  smallest normal float. That every such step is accepted is only tested.
- A count from `steps_to_cover` is never less than the span divided by the step's size, in floats, and
  rounded down. When it's one more than that, and which spans are refused, are only tested.

**Choosing a step**
- The chosen step is the largest that was tried and met your tolerance. Every trial is listed and
  covers the whole trial span. One passes just if no step of either of its runs breaks down or leaves
  the tolerance, and `NoStepFound` means that none passed. Which steps are tried, the exact error
  that's listed for each, and that a sensible search isn't refused with another error are only tested.
- A search never runs a trial, or chooses a step, for a tolerance under 2^-52 times the size of the
  starting energy. Which error it gives, and that just that much is accepted, are only tested.
- You can repeat the chosen step's trial. Go forward from the same start, in the same form, for no more
  steps than the trial lists. Then `advance` or `advance_int` doesn't fail, and `System.energy` stays
  within your tolerance. With ranges, measure the energy at the positions that the potential saw, so
  after a start has been brought in. Nothing is proved about the energy of a longer or a backward run.

**Runs and their reports**
- If `run` succeeds, it ends where `advance` does. The same goes for `run_int` and `advance_int`.
- `is_drifting()` is true just if the report's drift, up or down, is over three times its wobble.
  Working out those two numbers is only tested.
- No state, sample, report or finding of a run holds a NaN or an infinity, in either form. Nor does an
  energy error that's listed with a chosen step. That's checked on every call.

**Watching,** by `watch.run` or `watch.run_int`
- Watching never changes the motion. If a watched run succeeds, so does an unwatched run of as many
  steps, with the same samples, last state and energy report, bit for bit. So an integer run that
  stopped still goes back to its start. But a watched run can fail where an unwatched one doesn't, since
  it also calls your events, and your forces between steps.
- Each crossing that an event counts is listed exactly once, and nothing else is. That goes by the
  event's number at the two ends of each step, so it leaves out crossings that cancel within a step.
  A crossing's time, state and `rose`, and the order of the list, are only tested.
- A run never goes on past a step whose energy error is over the limit, and gives the limit as its
  reason just if its last step's was. If it gives `:took_all_steps`, it took them all. When an event
  stops a run, and which event is named, are only tested.

## What's only tested

- That the steps follow the physics: each scheme's order, splitting, `System.energy`, and the integer
  form's agreement with floating point, on springs and orbits whose motion is known. That includes
  that a sound run in floating point doesn't break down.
- That the chosen step follows the true motion, on springs and spans of round numbers.
- Wobble and drift, against made-up signals, a textbook line fit and a spring's theory. On generated
  shapes of wobble, none counts as drift after two periods, and none hides a drift of over 2.5 times
  its height from trough to crest.
- That the integer search refuses a step that freezes a body on too coarse a grid, and accepts a
  system at rest, on generated springs, hilltops, valleys and grids. That it refuses lost kicks, on
  generated steady forces.
- That a free body coasts as far as it should in a leapfrog step, with steps and masses from the whole
  range of floats.
- That the integer form gives the same integers in other units of measure.
- That `integrate` runs the chosen step for the whole span, and that `integrate_watched` watches that
  same run.
- A watched run's readings, crossings and stops, against a slow model on generated watches, in both
  forms. Which times and limits are refused, and when a watched run breaks down, on examples.
- Runs that have ranges, against a slow model on generated systems, in both forms. That includes that a
  coordinate without a range never comes round. It also includes that the forces, the potential and
  events see positions in the range that you gave, whichever way its ends were rounded. Which ranges are
  refused, and that the integer search doesn't take a body that comes round for a frozen one, on
  examples.
- Which states are sampled and at what times, converting from a grid back to finite floats, and the
  refusal of other bad arguments.

// Four uses of the package: a long orbit, a watched one, a stiff molecule, and chaos run backward.

import leapfrog { EnergyReport, Event, Grid, Integrator, Scheme, Search, State, System, Watch }
import math { tau }

fn main() {
  follow_a_comet()
  watch_a_comet()
  spin_a_molecule()
  rewind_two_pendulums()
}

fn gravity_energy(positions: [F64]) -> F64 { -1.0 / positions[0].hypot(positions[1]) }

fn gravity(positions: [F64], edit forces: [F64]) {
  distance = positions[0].hypot(positions[1])
  for at, x in positions { forces[at] = -x / distance.powi(3) }
}

fn follow_a_comet() {
  system = System([1.0, 1.0], gravity_energy, gravity)
  start = State { positions: [0.2, 0.0], momenta: [0.0, 3.0] }
  one_orbit = Search { tolerance: :relative(1e-6), trial_span: tau }
  found = leapfrog.integrate(system, Scheme.yoshida6(), start, 100.0 * tau, one_orbit)

  Console.print("A comet, for 100 orbits")
  Console.print(
    "  step {found.choice.integrator.step.to_fixed(4)}, from {found.choice.trials.size} trials"
  )
  print_energy(found.run.energy)
}

// This rises through zero at each perihelion.
fn outward(state: State) -> F64 { math.dot(state.positions, state.momenta) }

fn watch_a_comet() {
  integrator = Integrator(System([1.0, 1.0], gravity_energy, gravity), Scheme.yoshida6(), 0.01)
  start = State { positions: [0.2, 0.0], momenta: [0.0, 3.0] }
  watch = Watch {
    times: [tau / 2.0],
    events: [Event { number: outward, counts: :rising, stop_at: 2 }],
    energy_limit: :relative(1e-6),
  }

  watched = watch.run(integrator, start, 1_000_000, sample_every: 1000)
  Console.print("The same comet, watched for {watched.steps} steps")
  for reading in watched.readings {
    Console.print(
      "  x = {reading.state.positions[0].to_fixed(4)} at time {reading.time.to_fixed(4)}"
    )
  }

  for crossing in watched.crossings {
    Console.print("  perihelion at time {crossing.time.to_fixed(4)}")
  }
}

// The molecule is a stiff bond of length 1, which turns in a weak electric field.
const bond_stiffness = 10_000.0

fn molecule_energy(bond: [F64]) -> F64 {
  bond_stiffness * (bond[0].hypot(bond[1]) - 1.0).powi(2) / 2.0 - bond[0]
}

fn field_force(_bond: [F64], edit forces: [F64]) { forces[0] = 1.0 }

fn bond_force(bond: [F64], edit forces: [F64]) {
  length = bond[0].hypot(bond[1])
  for at, x in bond { forces[at] = bond_stiffness * (1.0 - length) * x / length }
}

fn spin_a_molecule() {
  system =
    System.split([1.0, 1.0], molecule_energy, slow: field_force, fast: bond_force, substeps: 20)
  start = State { positions: [1.01, 0.0], momenta: [0.0, 3.0] }
  run = Integrator(system, Scheme.leapfrog(), 0.01).run(start, 10_000, sample_every: 1000)

  Console.print("A molecule, with 20 fast steps to each slow one")
  print_energy(run.energy)
}

// Two pendulums, each of which pulls the other toward its own angle.
fn pendulum_energy(angles: [F64]) -> F64 {
  -angles[0].cos() - angles[1].cos() - (angles[0] - angles[1]).cos()
}

fn pendulum_torques(angles: [F64], edit torques: [F64]) {
  pull = (angles[0] - angles[1]).sin()
  torques[0] = -angles[0].sin() - pull
  torques[1] = -angles[1].sin() + pull
}

fn rewind_two_pendulums() {
  system = System([1.0, 1.0], pendulum_energy, pendulum_torques)
  start = State { positions: [3.0, 0.0], momenta: [0.0, 0.5] }
  (integrator, steps) = (Integrator(system, Scheme.leapfrog(), 0.05), 20_000)
  Console.print("Two chaotic pendulums, {steps} steps forward and back")

  back =
    Integrator(system, Scheme.leapfrog(), -0.05).advance(integrator.advance(start, steps), steps)
  Console.print(
    "  floats miss by {(back.positions[0] - start.positions[0]).abs().to_fixed(1)} radians"
  )

  int_start = Grid(1e-15, 1e-15).snap(start)
  int_end = integrator.advance_int(int_start, steps)
  int_back = integrator.advance_int(int_end, steps, :backward)
  Console.print("  integers return bit for bit: {int_back == int_start}")
}

fn print_energy(report: EnergyReport) {
  millionth = report.initial.abs() / 1e6
  (wobble, drift) = (report.wobble / millionth, report.drift / millionth)
  Console.print("  energy wobble {wobble.to_fixed(3)} ppm, drift {drift.to_fixed(3)} ppm")
}

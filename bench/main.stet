// Times a leapfrog step in each form. The force is about the cheapest there is, so that the times
// are mostly the package's own.

import leapfrog { Grid, Integrator, Scheme, State, System }
import math

const coordinate_steps = 20_000_000

fn spring_energy(positions: [F64]) -> F64 { math.dot(positions, positions) / 2.0 }

fn spring_force(positions: [F64], edit forces: [F64]) {
  for at, x in positions { forces[at] = -x }
}

fn print_time<E>(name: Str, work: fn() -> F64 fails E) fails E {
  start = Clock.monotonic()
  position = work()
  nanoseconds = (Clock.monotonic() - start).float_seconds() * 1e9 / F64(coordinate_steps)
  Console.print(
    "  {name.pad_end(12)}{nanoseconds.to_fixed(1)} ns, ending at {position.to_fixed(6)}"
  )
}

fn main() {
  for size in [2, 1000, 1_000_000] {
    system = System(List.filled(size, 1.0), spring_energy, spring_force)
    integrator = Integrator(system, Scheme.leapfrog(), 0.01)
    floats = State {
      positions: List.filled(size, 1.0),
      momenta: List.filled_by(size, at => F64(at).sin()),
    }

    (ints, steps) = (Grid(1e-15, 1e-15).snap(floats), coordinate_steps / size)

    Console.print("{size} coordinates for {steps} steps, per coordinate and step")
    print_time("advance", () => integrator.advance(floats, steps).positions[0])
    print_time("run", () => integrator.run(floats, steps, steps).end.positions[0])
    print_time("advance_int", () => integrator.advance_int(ints, steps).to_floats().positions[0])
    print_time("run_int", () => integrator.run_int(ints, steps, steps).end.to_floats().positions[0])
  }
}

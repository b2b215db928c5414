// Symmetric patterns of position and momentum updates.

import math

// Published weights are rounded, often to ten digits or so, so their sums miss 1 by a little.
const sum_tolerance = 1e-9

// One update in a step. A drift moves the positions by the momenta, and a kick changes the momenta
// by the forces. Each holds its share of the step, which may be negative.
pub type Stage = drift(F64) | kick(F64)

pub fn Stage.weight(self) -> F64 {
  match self {
    :drift(weight) | :kick(weight) => weight
  }
}

// Why a scheme was refused. Stages are counted from 0.
pub type SchemeError = weight_not_finite(Size) | not_symmetric(Size) | wrong_sums(F64, F64)

pub SchemeError is Shown {
  fn text(self) -> Text {
    match self {
      :weight_not_finite(stage) => "the weight of stage {stage} isn't finite"
      :not_symmetric(stage) => "the scheme isn't symmetric: stage {stage} differs from its mirror"
      :wrong_sums(drifts, kicks) =>
        "the drifts add up to {drifts} and the kicks to {kicks}, but both have to add up to 1"
    }
  }
}

// The stages of one step.
pub type Scheme { pub readonly stages: List<Stage> }
  // No scheme exists that isn't symmetric, however it was made.
  claim is_symmetric(@stages)

pub spec fn is_symmetric(stages: [Stage]) -> Bool {
  every at in 0..stages.size { stages[at] == stages[stages.size - 1 - at] }
}

// Makes a scheme of your own. Its stages have to read exactly the same from both ends, and its
// drifts and its kicks each have to add up to one whole step.
pub fn Scheme.new(stages: [Stage]) -> Scheme fails SchemeError {
  claim if succeeds { identical(result.stages, stages) }
  claim succeeds
    == (is_symmetric(stages)
      and stages.all(stage => stage.weight().is_finite())
      and is_whole_step(drift_sum(stages))
      and is_whole_step(kick_sum(stages)))

  if stages.find_where(stage => not stage.weight().is_finite()) is some(at) {
    fail :weight_not_finite(at)
  }

  for at, stage in stages {
    if stage != stages[stages.size - 1 - at] { fail :not_symmetric(at) }
  }

  // With other sums, a scheme would quietly follow a system with different masses or forces.
  (drifts, kicks) = (drift_sum(stages), kick_sum(stages))
  if not (is_whole_step(drifts) and is_whole_step(kicks)) { fail :wrong_sums(drifts, kicks) }
  Scheme { stages }
}

fn drift_sum(stages: [Stage]) -> F64 {
  math.exact_sum(stages.map(stage => if stage is :drift(weight) { weight } else { 0.0 }))
}

fn kick_sum(stages: [Stage]) -> F64 {
  math.exact_sum(stages.map(stage => if stage is :kick(weight) { weight } else { 0.0 }))
}

fn is_whole_step(sum: F64) -> Bool {
  // Scheme.new's claim calls this too, so the limit that NOTES.md promises is written out here.
  claim result == ((sum - 1.0).abs() <= 1e-9)

  sum.is_near(1.0, sum_tolerance)
}

// Composes leapfrog steps, one for each weight. The weights have to read the same from both ends,
// and add up to 1. Where two of the steps meet, their half kicks are joined into one.
pub fn Scheme.composed(weights: [F64]) -> Scheme fails SchemeError {
  var stages = List<Stage>(), previous = 0.0
  for weight in weights {
    stages.push(:kick((previous + weight) / 2.0))
    stages.push(:drift(weight))
    previous = weight
  }

  stages.push(:kick(previous / 2.0))
  Scheme.new(stages)
}

// Kick, drift, kick, also known as velocity Verlet. Order 2, for one force evaluation a step.
pub fn Scheme.leapfrog() -> Scheme { mirrored([]) }

// Yoshida's triple jump (1990). Order 4, for three force evaluations a step.
pub fn Scheme.yoshida4() -> Scheme { mirrored([1.0 / (2.0 - F64(2).cbrt())]) }

// Suzuki's composition (1990). Order 4, for five evaluations, with far less error than Yoshida's.
pub fn Scheme.suzuki4() -> Scheme { mirrored([1.0 / (4.0 - F64(4).cbrt()); 2]) }

// Yoshida's solution A (1990). Order 6, for seven force evaluations a step.
pub fn Scheme.yoshida6() -> Scheme {
  mirrored([0.7845136104775573, 0.23557321335935813, -1.177679984178871])
}

// Kahan and Li's s17odr8a (1997). Order 8, for seventeen force evaluations a step.
pub fn Scheme.kahan_li8() -> Scheme {
  mirrored([
    0.13020248308889008, 0.5611629817751084, -0.3894749626448473, 0.1588419065551556,
    -0.39590389413323757, 0.1845396409783157, 0.25837438768632205, 0.2950117236093103,
  ])
}

// Composes the first half of a published table, a middle weight that brings the sum to 1, and the
// first half again in reverse.
fn mirrored(half: [F64]) -> Scheme {
  middle = 1.0 - 2.0 * math.sum(half)
  Scheme.composed(half + [middle] + half.reversed()) catch _ {
    panic("mirrored weights are symmetric, and add up to 1")
  }
}

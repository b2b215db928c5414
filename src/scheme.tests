expect Scheme.leapfrog().stages == [:kick(0.5), :drift(1.0), :kick(0.5)]

test "a scheme may start with a drift" {
  expect Scheme.new([:drift(0.5), :kick(1.0), :drift(0.5)]).stages.size == 3
}

test "composing joins the kicks that meet" {
  expect Scheme.composed([0.5, 0.5]).stages
    == [:kick(0.25), :drift(0.5), :kick(0.5), :drift(0.5), :kick(0.25)]
}

test "each named scheme has the stated number of leapfrog steps" {
  named = [Scheme.yoshida4(), Scheme.suzuki4(), Scheme.yoshida6(), Scheme.kahan_li8()]
  expect named.map(scheme => scheme.stages.count(stage => stage is :drift(_))) == [3, 5, 7, 17]
}

test "schemes that aren't symmetric are refused" {
  // Symplectic Euler's weights are symmetric, but its kinds of update aren't.
  expect Scheme.new([:kick(1.0), :drift(1.0)]) fails :not_symmetric(0)
  expect Scheme.composed([0.25, 0.3, 0.2, 0.25]) fails :not_symmetric(2)
  expect Scheme.new([:kick(0.5), :drift(1.0), :kick(F64(0.5).nextafter(1.0))]) fails :not_symmetric(
    0
  )
}

test "a zero weight at just one end isn't symmetric" {
  expect Scheme.new([:kick(0.5), :drift(1.0), :kick(0.5), :drift(0.0)]) fails :not_symmetric(0)
}

test "a scheme has to make one whole step" {
  expect Scheme.new([]) fails :wrong_sums(_, _)
  expect Scheme.composed([]) fails :wrong_sums(_, _)
  expect Scheme.new([:drift(1.0)]) fails :wrong_sums(_, _)
  expect Scheme.new([:kick(0.5), :drift(2.0), :kick(0.5)]) fails :wrong_sums(drifts, kicks)
    and (drifts, kicks) == (2.0, 1.0)
}

fn with_sums(drifts: F64, kicks: F64) -> Scheme {
  Scheme.new([:kick(kicks / 2.0), :drift(drifts), :kick(kicks / 2.0)])
}

test "each sum may miss 1 by 1e-9 either way, and no more" {
  side = each(1.0, -1.0)
  (near, far) = (1.0 + side * 0.999e-9, 1.0 + side * 1.001e-9)
  expect with_sums(near, near) succeeds
  expect with_sums(far, 1.0) fails :wrong_sums(drifts, kicks) and (drifts, kicks) == (far, 1.0)
  expect with_sums(1.0, far) fails :wrong_sums(drifts, kicks) and (drifts, kicks) == (1.0, far)
}

test "large weights that cancel don't hide a wrong sum" {
  large = each(1e17, F64.max_value())
  weights = [1.0, large, large, large, -large, -large, -large]
  (half, sums) = each(
    (weights.map(weight => Stage.drift(weight)), (3.0, 1.0)),
    (weights.map(weight => Stage.kick(weight)), (1.0, 3.0)),
  )

  stages = half + Scheme.leapfrog().stages + half.reversed()
  expect Scheme.new(stages) fails :wrong_sums(drifts, kicks) and (drifts, kicks) == sums
}

test "a published table is accepted at ten digits, but not at seven" {
  yoshida = [1.3512071920, -1.7024143839, 1.3512071920]
  expect Scheme.composed(yoshida) succeeds
  suzuki = [0.4144908, 0.4144908, -0.6579631, 0.4144908, 0.4144908]
  expect Scheme.composed(suzuki) fails :wrong_sums(_, _)
}

test "weights have to be finite" {
  weight = each(F64.nan(), F64.infinity())
  expect Scheme.new([:kick(0.5), :drift(weight), :kick(0.5)]) fails :weight_not_finite(1)
}

test "mirrored weights are accepted until one is moved" (first: i8, rest: List<i8>) {
  half = ([first] + rest).map(weight => F64(weight) / 100.0)
  var weights = half + [1.0 - 2.0 * math.sum(half)] + half.reversed()
  expect Scheme.composed(weights).stages.size == 2 * weights.size + 1

  weights[0] += 0.125
  weights[half.size] -= 0.125
  expect Scheme.composed(weights) fails :not_symmetric(0)
}

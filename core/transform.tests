import math { pi }
import random
import /test/helpers/points { at, jitter, scatter }

test "a transform mirrors, then rotates and scales, and then shifts" {
  plain = Transform(2.0, pi / 2.0, at(10.0, 20.0))
  mirrored = Transform { ..plain, is_mirrored: true }
  expect distance(plain.apply(at(3.0, 1.0)), at(8.0, 26.0)) < 1e-12
  expect distance(mirrored.apply(at(3.0, 1.0)), at(12.0, 26.0)) < 1e-12
  expect plain.scale().is_near(2.0, 1e-12) and plain.angle().is_near(pi / 2.0, 1e-12)
}

expect distance(at(1.0, 2.0), at(4.0, -2.0)) == 5.0

test "the inverse undoes a transform" {
  forward = Transform(0.3, each(-2.0, 0.0, 1.0), at(5.0, -7.0), each(false, true))
  expect distance(forward.inverse().apply(forward.apply(at(3.0, 4.0))), at(3.0, 4.0)) < 1e-12
}

fn squared_error(transform: Transform, sources: [Point], targets: [Point]) -> F64 {
  var total = 0.0
  for i, source in sources {
    total += distance(transform.apply(source), targets[i]).powi(2)
  }

  total
}

test "no small change improves a fit" (seed: u16, is_mirrored: Bool) {
  var rng = random.new(seed)
  truth = Transform(3.0, 6.0 * rng.float(), at(40.0, -9.0), is_mirrored)
  sources = scatter(edit rng, 7, 10.0)
  targets = jitter(edit rng, sources.map(source => truth.apply(source)), 0.5)
  fitted = fit(sources, targets, is_mirrored) else panic("no fit")

  least = squared_error(fitted, sources, targets)
  expect least <= squared_error(truth, sources, targets)
  for nudge in [at(1e-4, 0.0), at(-1e-4, 0.0), at(0.0, 1e-4), at(0.0, -1e-4)] {
    turned = Transform { ..fitted, x_axis: fitted.x_axis + nudge }
    shifted = Transform { ..fitted, shift: fitted.shift + nudge }
    expect least < squared_error(turned, sources, targets)
    expect least < squared_error(shifted, sources, targets)
  }
}

test "coincident points determine no transform" {
  apart = [at(0.0, 0.0), at(1.0, 0.0), at(0.0, 1.0)]
  together = [at(0.1, 0.7); 3]
  expect fit(together, apart, false) is none
  expect fit(apart, together, false) is none
  expect fit([], [], false) is none
}

test "no small change within its range improves a fit that has one" (seed: u16, is_mirrored: Bool) {
  var rng = random.new(seed)
  truth = Transform(3.0, 6.0 * rng.float(), at(40.0, -9.0), is_mirrored)
  sources = scatter(edit rng, 7, 10.0)
  targets = jitter(edit rng, sources.map(source => truth.apply(source)), 0.5)
  for (lowest, highest) in [(1.0, 2.0), (2.9, 3.0), (3.0, 3.0), (2.0, 4.0), (3.1, 9.0)] {
    fitted = fit(sources, targets, is_mirrored, ScaleRange { lowest, highest }) else panic("no fit")
    expect lowest - 1e-12 <= fitted.scale() <= highest + 1e-12

    least = squared_error(fitted, sources, targets)
    for _ in 0..20 {
      scale = (fitted.scale() + 1e-4 * rng.normal()).clamp(lowest, highest)
      shift = fitted.shift + at(rng.normal(), rng.normal()) * 1e-4
      nudged = Transform(scale, fitted.angle() + 1e-4 * rng.normal(), shift, is_mirrored)
      expect least < squared_error(nudged, sources, targets)
    }
  }
}

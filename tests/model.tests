// Generated sets on a small lattice, which are full of repeats, rows, ties and symmetry.

import pointmatch { Index, Options, Placement, Point, ScaleRange }
import /test/helpers/points { at }
import /test/helpers/searches { find, placements_of }

type Coordinate = Int where 0 <= it <= 4
type Spot { x: Coordinate, y: Coordinate }
type Spots = List<Spot> where it.size <= 8

fn points_of(spots: [Spot]) -> List<Point> { spots.map(spot => at(F64(spot.x), F64(spot.y))) }

// The model works in whole complex numbers, so it needs no tolerance.
pub data Complex { re: Int, im: Int }

pub fn minus(a: Complex, b: Complex) -> Complex { Complex { re: a.re - b.re, im: a.im - b.im } }

pub fn times(a: Complex, b: Complex) -> Complex {
  Complex { re: a.re * b.re - a.im * b.im, im: a.re * b.im + a.im * b.re }
}

fn different(spots: [Spot], y_sign: Int) -> List<Complex> {
  Set.of(spots.map(spot => Complex { re: spot.x, im: y_sign * spot.y })).keys()
}

// Lays every two reference points on every two observed ones, and returns how many points each
// transform pairs. A transform is counted only from the first two observed points that it pairs.
fn exact_fits(reference: [Complex], observed: [Complex]) -> List<Int> {
  var sizes = List<Int>()
  for i, p in observed {
    for q in observed[i + 1..] {
      for a in reference {
        for b in reference.filter(other => other != a) {
          paired = observed.filter(r => {
            reference.any(c => times(minus(r, p), minus(b, a)) == times(minus(c, a), minus(q, p)))
          })

          if paired.size >= 3 and paired.starts_with([p, q]) { sizes.push(paired.size) }
        }
      }
    }
  }

  sizes
}

test "it agrees with trying every transform" (
  reference: Spots,
  observed: Spots,
  allow_mirror: Bool,
) {
  options = Options { tolerance: 1e-6, allow_mirror, min_pairs: 3 }
  if different(reference, 1).size < 3 {
    expect find(points_of(reference), points_of(observed), options) fails :too_few_points
    return
  }

  targets = different(observed, 1)
  var sizes = exact_fits(different(reference, 1), targets)
  if allow_mirror { sizes += exact_fits(different(reference, -1), targets) }

  matches = find(points_of(reference), points_of(observed), options)
  expect matches.first()?.placement.pairs.size == sizes.max()

  // Every other way to pair all the observed points gets a warning.
  if sizes.has(targets.size) {
    expect matches.size == 1
    expect 1 + matches[0].alternatives.size == sizes.count(size => size == targets.size)
  }
}

type Tenths = Int where 1 <= it <= 12

test "every placement keeps the rules, however loose the tolerance" (
  reference: [Spot; 8],
  observed: Spots,
  tenths: Tenths,
  allow_mirror: Bool,
) {
  options = Options {
    tolerance: F64(tenths) / 10.0,
    allow_mirror,
    min_significance: -F64.infinity(),
  }

  (sources, targets) = (points_of(reference), points_of(observed))
  for found in find(sources, targets, options) catch :too_few_points { return } {
    expect not found.significance.is_nan()
    expect_rules(found.placement, sources, targets, options)
    for other in found.alternatives { expect_rules(other.placement, sources, targets, options) }
  }
}

test "every placement keeps the rules and the range of scales" (
  reference: [Spot; 8],
  observed: Spots,
  tenths: Tenths,
  ends: (Tenths, Tenths),
  allow_mirror: Bool,
) {
  (a, b) = (F64(ends.0) / 5.0, F64(ends.1) / 5.0)
  (sources, targets) = (points_of(reference), points_of(observed))
  for (lowest, highest) in [(a, a), (min(a, b), max(a, b))] {
    options = Options {
      tolerance: F64(tenths) / 20.0,
      allow_mirror,
      min_significance: -F64.infinity(),
      scales: ScaleRange { lowest, highest },
    }

    for found in find(sources, targets, options) catch :too_few_points { return } {
      expect not found.significance.is_nan()
      expect_rules(found.placement, sources, targets, options)
      for other in found.alternatives { expect_rules(other.placement, sources, targets, options) }
    }
  }
}

// Counts in order, and skips each pair that coincides in either set with one that's been counted.
fn plain_distinct_count(
  placement: Placement,
  reference: [Point],
  observed: [Point],
  gap: F64,
) -> Int {
  var counted = List<(Point, Point)>()
  for pair in placement.pairs {
    (a, b) = (placement.transform.apply(reference[pair.reference]), observed[pair.observed])
    if counted.all(((c, d)) => (a - c).length() > gap and (b - d).length() > gap) {
      counted.push((a, b))
    }
  }

  counted.size
}

test "matches and alternatives are in order of their distinct pairs" (
  references: [[Spot; 8]; 2],
  observed: [Spot; 12],
  tenths: Tenths,
) {
  var index = Index()
  for spots in references {
    _ = index.add("spots", points_of(spots)) catch :too_few_points { return }
  }

  (targets, tolerance) = (points_of(observed), F64(tenths) / 15.0)
  options = Options { tolerance, min_pairs: 3, min_significance: -F64.infinity() }
  var of_matches = List<Int>()
  for found in index.find(targets, options) {
    counts = placements_of(found).map(placement => {
      plain_distinct_count(placement, index.points(found.reference), targets, 2.0 * tolerance)
    })

    expect counts.reversed().is_sorted() and counts.all(count => 10 * count >= 9 * counts[0])
    of_matches.push(counts[0])
  }

  expect of_matches.reversed().is_sorted()
}

fn expect_rules(placement: Placement, reference: [Point], observed: [Point], options: Options) {
  Placement { transform, pairs } = placement
  expect pairs.size >= options.min_pairs
  expect Set.of(pairs.map(pair => pair.reference)).size == pairs.size
  expect Set.of(pairs.map(pair => pair.observed)).size == pairs.size
  expect pairs.is_sorted_by(pair => pair.observed)
  expect options.allow_mirror or not transform.is_mirrored

  // At the least squares fit, the errors have no net pull to shift, scale or turn the points.
  var shift = at(0.0, 0.0), stretch = 0.0, turn = 0.0
  for pair in pairs {
    expected = transform.apply(reference[pair.reference])
    error = observed[pair.observed] - expected
    expect pair.error.is_near(error.x.hypot(error.y), 1e-12) and pair.error <= options.tolerance
    shift += error
    stretch += expected.dot(error)
    turn += expected.cross(error)
  }

  // At an end of the range, they may pull beyond it.
  if options.scales is some(ScaleRange { lowest, highest }) {
    scale = transform.scale()
    expect lowest * (1.0 - 1e-12) <= scale <= highest * (1.0 + 1e-12)
    if scale.is_near(if stretch > 0.0 { highest } else { lowest }, 1e-12) { stretch = 0.0 }
  }

  expect shift.length() + stretch.abs() + turn.abs() < 1e-9
}

type Exponent = Int where -330 <= it <= 59
type ToleranceExponent = Int where -59 <= it <= 59

// The first point has its own size, so that it may be far from the rest.
fn sized(spots: [Spot], exponents: (Exponent, Exponent)) -> List<Point> {
  points = points_of(spots)
  List.filled_by(
    points.size,
    i => points[i] * F64(10).pow(F64(if i == 0 { exponents.0 } else { exponents.1 })),
  )
}

test "no sizes that are accepted upset the search" (
  spots: [Spot; 6],
  reference_size: (Exponent, Exponent),
  observed_size: (Exponent, Exponent),
  exponent: ToleranceExponent,
) {
  tolerance = F64(10).pow(F64(exponent))
  options = Options { tolerance, min_pairs: 3, min_significance: -F64.infinity() }
  (reference, observed) = (sized(spots, reference_size), sized(spots, observed_size))
  for found in find(reference, observed, options) catch :too_few_points { return } {
    expect not found.significance.is_nan() and found.placement.max_error() <= tolerance
  }
}

test "nor do they with a range of scales" (
  spots: [Spot; 6],
  reference_size: (Exponent, Exponent),
  observed_size: (Exponent, Exponent),
  exponent: ToleranceExponent,
) {
  tolerance = F64(10).pow(F64(exponent))
  scale = F64(10).pow(F64(observed_size.1 - reference_size.1)).clamp(1e-60, 1e60)
  (reference, observed) = (sized(spots, reference_size), sized(spots, observed_size))
  for (lowest, highest) in [(scale, scale), (1e-60, 1e-60), (1e60, 1e60), (1e-60, 1e60)] {
    scales = ScaleRange { lowest, highest }
    options = Options { tolerance, min_pairs: 3, min_significance: -F64.infinity(), scales }
    for found in find(reference, observed, options) catch :too_few_points { return } {
      expect not found.significance.is_nan() and found.placement.max_error() <= tolerance
    }
  }
}

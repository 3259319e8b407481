// The rules about what's accepted and what's returned, in the terms that the claims use.

import ./findings { Finding }
import ./matches { Match }
import ./options { Options }
import ./point_set { PointSet }
import ./placement { Pair, Placement }
import ./scales { ScaleRange }
import ./thinning
import ./transform { Point, Transform, fit }

// The limits are the README's, written out so that a slip in the code's own would be caught.
pub spec fn are_valid_points(points: [Point]) -> Bool {
  every point in points { -1e60 <= point.x <= 1e60 and -1e60 <= point.y <= 1e60 }
}

pub spec fn has_three_different(points: [Point]) -> Bool {
  any a in points {
    any b in points {
      any c in points { a != b and a != c and b != c }
    }
  }
}

pub spec fn are_valid_options(options: Options) -> Bool {
  1e-60 <= options.tolerance <= 1e60
    and not options.min_significance.is_nan()
    and 0.0 <= options.alternative_share <= 1.0
    and 0.0 <= options.min_coverage <= 1.0
    and if options.scales is some(range) { 1e-60 <= range.lowest <= range.highest <= 1e60 }
}

pub spec fn is_sound_match(
  found: Match,
  references: [PointSet],
  observed: [Point],
  options: Options,
) -> Bool {
  found.reference < references.size
    and found.significance >= options.min_significance
    and is_sound(found.placement, references[found.reference].points, observed, options)
    and every other in found.alternatives {
      is_sound(other.placement, references[found.reference].points, observed, options)
    }
}

// No match has more distinct pairs than an earlier one, and no alternative has more than its match
// or than an earlier alternative.
pub spec fn has_fullest_first(
  matches: [Match],
  references: [PointSet],
  observed: [Point],
  tolerance: F64,
) -> Bool {
  every at, found in matches {
    found.reference < references.size
      and has_fullest_warning_first(found, references[found.reference].points, observed, tolerance)
      and every earlier in matches[..at] {
        earlier.reference < references.size
          and distinct_count(
            earlier.placement,
            references[earlier.reference].points,
            observed,
            tolerance,
          )
            >= distinct_count(
              found.placement,
              references[found.reference].points,
              observed,
              tolerance,
            )
      }
  }
}

pub spec fn has_fullest_warning_first(
  found: Match,
  reference: [Point],
  observed: [Point],
  tolerance: F64,
) -> Bool {
  every at, other in found.alternatives {
    distinct_count(found.placement, reference, observed, tolerance)
        >= distinct_count(other.placement, reference, observed, tolerance)
      and every earlier in found.alternatives[..at] {
        distinct_count(earlier.placement, reference, observed, tolerance)
          >= distinct_count(other.placement, reference, observed, tolerance)
      }
  }
}

// How many pairs a placement has, if those that coincide in either set count as one.
pub spec fn distinct_count(
  placement: Placement,
  reference: [Point],
  observed: [Point],
  tolerance: F64,
) -> Int {
  opaque

  if every pair in placement.pairs {
    pair.reference < reference.size and pair.observed < observed.size
  } {
    thinning.distinct_count(placement, reference, observed, tolerance)
  } else {
    0
  }
}

pub spec fn are_sound_findings(
  findings: [Finding],
  references: [PointSet],
  observed: [Point],
  options: Options,
) -> Bool {
  every finding in findings {
    finding.reference < references.size
      and (finding.is_warning_only or finding.significance >= options.min_significance)
      and is_sound(finding.placement, references[finding.reference].points, observed, options)
      and finding.distinct_count == distinct_count(
        finding.placement,
        references[finding.reference].points,
        observed,
        options.tolerance,
      )
  }
}

pub spec fn is_sound(
  placement: Placement,
  reference: [Point],
  observed: [Point],
  options: Options,
) -> Bool {
  is_one_to_one(placement.pairs)
    and is_within_tolerance(placement, reference, observed, options.tolerance)
    and is_fitted(placement, reference, observed, options.scales)
    and (options.allow_mirror or not placement.transform.is_mirrored)
    and is_supported(placement, reference, observed, options.tolerance, options.min_pairs)
}

pub spec fn is_one_to_one(pairs: [Pair]) -> Bool {
  pairs.all_distinct(pair => pair.reference) and pairs.all_distinct(pair => pair.observed)
}

// Each pair names two real points, and its error is their true distance and within tolerance.
pub spec fn is_within_tolerance(
  placement: Placement,
  reference: [Point],
  observed: [Point],
  tolerance: F64,
) -> Bool {
  every pair in placement.pairs {
    pair.reference < reference.size
      and pair.observed < observed.size
      and pair.error
        == gap(placement.transform.apply(reference[pair.reference]), observed[pair.observed])
      and pair.error <= tolerance
  }
}

// The transform is what `fit` makes of just these pairs, and not of some that were later dropped.
pub spec fn is_fitted(
  placement: Placement,
  reference: [Point],
  observed: [Point],
  scales: ScaleRange?,
) -> Bool {
  Placement { transform, pairs } = placement
  (every pair in pairs {
    pair.reference < reference.size and pair.observed < observed.size
  })
    and has_usable_scale(transform)
    and keeps_to(transform, scales)
    and identical(
      some(transform),
      fit(
        pairs.map(pair => reference[pair.reference]),
        pairs.map(pair => observed[pair.observed]),
        transform.is_mirrored,
        scales,
      ),
    )
}

// The scale isn't 0, which would flatten the points, and isn't infinite.
pub spec fn has_usable_scale(transform: Transform) -> Bool {
  Point { x: cos, y: sin } = transform.x_axis
  0.0 < cos * cos + sin * sin < F64.infinity()
}

pub spec fn keeps_to(transform: Transform, scales: ScaleRange?) -> Bool {
  if scales is some(range) { is_in_range(transform.x_axis, range) }
}

// Rounding may put a scale outside by one part in 10^12.
pub spec fn is_in_range(x_axis: Point, range: ScaleRange) -> Bool {
  scale = (x_axis.x * x_axis.x + x_axis.y * x_axis.y).sqrt()
  range.lowest * (1.0 - 1e-12) <= scale <= range.highest * (1.0 + 1e-12)
}

// Rounding can flip a triangle that's nearly flat, but only the flag flips one of everyday sizes.
pub proof fn only_a_mirror_reflects(transform: Transform, a: Point, b: Point, c: Point) {
  require is_within(a, 1e3), is_within(b, 1e3), is_within(c, 1e3), turn(a, b, c) >= 1.0
  require is_within(transform.shift, 1e3), is_within(transform.x_axis, 10.0)
  require transform.x_axis.length_squared() >= 0.01

  spec after = turn(transform.apply(a), transform.apply(b), transform.apply(c))
  claim if transform.is_mirrored { after < 0.0 } else { after > 0.0 }
}

// Twice a triangle's area, which is negative if its corners go clockwise.
spec fn turn(a: Point, b: Point, c: Point) -> F64 {
  (b.x - a.x) * (c.y - a.y) - (b.y - a.y) * (c.x - a.x)
}

spec fn is_within(point: Point, limit: F64) -> Bool {
  point.x.abs() <= limit and point.y.abs() <= limit
}

// At least `min_pairs` of the pairs are such that no two coincide.
pub spec fn is_supported(
  placement: Placement,
  reference: [Point],
  observed: [Point],
  tolerance: F64,
  min_pairs: Int,
) -> Bool {
  any chosen: List<Pair> {
    chosen.size >= min_pairs and are_distinct(chosen, placement, reference, observed, tolerance)
  }
}

// These are some of the placement's pairs, over twice the tolerance from each other in both sets.
pub spec fn are_distinct(
  chosen: [Pair],
  placement: Placement,
  reference: [Point],
  observed: [Point],
  tolerance: F64,
) -> Bool {
  transform = placement.transform
  (every pair in chosen {
    placement.pairs.has(pair) and pair.reference < reference.size and pair.observed < observed.size
  })
    and every i, a in chosen {
      every b in chosen[..i] {
        gap(observed[a.observed], observed[b.observed]) > 2.0 * tolerance
          and gap(transform.apply(reference[a.reference]), transform.apply(reference[b.reference]))
            > 2.0 * tolerance
      }
    }
}

spec fn gap(a: Point, b: Point) -> F64 {
  ((a.x - b.x) * (a.x - b.x) + (a.y - b.y) * (a.y - b.y)).sqrt()
}

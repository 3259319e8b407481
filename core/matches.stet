// Turns a search's findings into the matches that a caller gets.

import ./findings { Finding, most_common }
import ./holes { Holes }
import ./options { Options }
import ./placement { Placement }
import ./point_set { PointSet }
import ./rules
import ./support { coincidence_radius, one_per_site }
import ./transform { Circle, Point, Transform, distance }

// One appearance of a reference among the observed points.
pub data Match {
  // The number that `Index.add` returned, and the name that it was given.
  reference: Size,
  name: Text,
  placement: Placement,
  // At n, about one search of unrelated points in 10^n would do as well. See README.md.
  significance: F64,
  // The share of the reference's points that were found, from 0 to 1. Those that coincide at this
  // match's scale count as one.
  coverage: F64,
  // Warnings that the reference fits about as well in other ways, best first. If there are any, the
  // points alone don't say which way is right.
  alternatives: List<Alternative>,
}

// Another way to lay a match's reference over mostly the same observed points.
pub data Alternative { symmetry: Symmetry, placement: Placement }

// How an alternative differs from its match. It's the first of these that applies.
pub type Symmetry = mirrored | scaled | rotated | shifted

pub fn Match.is_ambiguous(self) -> Bool { not @alternatives.is_empty() }

// Whether a placement has enough distinct pairs to be worth a warning, beside a better one on its
// points.
pub fn is_contender(count: Size, best_count: Size, options: Options) -> Bool {
  F64(count) / F64(best_count) >= options.alternative_share
}

// A rival of a match that only just rules out luck may itself fall short, so a warning needs far
// less. It needs some, since a reference that's shrunk enough has a point near anything.
pub fn min_warning_significance(options: Options) -> F64 {
  min(options.min_significance - 3.0, 0.0)
}

// Returns the matches with the best first. A finding is a match unless it's doubtful, or better
// ones of its reference use half of its observed points or more. `names` and `holes` have an item
// for each reference.
pub fn gather(
  take findings: List<Finding>,
  names: [Text],
  references: [PointSet],
  holes: [Holes],
  sites: PointSet,
  options: Options,
) -> List<Match> {
  proved require rules.are_sound_findings(findings, references, sites.points, options)

  proved require names.size == references.size, holes.size == references.size
  proved require every at, set in references { holes[at].are_for(set) }

  claim every found in result {
    rules.is_sound_match(found, references, sites.points, options)
  }

  claim every found in result { found.name == names[found.reference] }
  claim every found in result { found.coverage >= 0.0 }
  claim rules.has_fullest_first(result, references, sites.points, options.tolerance)

  // A rank with a NaN would go last, so the pairs have a sort of their own, which keeps ties in
  // order.
  findings.sort_by(finding => finding.rank())
  findings.sort_by_int(finding => -finding.distinct_count)

  // For a reference and a site, the position of the first match that uses them.
  var owners = Map<(Size, Size), Size>(), matches = List<Match>(), counts = List<Size>()
  for at, finding in findings {
    invariant rules.has_fullest_first(matches, references, sites.points, options.tolerance)
    invariant counts.size == matches.size
    invariant every found in matches {
      rules.is_sound_match(found, references, sites.points, options)
    }

    invariant every found in matches {
      every later in findings[at..] {
        found.has_at_least(
          later.distinct_count,
          references[found.reference].points,
          sites.points,
          options.tolerance,
        )
      }
    }

    // So an alternative always goes to a match of its own reference.
    invariant every key, owner in owners {
      owner < matches.size and matches[owner].reference == key.0
    }

    Finding { reference, placement, distinct_count, significance, is_doubtful, .. } = finding
    used =
      one_per_site(placement.pairs, sites.member_of).map(pair => sites.member_of[pair.observed])
    rivals = used.filter_map(site => owners.get((reference, site)))
    if 2 * rivals.size >= used.size and most_common(rivals) is some((rival, _)) {
      if is_contender(distinct_count, counts[rival], options) {
        matches[rival].consider(placement, references[reference].points, options)
      }
    } else if not is_doubtful {
      name = names[reference]
      radius = coincidence_radius(options.tolerance) / placement.transform.scale()
      coverage = holes[reference].coverage(references[reference], placement.pairs, radius)
      matches.push(Match { reference, name, placement, significance, coverage, alternatives: [] })
      counts.push(distinct_count)
      for site in used {
        _ = owners.get_or_insert((reference, site), matches.size - 1)
      }
    }
  }

  matches
}

spec fn Match.has_at_least(
  self,
  count: Int,
  reference: [Point],
  observed: [Point],
  tolerance: F64,
) -> Bool {
  rules.fullness(@placement, reference, observed, tolerance) >= count
    and every other in @alternatives {
      rules.fullness(other.placement, reference, observed, tolerance) >= count
    }
}

// Adds a rival as an alternative, unless it only swaps points that coincide.
fn Match.consider(edit self, rival: Placement, reference: [Point], options: Options) {
  proved require every pair in rival.pairs { pair.reference < reference.size }

  claim identical(self, Match { ..old self, alternatives: @alternatives })
  claim @alternatives.size <= old @alternatives.size + 1
  claim every at, other in @alternatives {
    if at < old @alternatives.size {
      identical(other, (old @alternatives)[at])
    } else {
      identical(other.placement, rival)
    }
  }

  (best, other) = (@placement.transform, rival.transform)
  noise = coincidence_radius(options.tolerance)
  points = rival.pairs.map(pair => reference[pair.reference])
  is_same_place = points.all(point => distance(best.apply(point), other.apply(point)) <= noise)
  if is_same_place and best.is_mirrored == other.is_mirrored { return }

  radius = Circle.around(points).radius * other.scale()
  symmetry = symmetry_between(best, other, noise / radius)
  @alternatives.push(Alternative { symmetry, placement: rival })
}

// Noise alone could change the scale by the share `play`, or the angle by that many radians.
fn symmetry_between(a: Transform, b: Transform, play: F64) -> Symmetry {
  if a.is_mirrored != b.is_mirrored { return :mirrored }
  if (a.scale() / b.scale()).ln().abs() > play { return :scaled }
  if distance(a.x_axis / a.scale(), b.x_axis / b.scale()) > play { :rotated } else { :shifted }
}

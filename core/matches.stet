// Turns a search's findings into the matches that a caller gets.

import ./coincidence { coincidence_radius }
import ./findings { Finding }
import ./holes { Holes }
import ./options { Options }
import ./placement { Placement }
import ./point_set { PointSet }
import ./rivals { Pick, are_fullest_first, pick_matches }
import ./rules
import ./transform { Circle, Point, Transform, distance }

// One appearance of a reference among the observed points.
pub data Match {
  // The number that `Index.add` returned, and the name that it was given.
  reference: Size,
  name: Text,
  placement: Placement,
  // At n, about one search of unrelated points in 10^n would do as well. See README.md.
  significance: F64,
  // The share of the reference's points that were found, from 0 to 1. Those that coincide at this
  // match's scale count as one.
  coverage: F64,
  // Warnings that the reference fits about as well in other ways, best first. If there are any, the
  // points alone don't say which way is right.
  alternatives: List<Alternative>,
}

// Another way to lay a match's reference over much the same observed points.
pub data Alternative { symmetry: Symmetry, placement: Placement }

// How an alternative differs from its match. It's the first of these that applies.
pub type Symmetry = mirrored | scaled | rotated | shifted

pub fn Match.is_ambiguous(self) -> Bool { not @alternatives.is_empty() }

// A rival of a match that only just rules out luck may itself fall short, so a warning needs far
// less. It needs some, since a reference that's shrunk enough has a point near anything.
pub fn min_warning_significance(options: Options) -> F64 {
  min(options.min_significance - 3.0, 0.0)
}

// Returns the matches with the best first. `names` and `holes` have an item for each reference.
pub fn gather(
  findings: [Finding],
  names: [Text],
  references: [PointSet],
  holes: [Holes],
  sites: PointSet,
  options: Options,
) -> List<Match> {
  proved require rules.are_sound_findings(findings, references, sites.points, options)

  proved require names.size == references.size, holes.size == references.size
  proved require every at, set in references { holes[at].are_for(set) }

  claim every found in result {
    rules.is_sound_match(found, references, sites.points, options)
  }

  claim every found in result { found.name == names[found.reference] }
  claim every found in result { found.coverage >= 0.0 }
  claim rules.has_fullest_first(result, references, sites.points, options.tolerance)

  picks = pick_matches(findings, references, sites, options)
  picks.map(pick => match_for(pick, findings, names, references, holes, sites.points, options))
}

fn match_for(
  pick: Pick,
  findings: [Finding],
  names: [Text],
  references: [PointSet],
  holes: [Holes],
  observed: [Point],
  options: Options,
) -> Match {
  proved require rules.are_sound_findings(findings, references, observed, options)
  proved require pick.is_fair(findings), are_fullest_first(findings, pick.warnings)
  proved require names.size == references.size, holes.size == references.size
  proved require every at, set in references { holes[at].are_for(set) }

  claim rules.is_sound_match(result, references, observed, options)
  claim result.name == names[result.reference] and result.coverage >= 0.0
  claim result.reference == findings[pick.best].reference
  claim identical(result.placement, findings[pick.best].placement)
  claim rules.has_fullest_warning_first(
    result,
    references[result.reference].points,
    observed,
    options.tolerance,
  )

  Finding { reference, placement, significance, .. } = findings[pick.best]
  alternatives = pick.warnings.map(id => {
    alternative_to(placement, findings[id].placement, references[reference].points, options)
  })

  prove every at, other in alternatives {
    rules.distinct_count(other.placement, references[reference].points, observed, options.tolerance)
      == findings[pick.warnings[at]].distinct_count
  }

  radius = coincidence_radius(options.tolerance) / placement.transform.scale()
  coverage = holes[reference].coverage(references[reference], placement.pairs, radius)
  Match { reference, name: names[reference], placement, significance, coverage, alternatives }
}

fn alternative_to(
  best: Placement,
  rival: Placement,
  reference: [Point],
  options: Options,
) -> Alternative {
  proved require every pair in rival.pairs { pair.reference < reference.size }

  claim identical(result.placement, rival)

  points = rival.pairs.map(pair => reference[pair.reference])
  radius = Circle.around(points).radius * rival.transform.scale()
  play = coincidence_radius(options.tolerance) / radius
  Alternative {
    symmetry: symmetry_between(best.transform, rival.transform, play),
    placement: rival,
  }
}

// Noise alone could change the scale by the share `play`, or the angle by that many radians.
fn symmetry_between(a: Transform, b: Transform, play: F64) -> Symmetry {
  if a.is_mirrored != b.is_mirrored { return :mirrored }
  if (a.scale() / b.scale()).ln().abs() > play { return :scaled }
  if distance(a.x_axis / a.scale(), b.x_axis / b.scale()) > play { :rotated } else { :shifted }
}

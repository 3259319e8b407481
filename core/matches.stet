// Turns a search's findings into the matches that a caller gets.

import ./findings { Finding, most_common }
import ./options { Options }
import ./placement { Placement }
import ./support { coincidence_radius }
import ./transform { Circle, Point, Transform, distance }

// One appearance of a reference among the observed points.
pub data Match {
  // The number that `Index.add` returned, and the name that it was given.
  reference: Size,
  name: Text,
  placement: Placement,
  // At n, about one search of unrelated points in 10^n would find as good a match, or fewer.
  significance: F64,
  // Warnings that the reference fits about as well in other ways, best first. If there are any, the
  // points alone don't say which way is right.
  alternatives: List<Alternative>,
}

// Another way to lay a match's reference over mostly the same observed points.
pub data Alternative { symmetry: Symmetry, placement: Placement }

// How an alternative differs from its match. It's the first of these that applies.
pub type Symmetry = mirrored | scaled | rotated | shifted

pub fn Match.is_ambiguous(self) -> Bool { not @alternatives.is_empty() }

// Whether a placement has enough pairs to be worth a warning, beside a better one on its points.
pub fn is_contender(pair_count: Size, best_count: Size, options: Options) -> Bool {
  F64(pair_count) / F64(best_count) >= options.alternative_share
}

// Returns the matches with the best first. A finding is a match unless better ones of its reference
// use half of its observed points or more. `names` has each reference's name.
pub fn gather(
  take findings: List<Finding>,
  names: [Text],
  observed: [Point],
  options: Options,
) -> List<Match> {
  findings.sort_by(finding => finding.rank())

  // For a reference and an observed point, the position of the first match that uses them.
  var owners = Map<(Size, Size), Size>(), matches = List<Match>()
  for finding in findings {
    Finding { reference, placement, significance } = finding
    rivals = placement.pairs.filter_map(pair => owners.get((reference, pair.observed)))
    if 2 * rivals.size >= placement.pairs.size and most_common(rivals) is some((rival, _)) {
      best = matches[rival].placement
      if is_contender(placement.pairs.size, best.pairs.size, options) {
        symmetry = symmetry_between(best, placement.transform, observed, options.tolerance)
        matches[rival].alternatives.push(Alternative { symmetry, placement })
      }
    } else {
      for pair in placement.pairs {
        _ = owners.get_or_insert((reference, pair.observed), matches.size)
      }

      matches.push(Match {
        reference,
        name: names[reference],
        placement,
        significance,
        alternatives: [],
      })
    }
  }

  matches
}

// A change of scale or angle counts if it moves the outermost pair by more than noise could.
fn symmetry_between(
  best: Placement,
  other: Transform,
  observed: [Point],
  tolerance: F64,
) -> Symmetry {
  radius = Circle.around(best.pairs.map(pair => observed[pair.observed])).radius
  noise = coincidence_radius(tolerance) / radius
  if other.is_mirrored != best.transform.is_mirrored { return :mirrored }
  if (other.scale() / best.transform.scale()).ln().abs() > noise { return :scaled }

  turn = distance(other.x_axis / other.scale(), best.transform.x_axis / best.transform.scale())
  if turn > noise { :rotated } else { :shifted }
}

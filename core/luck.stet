// Estimates how likely it is that unrelated points would fit as well as a placement's do.
//
// A placement faces each of these estimates that applies, and the lowest is its significance.
//
//     Estimate             Applies                         Error that it goes by
//     as_a_whole           always                          the placement's own
//     along_track          on a row or a ring              the placement's own
//     along_rows           on several rows                 its own, and again half a rounding step
//     rounded_along_track  rounded, on a row or a ring     half a rounding step
//     rounded_as_a_whole   rounded, exact, on no row or    half a rounding step
//                          ring, and held to a range
//
// Rounding and several rows are ignored where a fit is `beyond_doubt` even with them. And a clear
// view is spared some of what rounding would cost it, as the `lowest_if_rounded_` functions say.

import ./luck/estimates { beyond_doubt }
import ./luck/evidence { Evidence, Site }
import ./luck/odds { allowance }
import ./placement { Placement, Scene }
import ./point_set { PointSet }
import ./scales { ScaleRange }
import ./thinning { closest_of_repeats }
import ./transform { Circle }

// With up to this many points for each pair, it's quick to look at them all. With more, the sites
// within these shares of the placement's radius are tried first.
const few_points_per_pair = 8
const trial_radii = [0.001, 0.004, 0.016, 0.06, 0.25]

// A range whose ends are further apart than this says no more of the scale than none does.
const vague_ratio = 100.0

// With no range, a clear view of fewer pairs of whole numbers is often luck.
const many_clear_pairs = 7

// Estimates how many placements this good a search of unrelated points would find, and returns
// minus its logarithm to base 10. `choices` is how many reference points the search could start
// from. An answer that's under `floor` may really be further under it.
pub fn significance(
  scene: Scene,
  sites: PointSet,
  placement: Placement,
  choices: Size,
  floor: F64,
) -> F64 {
  require not placement.pairs.is_empty()
  proved require scene.has_pairs(placement.pairs), sites.points.size == scene.observed.points.size

  closest = closest_of_repeats(scene, placement, sites.member_of)

  // The factor keeps the farthest pair inside, even if the tolerance is lost in rounding.
  var extent = Circle.around(scene.observed_points(closest.pairs))
  extent.radius = extent.radius * (1.0 + 1e-12) + scene.tolerance

  evidence = Evidence(scene, sites, closest, extent, choices)
  paired = closest.pairs.map(pair => pair.observed)
  most = few_points_per_pair * placement.pairs.size
  observed = scene.observed.few_within(extent.center, extent.radius, most) else {
    // Each site only makes luck likelier, so a few of them are enough to refuse most wrong guesses.
    for share in trial_radii {
      var ids = scene.observed.within(extent.center, share * extent.radius)
      ids.extend(paired)
      sample = Set.of(ids.map(id => sites.member_of[id])).keys()
      at_best = estimates.as_a_whole(evidence, evidence.group_by_site(sample, paired, sites))
      if at_best < floor { return at_best }
    }

    scene.observed.within(extent.center, extent.radius)
  }

  nearby = evidence.group_by_site(observed, paired, sites)
  as_measured = lowest_as_measured(evidence, nearby, floor)
  if as_measured < floor { return as_measured }

  if scene.scales is some(scales) and scales.highest <= vague_ratio * scales.lowest {
    lower(as_measured, lowest_if_rounded_in_range(evidence, nearby, scales))
  } else {
    lower(as_measured, lowest_if_rounded_at_any_scale(evidence, nearby))
  }
}

fn lower(estimate: F64, other: F64?) -> F64 { min(estimate, other else estimate) }

// The cheapest comes first, and the rest are left out once one is under the `floor`.
fn lowest_as_measured(evidence: Evidence, sites: [Site], floor: F64) -> F64 {
  var lowest = estimates.as_a_whole(evidence, sites)
  if lowest < floor { return lowest }

  lowest = lower(lowest, estimates.along_track(evidence, sites))
  if lowest < floor { return lowest }

  lower(lowest, estimates.along_rows(evidence, sites, allowance(evidence, sites)))
}

// At a known scale one set's rounding grid lies on the other's, and an exact fit needs no more luck
// than one within half a step. It's none if that's no concern.
fn lowest_if_rounded_in_range(evidence: Evidence, sites: [Site], scales: ScaleRange) -> F64? {
  coarse = try evidence.coarsened(sites)

  // One grid lies on another in about as many ways as there are first pairs, at each simple ratio.
  ratios = if scales.is_narrow() { 1.0 } else { allowance(evidence, sites) }
  lowest = lowest_on_rounded_rows(coarse, sites, ratios)
    else if evidence.is_exact() { estimates.rounded_as_a_whole(coarse, sites) } else { return none }
  if lowest >= beyond_doubt { return none }
  if not evidence.is_clear_view(sites) { return lowest }

  // Luck seldom gives a clear view, so one counts for no less than it does without a range.
  free = evidence.without_range()
  as_measured = lowest_as_measured(free, sites, -F64.infinity())
  max(lowest, lower(as_measured, lowest_if_rounded_at_any_scale(free, sites)))
}

// With no range, it's only along rows that rounding grids agree often. Luck hardly ever pairs a
// whole set, or gives a clear view of many pairs.
fn lowest_if_rounded_at_any_scale(evidence: Evidence, sites: [Site]) -> F64? {
  count = sites.count(site => site.is_paired)
  if min(evidence.place_count, F64(evidence.site_count)) <= F64(count) { return none }
  if count >= many_clear_pairs and evidence.is_clear_view(sites) { return none }

  coarse = try evidence.coarsened(sites)
  lowest = try lowest_on_rounded_rows(coarse, sites, allowance(evidence, sites))
  if lowest >= beyond_doubt { none } else { lowest }
}

// It's none unless the pairs are on a track or on several rows.
fn lowest_on_rounded_rows(coarse: Evidence, sites: [Site], tries: F64) -> F64? {
  along_rows = estimates.along_rows(coarse, sites, tries)
  along_track = estimates.rounded_along_track(coarse, sites, tries) else return along_rows
  lower(along_track, along_rows)
}

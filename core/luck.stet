// Estimates how likely it is that unrelated points would fit as well as a placement's do.

import ./luck/evidence { Evidence, Site, paired_points }
import ./luck/odds {
  allowance, chance_of_partner, first_pairs, log_chance, log_chances_by, log_trials,
}
import ./luck/spread { scattered }
import ./luck/track { find_track, is_on_grid }
import ./placement { Placement, Scene }
import ./point_set { PointSet }
import ./thinning { closest_of_repeats }
import ./transform { Circle }

// With up to this many points for each pair, it's quick to look at them all. With more, the sites
// within these shares of the placement's radius are tried first.
const few_points_per_pair = 8
const trial_radii = [0.001, 0.004, 0.016, 0.06, 0.25]

// Rows that got no pair aren't seen, though luck could have used them. This allowance for that was
// set by searching unrelated sets with four rails.
const unseen_rows_allowance = 4.0

// A range whose ends are further apart than this says no more of the scale than none does.
const vague_ratio = 100.0

// With no range, a clear view of fewer pairs of whole numbers is often luck.
const many_clear_pairs = 7

// Rounding and several rows are ignored where they would explain a fit in under one search of 10 to
// this power.
const beyond_doubt = 6.0

// Estimates how many placements this good a search of unrelated points would find, and returns
// minus its logarithm to base 10. `choices` is how many reference points the search could start
// from. An answer that's under `floor` may really be further under it.
pub fn significance(
  scene: Scene,
  sites: PointSet,
  placement: Placement,
  choices: Size,
  floor: F64,
) -> F64 {
  require not placement.pairs.is_empty()
  proved require scene.has_pairs(placement.pairs), sites.points.size == scene.observed.points.size

  closest = closest_of_repeats(scene, placement, sites.member_of)

  // The factor keeps the farthest pair inside, even if the tolerance is lost in rounding.
  var extent = Circle.around(scene.observed_points(closest.pairs))
  extent.radius = extent.radius * (1.0 + 1e-12) + scene.tolerance

  evidence = Evidence(scene, sites, closest, extent, choices)
  paired = closest.pairs.map(pair => pair.observed)
  most = few_points_per_pair * placement.pairs.size
  observed = scene.observed.few_within(extent.center, extent.radius, most) else {
    // Each site only makes luck likelier, so a few of them are enough to refuse most wrong guesses.
    for share in trial_radii {
      var ids = scene.observed.within(extent.center, share * extent.radius)
      ids.extend(paired)
      sample = Set.of(ids.map(id => sites.member_of[id])).keys()
      at_best = significance_among(evidence, evidence.group_by_site(sample, paired, sites))
      if at_best < floor { return at_best }
    }

    scene.observed.within(extent.center, extent.radius)
  }

  nearby = evidence.group_by_site(observed, paired, sites)
  estimate = significance_in_any_layout(evidence, nearby, floor)
  if estimate < floor { return estimate }

  if_rounded = significance_if_rounded(evidence, nearby) else return estimate
  min(estimate, if_rounded)
}

fn significance_in_any_layout(evidence: Evidence, sites: [Site], floor: F64) -> F64 {
  as_a_whole = significance_among(evidence, sites)
  if as_a_whole < floor { return as_a_whole }

  along_track = min(as_a_whole, significance_along_track(evidence, sites) else as_a_whole)
  if along_track < floor { return along_track }

  min(
    along_track,
    significance_along_rows(evidence, sites, allowance(evidence, sites)) else along_track,
  )
}

// The significance if these were the only sites in the placement's extent, and all kept to the
// layout of its pairs.
fn significance_among(evidence: Evidence, sites: [Site]) -> F64 {
  log_all = log_chance(evidence, sites, evidence.spread.free_pairs(), evidence.site_count, site => {
    chance_of_partner(evidence, site, site.crowd, evidence.spread.width)
  })

  -(log_trials(evidence, sites, evidence.spread) + log_all)
}

// One lucky pair beside a row widens the layout, though the pairs along the row came as easily as
// ever. So this judges the sites on and off a track apart. It's none if a track adds nothing to
// that.
fn significance_along_track(evidence: Evidence, sites: [Site]) -> F64? {
  paired = paired_points(sites)
  track = try find_track(paired, evidence.points_nearby(sites), evidence.scene.tolerance)
  along = paired.filter(point => track.has(point))
  if along.size == paired.size and evidence.spread != scattered { return none }

  measured = track.measured_by(along, evidence.scene.tolerance)
  (log_on, log_off) = log_chances_by(evidence, measured, sites, measured.spread.free_pairs())
  -(log_trials(evidence, sites, measured.spread) + log_on + log_off)
}

// Once two of one set's rows lie on the other's, one pair fixes the transform, and the rest only
// have to be right in one direction. A search gets so many `tries` with each first pair. It's none
// unless the pairs are on several rows.
fn significance_along_rows(evidence: Evidence, sites: [Site], tries: F64) -> F64? {
  // A range of scales is no help, since rows may be a standard distance apart.
  log_tries = (first_pairs(evidence) * tries * unseen_rows_allowance).log10()
  log_at_worst = log_chance(
    evidence,
    sites,
    1,
    sites.size,
    site => chance_of_partner(evidence, site, site.crowd, 0.0),
  )
  if -(log_tries + log_at_worst) >= beyond_doubt { return none }

  // A grid has rows every way, and its luck is of another kind.
  paired = sites.filter(site => site.is_paired)
  on_grid = paired.count(
    site => is_on_grid(site.crowd.places.map(place => place.point), evidence.scene.tolerance)
  )
  if 2 * on_grid > paired.size { return none }

  rows = evidence.rows_through_pairs(sites)
  if rows.size < 2 { return none }

  on = sites.filter(site => rows.any(row => row.has(site.point)))
  log_on = log_chance(evidence, on, 1, on.size, site => {
    rows.filter(row => row.has(site.point)).sum(row => {
      chance_of_partner(evidence, site, site.crowd.on_same_side(row, site.point), row.spread.width)
    })
  })

  off = sites.filter(site => not rows.any(row => row.has(site.point)))
  log_off = log_chance(
    evidence,
    off,
    0,
    off.size,
    site => chance_of_partner(evidence, site, site.crowd, F64.infinity()),
  )
  -(log_tries + log_on + log_off)
}

// Rounded coordinates lie on a grid. At a known scale one set's grid lies on the other's, and an
// exact fit needs no more luck than one within half a step. It's none if that's no concern.
fn significance_if_rounded(evidence: Evidence, sites: [Site]) -> F64? {
  scales = evidence.scene.scales else return significance_of_rounded_rows(evidence, sites)
  if scales.highest > vague_ratio * scales.lowest {
    return significance_of_rounded_rows(evidence, sites)
  }

  coarse = try evidence.coarsened(sites)

  // One grid lies on another in about as many ways as there are first pairs, at each simple ratio.
  ratios = if scales.is_narrow() { 1.0 } else { allowance(evidence, sites) }
  on_grid = significance_on_grid_rows(coarse, sites, ratios)
    else if evidence.is_exact() { significance_on_grid(coarse, sites) } else { return none }
  if on_grid >= beyond_doubt { return none }
  if not evidence.is_clear_view(sites) { return on_grid }

  // Luck seldom gives a clear view, so one counts for no less than it does without a range.
  free = evidence.without_range()
  estimate = significance_in_any_layout(free, sites, -F64.infinity())
  max(on_grid, min(estimate, significance_of_rounded_rows(free, sites) else estimate))
}

// With no range, it's only along rows that grids agree often. Luck hardly ever pairs a whole set,
// or gives a clear view of many pairs.
fn significance_of_rounded_rows(evidence: Evidence, sites: [Site]) -> F64? {
  count = sites.count(site => site.is_paired)
  if min(evidence.place_count, F64(evidence.site_count)) <= F64(count) { return none }
  if count >= many_clear_pairs and evidence.is_clear_view(sites) { return none }

  on_grid =
    try significance_on_grid_rows(try evidence.coarsened(sites), sites, allowance(evidence, sites))
  if on_grid >= beyond_doubt { none } else { on_grid }
}

fn significance_on_grid(evidence: Evidence, sites: [Site]) -> F64 {
  log_all = log_chance(evidence, sites, 1, evidence.site_count, site => {
    chance_of_partner(evidence, site, site.crowd, F64.infinity())
  })

  -(first_pairs(evidence).log10() + log_all)
}

// It's none unless the pairs are on a track or on several rows.
fn significance_on_grid_rows(evidence: Evidence, sites: [Site], ratios: F64) -> F64? {
  along_rows = significance_along_rows(evidence, sites, ratios)
  track = find_track(paired_points(sites), evidence.points_around(sites), evidence.scene.tolerance)
    else return along_rows
  (log_on, log_off) = log_chances_by(evidence, track, sites, 1)
  along_track = -((first_pairs(evidence) * ratios).log10() + log_on + log_off)
  min(along_track, along_rows else along_track)
}

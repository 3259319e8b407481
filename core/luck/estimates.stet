// Five estimates of a placement's significance, each for one way that luck could have come by it.
// None calls another, and luck.stet chooses among them. One that doesn't apply is none.

import ./evidence { Evidence, Site, paired_points }
import ./odds { chance_of_partner, first_pairs, log_chance, log_chances_by, log_trials }
import ./spread { scattered, spread_of }
import ./track { find_track, is_on_grid }

// Rows that got no pair aren't seen, though luck could have used them. This allowance for that was
// set by searching unrelated sets with four rails.
const unseen_rows_allowance = 4.0

// Rounding and several rows are ignored where they would explain a fit in under one search of 10 to
// this power.
pub const beyond_doubt = 6.0

// As if these were the only sites in the placement's extent, and all were spread as its pairs are.
pub fn as_a_whole(evidence: Evidence, sites: [Site]) -> F64 {
  spread = evidence.spread
  log_all = log_chance(evidence, sites, spread.free_pairs(), evidence.site_count, site => {
    chance_of_partner(evidence, site, site.crowd, spread.width)
  })

  -(log_trials(evidence, sites, spread) + log_all)
}

// One lucky pair beside a row widens the spread, though the pairs along the row came as easily as
// ever. So this judges the sites on and off a track apart, if that tells more than `as_a_whole`.
pub fn along_track(evidence: Evidence, sites: [Site]) -> F64? {
  paired = paired_points(sites)
  track = try find_track(paired, evidence.points_nearby(sites), evidence.scene.tolerance)
  along = paired.filter(point => track.has(point))
  if along.size == paired.size and evidence.spread != scattered { return none }

  spread = spread_of(along, evidence.scene.tolerance)
  (log_on, log_off) = log_chances_by(evidence, track.filled_by(spread), sites, spread.free_pairs())
  -(log_trials(evidence, sites, spread) + log_on + log_off)
}

// Once two of one set's rows lie on the other's, one pair fixes the transform, and the rest only
// have to be right in one direction. A search gets so many `tries` with each first pair.
pub fn along_rows(evidence: Evidence, sites: [Site], tries: F64) -> F64? {
  // A range of scales is no help, since rows may be a standard distance apart.
  log_tries = (first_pairs(evidence) * tries * unseen_rows_allowance).log10()
  log_at_worst = log_chance(evidence, sites, 1, sites.size, site => {
    chance_of_partner(evidence, site, site.crowd, 0.0)
  })

  if -(log_tries + log_at_worst) >= beyond_doubt or is_mostly_a_grid(evidence, sites) {
    return none
  }

  rows = evidence.rows_through_pairs(sites)
  if rows.size < 2 { return none }

  on = sites.filter(site => rows.any(row => row.has(site.point)))
  log_on = log_chance(evidence, on, 1, on.size, site => {
    rows.filter(row => row.has(site.point)).sum(row => {
      chance_of_partner(evidence, site, site.crowd.on_same_side(row, site.point), row.filled_width)
    })
  })

  off = sites.filter(site => not rows.any(row => row.has(site.point)))
  log_off = log_chance(evidence, off, 0, off.size, site => {
    chance_of_partner(evidence, site, site.crowd, F64.infinity())
  })

  -(log_tries + log_on + log_off)
}

// A regular grid has rows every way, and its luck is of another kind.
fn is_mostly_a_grid(evidence: Evidence, sites: [Site]) -> Bool {
  paired = sites.filter(site => site.is_paired)
  on_grid = paired.count(site => {
    is_on_grid(site.crowd.places.map(place => place.point), evidence.scene.tolerance)
  })

  2 * on_grid > paired.size
}

// Rounded coordinates lie on a fine grid. Once one set's lies on the other's, one pair fixes the
// transform. The evidence has to be `coarsened`.
pub fn rounded_as_a_whole(evidence: Evidence, sites: [Site]) -> F64 {
  log_all = log_chance(evidence, sites, 1, evidence.site_count, site => {
    chance_of_partner(evidence, site, site.crowd, F64.infinity())
  })

  -(first_pairs(evidence).log10() + log_all)
}

// The same for pairs that are on a track, with so many `tries` for each first pair.
pub fn rounded_along_track(evidence: Evidence, sites: [Site], tries: F64) -> F64? {
  around = evidence.points_around(sites)
  track = try find_track(paired_points(sites), around, evidence.scene.tolerance)
  (log_on, log_off) = log_chances_by(evidence, track, sites, 1)
  -((first_pairs(evidence) * tries).log10() + log_on + log_off)
}

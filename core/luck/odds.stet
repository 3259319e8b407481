// The two factors of every estimate: how many tries a search gets, and the chance that one of them
// pairs so many points.

import ../coincidence { coincidence_radius, finest_error, sites_of }
import ../transform { Circle, distance }
import ./crowd { Crowd }
import ./evidence { Evidence, Site }
import ./spread { Spread }
import ./track { Track }

// A narrow range of scales keeps this many percent of the lucky fits for each percent of its width.
const luck_per_width = 2.0

// How many ways there are to pair one of the search's reference points with a site.
pub fn first_pairs(evidence: Evidence) -> F64 { evidence.choices * F64(evidence.site_count) }

// The logarithm of how many tries a search gets at a placement among these sites.
pub fn log_trials(evidence: Evidence, sites: [Site], spread: Spread) -> F64 {
  firsts = first_pairs(evidence)
  seconds = F64(sites.size) * evidence.places_nearby / 2.0
  transforms = if spread.ring is none { firsts * seconds } else { firsts }
  (transforms * allowance(evidence, sites) * share_in_range(evidence, sites, spread)).log10()
}

// A search also gets to choose how far its pairs reach, and how the fit spreads their errors. This
// allowance for that was set by searching unrelated sets. It's 1 if no point is left over.
pub fn allowance(evidence: Evidence, sites: [Site]) -> F64 {
  count = sites.count(site => site.is_paired)
  spare = (evidence.choices - F64(count - 1)) * F64(evidence.site_count - count + 1)
  min(F64(count).powi(2), spare)
}

// The share of lucky fits like this one that the range of scales lets through.
fn share_in_range(evidence: Evidence, sites: [Site], spread: Spread) -> F64 {
  scales = evidence.scene.scales else return 1.0

  // A fit from just beyond either end gets in too, with larger errors.
  play = max(evidence.error, finest_error(evidence.scene.tolerance)) / evidence.radius
  width = (scales.highest / scales.lowest).ln() + 2.0 * play
  share = (luck_per_width * width).tanh()

  // If the sets have a ring, it may be a standard size, and then all its lucky fits are in range.
  // It's the unpaired points that show a ring, since any rectangle's corners are on a circle.
  Circle { center, radius } = spread.ring else return share
  on_ring = evidence.points_nearby(sites).filter(point => {
    (distance(point, center) - radius).abs() <= coincidence_radius(evidence.scene.tolerance)
  })

  spots = sites_of(on_ring, evidence.scene.tolerance).member_count()
  max(share, share_left(F64(spots), sites.count(site => site.is_paired)))
}

// The logarithm of a bound on the chance that luck pairs as many of these sites, beyond
// `free_pairs`. They're some of `site_count`. One crowded site can swamp the sum of their chances,
// so this also tries granting the likeliest sites their pairs, and keeps the lowest bound.
pub fn log_chance(
  evidence: Evidence,
  sites: [Site],
  free_pairs: Size,
  site_count: Size,
  chance_of: fn(Site) -> F64,
) -> F64 {
  var chances = sites.map(chance_of)
  chances.sort_by(chance => chance)
  needed = max(sites.count(site => site.is_paired) - free_pairs, 0)
  var total = chances[..chances.size - needed].sum(), log_ways = 0.0, lowest = 0.0
  for at, chance in chances.last_items(needed) {
    // Each pair is drawn from the points that are left, and their order doesn't matter.
    used = free_pairs + at
    drawn = F64(at + 1)
    left = share_left(evidence.place_count, used) * share_left(F64(site_count), used)
    log_ways += (left / drawn).log10()
    total += chance
    lowest = min(lowest, log_ways + drawn * total.log10())
  }

  lowest
}

// The `log_chance` of the sites on the track, and of those off it.
pub fn log_chances_by(
  evidence: Evidence,
  track: Track,
  sites: [Site],
  free_pairs: Size,
) -> (F64, F64) {
  on = sites.filter(site => track.has(site.point))
  log_on = log_chance(evidence, on, free_pairs, on.size, site => {
    crowd = site.crowd.on_same_side(track, site.point)
    chance_of_partner(evidence, site, crowd, track.filled_width)
  })

  off = sites.filter(site => not track.has(site.point))
  log_off = log_chance(evidence, off, 0, off.size, site => {
    chance_of_partner(evidence, site, site.crowd.on_same_side(track, site.point), F64.infinity())
  })

  (log_on, log_off)
}

fn share_left(count: F64, used: Int) -> F64 { 1.0 - F64(used) / count }

// The chance that a site has a partner by luck, if its crowd keeps to a strip of this width. Each
// sighting and each copy is another chance, until they fill the spot that they're spread over.
pub fn chance_of_partner(evidence: Evidence, site: Site, crowd: Crowd, width: F64) -> F64 {
  finest = finest_error(evidence.scene.tolerance)
  single = crowd.share_within(max(evidence.error, finest), width)
  chance = crowd.places.sum(place => {
    tries = F64(site.sightings) * F64(place.copies)
    if tries == 1.0 { return single }

    spot = max(evidence.error + site.spread + place.spread, finest)
    min(tries * single, crowd.share_within(spot, width))
  })

  min(1.0, chance)
}

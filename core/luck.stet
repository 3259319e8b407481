// Estimates how likely it is that unrelated points would fit as well as a placement's do.

import ./coincidence { coincidence_radius, finest_error, sites_of }
import ./luck/crowd { Crowd }
import ./luck/places { count_all_places, count_places }
import ./luck/rounding { rounding_step }
import ./luck/spread { Spread, scattered, spread_of }
import ./luck/track { Track, find_rows, find_track, is_on_grid, track_through }
import ./placement { Placement, Scene }
import ./point_set { PointSet }
import ./sweep { max_large_side }
import ./thinning { closest_of_repeats }
import ./transform { Circle, Point, Transform, distance }

// With up to this many points for each pair, it's quick to look at them all. With more, the sites
// within these shares of the placement's radius are tried first.
const few_points_per_pair = 8
const trial_radii = [0.001, 0.004, 0.016, 0.06, 0.25]

// How many of each set's points around a placement can show its rows, beside those in its extent.
const row_sample = 64

// Rows that got no pair aren't seen, though luck could have used them. This allowance for that was
// set by searching unrelated sets with four rails.
const unseen_rows_allowance = 4.0

// A narrow range of scales keeps this many percent of the lucky fits for each percent of its width.
const luck_per_width = 2.0

// The sets don't keep to a track that has under this share of the points in a placement's extent.
const max_lone_share = 0.25

// A range whose ends are further apart than this says no more of the scale than none does.
const vague_ratio = 100.0

// With no range, a clear view of fewer pairs of whole numbers is often luck.
const many_clear_pairs = 7

// Rounding and several rows are ignored where they would explain a fit in under one search of 10 to
// this power.
const beyond_doubt = 6.0

// Estimates how many placements this good a search of unrelated points would find, and returns
// minus its logarithm to base 10. `choices` is how many reference points the search could start
// from. An answer that's under `floor` may really be further under it.
pub fn significance(
  scene: Scene,
  sites: PointSet,
  placement: Placement,
  choices: Size,
  floor: F64,
) -> F64 {
  require not placement.pairs.is_empty()
  proved require scene.has_pairs(placement.pairs), sites.points.size == scene.observed.points.size

  closest = closest_of_repeats(scene, placement, sites.member_of)

  // The factor keeps the farthest pair inside, even if the tolerance is lost in rounding.
  var extent = Circle.around(scene.observed_points(closest.pairs))
  extent.radius = extent.radius * (1.0 + 1e-12) + scene.tolerance

  fit = Fit(scene, sites, closest, extent, choices)
  paired = closest.pairs.map(pair => pair.observed)
  most = few_points_per_pair * placement.pairs.size
  observed = scene.observed.few_within(extent.center, extent.radius, most) else {
    // Each site only makes luck likelier, so a few of them are enough to refuse most wrong guesses.
    for share in trial_radii {
      var ids = scene.observed.within(extent.center, share * extent.radius)
      ids.extend(paired)
      sample = Set.of(ids.map(id => sites.member_of[id])).keys()
      at_best = fit.significance_among(fit.group_by_site(sample, paired, sites))
      if at_best < floor { return at_best }
    }

    scene.observed.within(extent.center, extent.radius)
  }

  nearby = fit.group_by_site(observed, paired, sites)
  estimate = fit.significance_in_any_layout(nearby, floor)
  if estimate < floor { return estimate }

  if_rounded = fit.significance_if_rounded(nearby) else return estimate
  min(estimate, if_rounded)
}

// Observed points that coincide, and how far they're spread.
type Site { point: Point, sightings: Size, spread: F64, is_paired: Bool, crowd: Crowd }

fn paired_points(sites: [Site]) -> List<Point> {
  sites.filter(site => site.is_paired).map(site => site.point)
}

fn Fit.group_by_site(self, observed: [Size], paired: [Size], sites: PointSet) -> List<Site> {
  proved require sites.has_ids(observed), sites.has_ids(paired)

  paired_sites = Set.of(paired.map(id => sites.member_of[id]))
  by_site = observed.group_by(id => sites.member_of[id])
  if paired_sites.size > by_site.size {
    panic("the circle around the paired points holds them all")
  }

  by_site.map((site, sightings) => Site {
    point: sites.points[site],
    sightings: sightings.size,
    spread: Circle.around(sightings.map(id => sites.points[id])).radius,
    is_paired: paired_sites.has(site),
    crowd: Crowd(@scene, @transform, sites.points[site]),
  })
}

// What luck would have to explain about a placement. Points and lengths are as observed.
type Fit {
  scene: Scene,
  transform: Transform,
  error: F64,
  radius: F64,
  spread: Spread,
  // The reference's points in the placement's extent.
  references: List<Size>,
  // How many places those make, and the whole reference, and all that the search could start from.
  places_nearby: F64,
  place_count: F64,
  choices: F64,
  site_count: Size,
}
  claim @scene.reference.has_ids(@references)

fn Fit.new(
  scene: Scene,
  sites: PointSet,
  placement: Placement,
  extent: Circle,
  choices: Size,
) -> Fit {
  require not placement.pairs.is_empty()
  proved require scene.has_pairs(placement.pairs)

  transform = placement.transform
  inverse = transform.inverse()
  references = scene.reference.within(inverse.apply(extent.center), extent.radius * inverse.scale())

  // An estimate could come out under the number of places that are paired.
  place_count = max(count_all_places(scene, transform), F64(placement.pairs.size))
  paired = scene.observed_points(placement.pairs)
  var fit = Fit {
    scene,
    transform,
    error: placement.max_error(),
    radius: extent.radius,
    spread: spread_of(paired, scene.tolerance),
    references,
    places_nearby: count_places(scene, transform, references),
    place_count,
    choices: F64(choices - scene.reference.member_count()) + place_count,
    site_count: sites.member_count(),
  }

  if fit.is_alone_on_track(paired, sites, extent) { fit.spread = scattered }
  fit
}

// Whether the pairs are in a row or a ring, but few of the points between them are. Only a sweep is
// likely to find such pairs.
fn Fit.is_alone_on_track(self, paired: [Point], sites: PointSet, extent: Circle) -> Bool {
  if not (@scene.scales is some(scales) and scales.is_narrow()) { return false }

  track = track_through(paired, @scene.tolerance) else return false
  ids = sites.few_within(extent.center, extent.radius, max_large_side) else return false
  between = ids.map(id => sites.points[id]) + @references_nearby()
  F64(between.count(point => track.has(point))) < max_lone_share * F64(between.size)
}

fn Fit.significance_in_any_layout(self, sites: [Site], floor: F64) -> F64 {
  as_a_whole = @significance_among(sites)
  if as_a_whole < floor { return as_a_whole }

  along_track = min(as_a_whole, @significance_along_track(sites) else as_a_whole)
  if along_track < floor { return along_track }

  min(along_track, @significance_along_rows(sites, @allowance(sites)) else along_track)
}

// The significance if these were the only sites in the placement's extent, and all kept to the
// layout of its pairs.
fn Fit.significance_among(self, sites: [Site]) -> F64 {
  log_chance = @log_chance(sites, @spread.free_pairs(), @site_count, site => {
    @chance_of_partner(site, site.crowd, @spread.width)
  })

  -(@log_trials(sites, @spread) + log_chance)
}

// One lucky pair beside a row widens the layout, though the pairs along the row came as easily as
// ever. So this judges the sites on and off a track apart. It's none if a track adds nothing to
// that.
fn Fit.significance_along_track(self, sites: [Site]) -> F64? {
  paired = paired_points(sites)
  track = try find_track(paired, @points_nearby(sites), @scene.tolerance)
  along = paired.filter(point => track.has(point))
  if along.size == paired.size and @spread != scattered { return none }

  measured = track.measured_by(along, @scene.tolerance)
  (log_on, log_off) = @log_chances_by(measured, sites, measured.spread.free_pairs())
  -(@log_trials(sites, measured.spread) + log_on + log_off)
}

// Their `log_chance` on the track, and off it.
fn Fit.log_chances_by(self, track: Track, sites: [Site], free_pairs: Size) -> (F64, F64) {
  on = sites.filter(site => track.has(site.point))
  log_on = @log_chance(on, free_pairs, on.size, site => {
    @chance_of_partner(site, site.crowd.on_same_side(track, site.point), track.spread.width)
  })

  off = sites.filter(site => not track.has(site.point))
  log_off = @log_chance(off, 0, off.size, site => {
    @chance_of_partner(site, site.crowd.on_same_side(track, site.point), F64.infinity())
  })

  (log_on, log_off)
}

// Once two of one set's rows lie on the other's, one pair fixes the transform, and the rest only
// have to be right in one direction. A search gets so many `tries` with each first pair. It's none
// unless the pairs are on several rows.
fn Fit.significance_along_rows(self, sites: [Site], tries: F64) -> F64? {
  // A range of scales is no help, since rows may be a standard distance apart.
  log_trials = (@first_pairs() * tries * unseen_rows_allowance).log10()
  log_at_worst =
    @log_chance(sites, 1, sites.size, site => @chance_of_partner(site, site.crowd, 0.0))
  if -(log_trials + log_at_worst) >= beyond_doubt { return none }

  // A grid has rows every way, and its luck is of another kind.
  paired = sites.filter(site => site.is_paired)
  on_grid =
    paired.count(site => is_on_grid(site.crowd.places.map(place => place.point), @scene.tolerance))
  if 2 * on_grid > paired.size { return none }

  rows = @rows_through_pairs(sites)
  if rows.size < 2 { return none }

  on = sites.filter(site => rows.any(row => row.has(site.point)))
  log_on = @log_chance(on, 1, on.size, site => {
    rows.filter(row => row.has(site.point)).sum(row => {
      @chance_of_partner(site, site.crowd.on_same_side(row, site.point), row.spread.width)
    })
  })

  off = sites.filter(site => not rows.any(row => row.has(site.point)))
  log_off =
    @log_chance(off, 0, off.size, site => @chance_of_partner(site, site.crowd, F64.infinity()))
  -(log_trials + log_on + log_off)
}

// A row has to show between the pairs, or else in both sets, since any rectangle lines up with its
// copies in a tray of parts.
fn Fit.rows_through_pairs(self, sites: [Site]) -> List<Track> {
  Scene { reference, observed, tolerance, .. } = @scene
  paired = paired_points(sites)
  center = Circle.around(paired).center
  between = @points_nearby(sites)
  seen = observed.nearest(center, row_sample).map(near => observed.points[near.id])
  known = reference.nearest(@transform.inverse().apply(center), row_sample)
    .map(near => @transform.apply(reference.points[near.id]))

  around = between + seen + known
  find_rows(paired, around, tolerance).filter_map(track => {
    is_shown = track.has_unpaired(between, paired, tolerance)
      or (track.has_unpaired(seen, paired, tolerance)
        and track.has_unpaired(known, paired, tolerance))
    on = around.filter(point => track.has(point))
    if not is_shown or on.is_empty() { return none }

    track.measured_by(on, tolerance)
  })
}

// Rounded coordinates lie on a grid. At a known scale one set's grid lies on the other's, and an
// exact fit needs no more luck than one within half a step. It's none if that's no concern.
fn Fit.significance_if_rounded(self, sites: [Site]) -> F64? {
  scales = @scene.scales else return @significance_of_rounded_rows(sites)
  if scales.highest > vague_ratio * scales.lowest { return @significance_of_rounded_rows(sites) }

  coarse = try @coarsened(sites)

  // One grid lies on another in about as many ways as there are first pairs, at each simple ratio.
  ratios = if scales.is_narrow() { 1.0 } else { @allowance(sites) }
  on_grid = coarse.significance_on_grid_rows(sites, ratios)
    else if @is_exact() { coarse.significance_on_grid(sites) } else { return none }
  if on_grid >= beyond_doubt { return none }
  if not @is_clear_view(sites) { return on_grid }

  // Luck seldom gives a clear view, so one counts for no less than it does without a range.
  free = Fit { ..self, scene: Scene { ..@scene, scales: none } }
  estimate = free.significance_in_any_layout(sites, -F64.infinity())
  max(on_grid, min(estimate, free.significance_of_rounded_rows(sites) else estimate))
}

// With no range, it's only along rows that grids agree often. Luck hardly ever pairs a whole set,
// or gives a clear view of many pairs.
fn Fit.significance_of_rounded_rows(self, sites: [Site]) -> F64? {
  count = sites.count(site => site.is_paired)
  if min(@place_count, F64(@site_count)) <= F64(count) { return none }
  if count >= many_clear_pairs and @is_clear_view(sites) { return none }

  on_grid = try (try @coarsened(sites)).significance_on_grid_rows(sites, @allowance(sites))
  if on_grid >= beyond_doubt { none } else { on_grid }
}

// Whether it pairs at least half of the smaller set, and half of each set's points in its extent.
fn Fit.is_clear_view(self, sites: [Site]) -> Bool {
  most = 2.0 * F64(sites.count(site => site.is_paired))
  min(@place_count, F64(@site_count)) <= most and max(@places_nearby, F64(sites.size)) <= most
}

fn Fit.is_exact(self) -> Bool { @error <= finest_error(@scene.tolerance) }

// This fit with an error of half a step, if its own is less and may be owed to rounding.
fn Fit.coarsened(self, sites: [Site]) -> Fit? {
  Scene { reference, observed, tolerance, .. } = @scene
  scale = @transform.scale()
  of_observed = rounding_step(observed, tolerance, scale)
  of_reference = rounding_step(reference, tolerance / scale, 1.0 / scale).map(step => step * scale)

  // It's the more crowded set whose points the other's have to land on.
  if @is_exact() {
    step = try if F64(sites.size) > @places_nearby { of_observed } else { of_reference }
    return Fit { ..self, error: step / 2.0 }
  }

  // If both are rounded, each row may fit exactly though the whole doesn't.
  error = min(try of_observed, try of_reference) / 2.0
  if error > @error { Fit { ..self, error } } else { none }
}

fn Fit.significance_on_grid(self, sites: [Site]) -> F64 {
  log_chance = @log_chance(sites, 1, @site_count, site => {
    @chance_of_partner(site, site.crowd, F64.infinity())
  })

  -(@first_pairs().log10() + log_chance)
}

// It's none unless the pairs are on a track or on several rows.
fn Fit.significance_on_grid_rows(self, sites: [Site], ratios: F64) -> F64? {
  along_rows = @significance_along_rows(sites, ratios)
  track =
    find_track(paired_points(sites), @points_around(sites), @scene.tolerance) else return along_rows
  (log_on, log_off) = @log_chances_by(track, sites, 1)
  along_track = -((@first_pairs() * ratios).log10() + log_on + log_off)
  min(along_track, along_rows else along_track)
}

fn Fit.first_pairs(self) -> F64 { @choices * F64(@site_count) }

// These sites, and the reference's points in the placement's extent.
fn Fit.points_nearby(self, sites: [Site]) -> List<Point> {
  sites.map(site => site.point) + @references_nearby()
}

// A short run of pairs may have the rest of its row outside their extent.
fn Fit.points_around(self, sites: [Site]) -> List<Point> {
  crowds = sites.filter(site => site.is_paired).flat_map(site => site.crowd.places)
  @points_nearby(sites) + crowds.map(place => place.point)
}

fn Fit.references_nearby(self) -> List<Point> {
  @references.map(id => @transform.apply(@scene.reference.points[id]))
}

// The logarithm of how many tries a search gets at a placement among these sites.
fn Fit.log_trials(self, sites: [Site], spread: Spread) -> F64 {
  first_pairs = @first_pairs()
  second_pairs = F64(sites.size) * @places_nearby / 2.0
  transforms = if spread.ring is none { first_pairs * second_pairs } else { first_pairs }
  (transforms * @allowance(sites) * @share_in_range(sites, spread)).log10()
}

// A search also gets to choose how far its pairs reach, and how the fit spreads their errors. This
// allowance for that was set by searching unrelated sets. It's 1 if no point is left over.
fn Fit.allowance(self, sites: [Site]) -> F64 {
  count = sites.count(site => site.is_paired)
  spare = (@choices - F64(count - 1)) * F64(@site_count - count + 1)
  min(F64(count).powi(2), spare)
}

// The share of lucky fits like this one that the range of scales lets through.
fn Fit.share_in_range(self, sites: [Site], spread: Spread) -> F64 {
  scales = @scene.scales else return 1.0

  // A fit from just beyond either end gets in too, with larger errors.
  play = max(@error, finest_error(@scene.tolerance)) / @radius
  width = (scales.highest / scales.lowest).ln() + 2.0 * play
  share = (luck_per_width * width).tanh()

  // If the sets have a ring, it may be a standard size, and then all its lucky fits are in range.
  // It's the unpaired points that show a ring, since any rectangle's corners are on a circle.
  Circle { center, radius } = spread.ring else return share
  on_ring = @points_nearby(sites).filter(point => {
    (distance(point, center) - radius).abs() <= coincidence_radius(@scene.tolerance)
  })

  spots = sites_of(on_ring, @scene.tolerance).member_count()
  max(share, share_left(F64(spots), sites.count(site => site.is_paired)))
}

// The logarithm of a bound on the chance that luck pairs as many of these sites, beyond
// `free_pairs`. They're some of `site_count`. One crowded site can swamp the sum of their chances,
// so this also tries granting the likeliest sites their pairs, and keeps the lowest bound.
fn Fit.log_chance(
  self,
  sites: [Site],
  free_pairs: Size,
  site_count: Size,
  chance_of: fn(Site) -> F64,
) -> F64 {
  var chances = sites.map(chance_of)
  chances.sort_by(chance => chance)
  needed = max(sites.count(site => site.is_paired) - free_pairs, 0)
  var total = chances[..chances.size - needed].sum(), log_ways = 0.0, lowest = 0.0
  for at, chance in chances.last_items(needed) {
    // Each pair is drawn from the points that are left, and their order doesn't matter.
    used = free_pairs + at
    drawn = F64(at + 1)
    left = share_left(@place_count, used) * share_left(F64(site_count), used)
    log_ways += (left / drawn).log10()
    total += chance
    lowest = min(lowest, log_ways + drawn * total.log10())
  }

  lowest
}

fn share_left(count: F64, used: Int) -> F64 { 1.0 - F64(used) / count }

// The chance that a site has a partner by luck, if its crowd keeps to a strip of this width. Each
// sighting and each copy is another chance, until they fill the spot that they're spread over.
fn Fit.chance_of_partner(self, site: Site, crowd: Crowd, width: F64) -> F64 {
  finest = finest_error(@scene.tolerance)
  single = crowd.share_within(max(@error, finest), width)
  chance = crowd.places.sum(place => {
    tries = F64(site.sightings) * F64(place.copies)
    if tries == 1.0 { return single }

    min(tries * single, crowd.share_within(max(@error + site.spread + place.spread, finest), width))
  })

  min(1.0, chance)
}

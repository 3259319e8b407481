// What there is to go on in judging a placement: its error, and the points of both sets around it.

import ../coincidence { finest_error }
import ../placement { Placement, Scene }
import ../point_set { PointSet }
import ../sweep { max_large_side }
import ../transform { Circle, Point, Transform }
import ./crowd { Crowd }
import ./places { count_all_places, count_places }
import ./rounding { rounding_step }
import ./spread { Spread, scattered, spread_of }
import ./track { Track, find_rows, track_through }

// The sets don't keep to a track that has under this share of the points in a placement's extent.
const max_lone_share = 0.25

// How many of each set's points around a placement can show its rows, beside those in its extent.
const row_sample = 64

// What luck would have to explain about a placement. Points and lengths are as observed.
pub type Evidence {
  pub readonly scene: Scene,
  transform: Transform,
  pub readonly error: F64,
  // The radius of its extent, which is a circle that holds its pairs.
  pub readonly radius: F64,
  pub readonly spread: Spread,
  // The reference's points in the placement's extent.
  references: List<Size>,
  // How many places those make, and the whole reference, and all that the search could start from.
  pub readonly places_nearby: F64,
  pub readonly place_count: F64,
  pub readonly choices: F64,
  pub readonly site_count: Size,
}
  claim @scene.reference.has_ids(@references)

pub fn Evidence.new(
  scene: Scene,
  sites: PointSet,
  placement: Placement,
  extent: Circle,
  choices: Size,
) -> Evidence {
  require not placement.pairs.is_empty()
  proved require scene.has_pairs(placement.pairs)

  transform = placement.transform
  inverse = transform.inverse()
  references = scene.reference.within(inverse.apply(extent.center), extent.radius * inverse.scale())

  // An estimate could come out under the number of places that are paired.
  place_count = max(count_all_places(scene, transform), F64(placement.pairs.size))
  paired = scene.observed_points(placement.pairs)
  var evidence = Evidence {
    scene,
    transform,
    error: placement.max_error(),
    radius: extent.radius,
    spread: spread_of(paired, scene.tolerance),
    references,
    places_nearby: count_places(scene, transform, references),
    place_count,
    choices: F64(choices - scene.reference.member_count()) + place_count,
    site_count: sites.member_count(),
  }

  if evidence.is_alone_on_track(paired, sites, extent) { evidence.spread = scattered }
  evidence
}

// Whether the pairs are in a row or a ring, but few of the points between them are. Only a sweep is
// likely to find such pairs.
fn Evidence.is_alone_on_track(self, paired: [Point], sites: PointSet, extent: Circle) -> Bool {
  if not (@scene.scales is some(scales) and scales.is_narrow()) { return false }

  track = track_through(paired, @scene.tolerance) else return false
  ids = sites.few_within(extent.center, extent.radius, max_large_side) else return false
  between = ids.map(id => sites.points[id]) + @references_nearby()
  F64(between.count(point => track.has(point))) < max_lone_share * F64(between.size)
}

// A site in the placement's extent, and how far its sightings are spread.
pub data Site { point: Point, sightings: Size, spread: F64, is_paired: Bool, crowd: Crowd }

pub fn paired_points(sites: [Site]) -> List<Point> {
  sites.filter(site => site.is_paired).map(site => site.point)
}

pub fn Evidence.group_by_site(
  self,
  observed: [Size],
  paired: [Size],
  sites: PointSet,
) -> List<Site> {
  proved require sites.has_ids(observed), sites.has_ids(paired)

  paired_sites = Set.of(paired.map(id => sites.member_of[id]))
  by_site = observed.group_by(id => sites.member_of[id])
  if paired_sites.size > by_site.size {
    panic("the circle around the paired points holds them all")
  }

  by_site.map((site, sightings) => Site {
    point: sites.points[site],
    sightings: sightings.size,
    spread: Circle.around(sightings.map(id => sites.points[id])).radius,
    is_paired: paired_sites.has(site),
    crowd: Crowd(@scene, @transform, sites.points[site]),
  })
}

// These sites, and the reference's points in the placement's extent.
pub fn Evidence.points_nearby(self, sites: [Site]) -> List<Point> {
  sites.map(site => site.point) + @references_nearby()
}

// A short run of pairs may have the rest of its row outside their extent.
pub fn Evidence.points_around(self, sites: [Site]) -> List<Point> {
  crowds = sites.filter(site => site.is_paired).flat_map(site => site.crowd.places)
  @points_nearby(sites) + crowds.map(place => place.point)
}

fn Evidence.references_nearby(self) -> List<Point> {
  @references.map(id => @transform.apply(@scene.reference.points[id]))
}

// A row has to show between the pairs, or else in both sets, since any rectangle lines up with its
// copies in a tray of parts.
pub fn Evidence.rows_through_pairs(self, sites: [Site]) -> List<Track> {
  Scene { reference, observed, tolerance, .. } = @scene
  paired = paired_points(sites)
  center = Circle.around(paired).center
  between = @points_nearby(sites)
  seen = observed.nearest(center, row_sample).map(near => observed.points[near.id])
  known = reference.nearest(@transform.inverse().apply(center), row_sample)
    .map(near => @transform.apply(reference.points[near.id]))

  around = between + seen + known
  find_rows(paired, around, tolerance).filter_map(track => {
    is_shown = track.has_unpaired(between, paired, tolerance)
      or (track.has_unpaired(seen, paired, tolerance)
        and track.has_unpaired(known, paired, tolerance))
    on = around.filter(point => track.has(point))
    if not is_shown or on.is_empty() { return none }

    track.filled_by(spread_of(on, tolerance))
  })
}

// Whether it pairs at least half of the smaller set, and half of each set's points in its extent.
pub fn Evidence.is_clear_view(self, sites: [Site]) -> Bool {
  most = 2.0 * F64(sites.count(site => site.is_paired))
  min(@place_count, F64(@site_count)) <= most and max(@places_nearby, F64(sites.size)) <= most
}

pub fn Evidence.is_exact(self) -> Bool { @error <= finest_error(@scene.tolerance) }

// This evidence with an error of half a step, if its own is less and may be owed to rounding.
pub fn Evidence.coarsened(self, sites: [Site]) -> Evidence? {
  Scene { reference, observed, tolerance, .. } = @scene
  scale = @transform.scale()
  of_observed = rounding_step(observed, tolerance, scale)
  of_reference = rounding_step(reference, tolerance / scale, 1.0 / scale).map(step => step * scale)

  // It's the more crowded set whose points the other's have to land on.
  if @is_exact() {
    step = try if F64(sites.size) > @places_nearby { of_observed } else { of_reference }
    return Evidence { ..self, error: step / 2.0 }
  }

  // If both are rounded, each row may fit exactly though the whole doesn't.
  error = min(try of_observed, try of_reference) / 2.0
  if error > @error { Evidence { ..self, error } } else { none }
}

pub fn Evidence.without_range(self) -> Evidence {
  Evidence { ..self, scene: Scene { ..@scene, scales: none } }
}

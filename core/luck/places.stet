// Merges the reference points that coincide at a transform's scale into places. An index can't do
// that, since it doesn't know the scale.

import ../coincidence { coincidence_radius, finest_error, max_copies }
import ../placement { Scene }
import ../point_set { SampleSize, evenly_spaced }
import ../transform { Point, Transform, distance }

// How many of this many points are looked at for copies. Every guess pays for that, so it's all of
// a small part's, where each one matters, and only a few of a larger set's.
fn sample_size(count: Size) -> SampleSize {
  if count <= 36 { count } else { 8 }
}

// Its point and the radius that its copies are spread over are as they would be observed. Copies
// that are too close to tell apart count as one.
pub data Place { point: Point, copies: Size = 1, spread: F64 = 0.0 }

// Up to `count` of the places around an observed point, with the nearest first.
pub fn nearest_places(scene: Scene, transform: Transform, point: Point, count: u8) -> List<Place> {
  require count > 0

  places = merge_nearest(scene, transform, point, count)
  if places.size >= count { return places }

  // The last place may have more copies, and so may each that's missing.
  more = max_copies * (1 + Int(count) - places.size)
  merge_nearest(scene, transform, point, count + more).first_items(count).list()
}

fn merge_nearest(
  scene: Scene,
  transform: Transform,
  center: Point,
  point_count: Size,
) -> List<Place> {
  require point_count > 0

  limit = coincidence_radius(scene.tolerance).powi(2)
  var places = List<Place>(), previous = center
  places.reserve(point_count)
  for neighbor in scene.reference.nearest(transform.inverse().apply(center), point_count) {
    point = transform.apply(scene.reference.points[neighbor.id])
    if edit places.first_where(other => (other.point - point).length_squared() <= limit)
        is some(place) {
      if distance(previous, point) > finest_error(scene.tolerance) { place.copies += 1 }
      place.spread = max(place.spread, distance(place.point, point) / 2.0)
    } else {
      places.push(Place { point })
    }

    previous = point
  }

  places
}

// About how many places these reference points make.
pub fn count_places(scene: Scene, transform: Transform, ids: [Size]) -> F64 {
  proved require scene.reference.has_ids(ids)

  sample = evenly_spaced(ids.size, sample_size(ids.size)).map(at => ids[at])
  F64(ids.size) * places_per_point(scene, transform, sample)
}

// About how many places the whole reference has.
pub fn count_all_places(scene: Scene, transform: Transform) -> F64 {
  count = scene.reference.member_count()
  F64(count) * places_per_point(scene, transform, scene.reference.sample(sample_size(count)))
}

fn places_per_point(scene: Scene, transform: Transform, sample: [Size]) -> F64 {
  proved require scene.reference.has_ids(sample)

  radius = coincidence_radius(scene.tolerance) / transform.scale()
  sample.sum(id => {
    copies = scene.reference.few_within(scene.reference.points[id], radius, max_copies)
    1.0 / F64(copies?.size else max_copies) / F64(sample.size)
  })
}

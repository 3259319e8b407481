// How crowded the reference is around an observed point, which is what gives it a partner by luck.

import ../placement { Scene }
import ../transform { Point, Transform, distance }
import ./places { Place, nearest_places }
import ./track { Track }

// How many of the reference's places are used to judge how crowded it is around a site.
const density_sample = 8

// A sample is taken to reach at most this many times as far as its nearest few would in a row. That
// was set by searching unrelated sets of small, tight groups.
const max_thinning = 4.0

// The reference's places that are nearest to a site, in order, and how far from it they reach.
pub data Crowd { places: List<Place>, radius: F64 }

// If the nearest few are a tight group, this is the crowd that the group would be part of.
pub fn Crowd.new(scene: Scene, transform: Transform, point: Point) -> Crowd {
  nearest = nearest_places(scene, transform, point, density_sample)
  farthest = nearest.last() else panic("a set that has pairs has members")
  var radius = distance(farthest.point, point)
  for at, place in nearest {
    if at < 2 { continue }

    as_a_row = distance(place.point, point) * F64(nearest.size - 1) / F64(at)
    radius = min(radius, max_thinning * as_a_row)
  }

  Crowd { places: nearest, radius }
}

// Those that are on the track if `point` is, and off it if not. The nearest always stays, so that
// there's some chance. The farthest goes, since it only marks how far the others reach.
pub fn Crowd.on_same_side(self, track: Track, point: Point) -> Crowd {
  var kept = List<Place>()
  for at, place in @places {
    if at == 0 or (at < @places.size - 1 and track.has(place.point) == track.has(point)) {
      kept.push(place)
    }
  }

  Crowd { places: kept, radius: @radius }
}

// How much of the crowd's strip is within `reach` of one point.
pub fn Crowd.share_within(self, reach: F64, width: F64) -> F64 {
  along = reach / @radius
  across = min(1.0, reach / min(width, @radius))
  along * across
}

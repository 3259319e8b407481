// Keeps a streak or a clump of observed points from taking most of a search's time.
//
// Noise blurs the shapes on a short base most, so they get votes from much of the index. The cost
// is their squared blurs, added up, for each base that's indexed. Among evenly spread points that
// sum is about the same for any base, but in a crowd it's hundreds of times as much.

import ./options { Options }

// How far noise moves an apex against its base, in tolerances. It could be 3, but is hardly ever
// over 2, and the votes to count grow as its square.
pub const apex_noise = 2.0

// A base is crowded if its sum is over this many times the usual one. It then gets only one of this
// many parts of the usual sum and patience, since a wrong guess in a crowd is slow to refuse too.
const max_usual_sums = 3.0
const crowded_parts = 4

// Points aren't usually under this many tolerances apart, even in a view that has only a crowd.
const min_usual_spacing = 20.0

// Votes that cost this little take no longer to count than to follow.
const small_cost = 100.0

pub data Effort { blur: F64, patience: Size }

// With less blur, only the triangles that noise has moved least get their votes.
pub fn effort_for(
  length: F64,
  shape_count: Size,
  area_per_point: F64,
  indexed_bases: Size,
  options: Options,
) -> Effort {
  Options { tolerance, patience, .. } = options
  spacing = max(area_per_point.sqrt() / tolerance, min_usual_spacing)
  usual = (apex_noise / spacing).powi(2)
  small = small_cost / F64(indexed_bases)
  blur = apex_noise * tolerance / length
  if F64(shape_count) * blur * blur <= max(max_usual_sums * usual, small) {
    return Effort { blur, patience }
  }

  allowed = max(usual / F64(crowded_parts), small)
  Effort { blur: (allowed / F64(shape_count)).sqrt(), patience: patience.ceil_div(crowded_parts) }
}

// Finds a small arrangement of points within a larger one, despite rotation, scaling, missing
// points and clutter. Add reference sets to an Index, and then ask it to find them in an observed
// set.
//
//     var index = pointmatch.Index()
//     _ = index.add("bracket", holes)
//     matches = index.find(observed, pointmatch.Options { tolerance: 0.5 })

pub module

must only panic explicitly

import ./core/coincidence { sites_of }
import ./core/holes { Holes }
import ./core/matches
import ./core/options as search_options
import ./core/placement { fewest_pairs }
import ./core/point_set { PointSet }
import ./core/rules
import ./core/scales
import ./core/search { Search }
import ./core/shape_table { ShapeTable, narrow }
import ./core/transform
import ./core/triangles { Triangles }

pub type Point = transform.Point
pub type Transform = transform.Transform
pub type Options = search_options.Options
pub type NeighborCount = search_options.NeighborCount
pub type PairCount = search_options.PairCount
pub type Patience = search_options.Patience
pub type ScaleRange = scales.ScaleRange
pub type Match = matches.Match
pub type Alternative = matches.Alternative
pub type Symmetry = matches.Symmetry
pub type Placement = placement.Placement
pub type Pair = placement.Pair

// Lengths and their ratios get squared, and within these limits that stays in an F64's range.
pub const max_length = 1e60
pub const min_tolerance = 1e-60
pub const min_scale = 1e-60
pub const max_scale = 1e60

// A bad point comes with its position in its list.
pub type Problem =
  | bad_point(Size)
  | too_few_points
  | bad_tolerance
  | bad_significance
  | bad_share
  | bad_scales
  | bad_coverage

Problem is Shown {
  fn text(self) -> Text {
    match self {
      :bad_point(at) => "point {at} has a coordinate that isn't a number within {max_length} of 0"
      :too_few_points => "a reference needs at least {fewest_pairs} different points"
      :bad_tolerance => "tolerance has to be from {min_tolerance} to {max_length}"
      :bad_significance => "min_significance isn't a number"
      :bad_share => "alternative_share has to be from 0 to 1"
      :bad_scales => "each end of scales has to be a number from {min_scale} to {max_scale}, "
        + "and the lowest can't be over the highest"
      :bad_coverage => "min_coverage has to be a number from 0 to 1"
    }
  }
}

// Reference sets, numbered from 0 in the order that they were added.
pub type Index {
  neighbors: NeighborCount,
  names: List<Text> = [],
  references: List<PointSet> = [],
  holes: List<Holes> = [],
  point_count: u32 = 0,
  shapes: ShapeTable,
}
  claim @names.size == @references.size
  claim @holes.size == @references.size and every at, set in @references { @holes[at].are_for(set) }
  claim @shapes.describes(@references)

// Each reference point makes triangles with this many of its nearest neighbors. More of them cope
// with more missing points, and take more time and memory.
pub fn Index.new(neighbors: NeighborCount = 12) -> Index {
  Index { neighbors, shapes: ShapeTable() }
}

// How many references there are.
pub fn Index.size(self) -> Size { @references.size }

// A reference's points, as they were added.
pub fn Index.points(self, reference: Size) -> [Point] {
  require reference < @size()

  @references[reference].points
}

// Adds a reference set, and returns its number. A failure leaves the index as it was.
pub fn Index.add(edit self, name: Str, points: [Point]) -> Size fails Problem uses nothing {
  claim terminates
  claim succeeds == (rules.are_valid_points(points) and rules.has_three_different(points))
  claim if fails { identical(self, old self) }
  claim if succeeds {
    result == (old self).size()
      and @size() == result + 1
      and identical(@points(result), points)
      and identical(@references[..result], old @references)
      and @names == old @names + [name]
  }

  check_points(points)

  // It could never be found, which would look as if it just wasn't there.
  if not makes_a_triangle(points) { fail :too_few_points }

  set = PointSet(points)
  reference = @references.size
  @shapes.add(reference, Triangles(set, @neighbors, may_have_copies: true))
  @point_count = narrow(@point_count + set.member_count())
  @names.push(name)
  @holes.push(Holes(set))
  @references.push(set)
  reference
}

// Returns a match for each appearance of a reference among the observed points, with those that
// have the most distinct pairs first. Either set may be the larger, and they need only overlap.
pub fn Index.find(self, observed: [Point], options: Options) -> List<Match> fails Problem
    uses nothing {
  claim terminates
  claim succeeds == (rules.are_valid_points(observed) and rules.are_valid_options(options))
  claim if succeeds {
    every found in result { rules.is_sound_match(found, @references, observed, options) }
  }

  claim if succeeds {
    every found in result { found.name == @names[found.reference] }
  }

  claim if succeeds {
    every found in result { found.coverage >= options.min_coverage }
  }

  claim if succeeds {
    rules.has_fullest_first(result, @references, observed, options.tolerance)
  }

  check_options(options)
  check_points(observed)

  // The search doesn't see the least coverage, or a match that's left out could give its points to
  // one of its alternatives.
  var all = @find_all(observed, Options { ..options, min_coverage: 0.0 })
  all.retain(found => found.coverage >= options.min_coverage)
  all
}

// The matches that cover enough come back just as they would without a least coverage.
pub proof fn min_coverage_only_filters(index: Index, observed: [Point], options: Options) {
  claim if index.find(observed, Options { ..options, min_coverage: 0.0 }) returns all {
    if index.find(observed, options) returns kept {
      identical(kept, all.filter(found => found.coverage >= options.min_coverage))
    }
  }
}

fn Index.find_all(self, observed: [Point], options: Options) -> List<Match> {
  claim every found in result { rules.is_sound_match(found, @references, observed, options) }
  claim every found in result { found.name == @names[found.reference] }
  claim rules.has_fullest_first(result, @references, observed, options.tolerance)

  // So the default least coverage leaves nothing out.
  claim every found in result { found.coverage >= 0.0 }

  set = PointSet(observed)
  sites = sites_of(observed, options.tolerance)
  search = Search {
    references: @references,
    shapes: @shapes,
    point_count: @point_count,
    observed: set,
    sites,
    options,
  }

  matches.gather(search.run(), @names, @references, @holes, sites, options)
}

// These comparisons are written so that a NaN fails them.
fn check_points(points: [Point]) fails Problem {
  for at, point in points {
    if not (point.x.abs() <= max_length and point.y.abs() <= max_length) { fail :bad_point(at) }
  }
}

// Even a flat one will do.
fn makes_a_triangle(points: [Point]) -> Bool {
  proved require rules.are_valid_points(points)

  claim result == rules.has_three_different(points)

  first = points.first() else return false
  second = points.first_where(point => point != first) else return false
  points.any(point => point != first and point != second)
}

fn check_options(options: Options) fails Problem {
  if not (min_tolerance <= options.tolerance <= max_length) { fail :bad_tolerance }
  if options.min_significance.is_nan() { fail :bad_significance }
  if not (0.0 <= options.alternative_share <= 1.0) { fail :bad_share }
  if options.scales is some(range)
      and not (min_scale <= range.lowest <= range.highest <= max_scale) {
    fail :bad_scales
  }

  if not (0.0 <= options.min_coverage <= 1.0) { fail :bad_coverage }
}

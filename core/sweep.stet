// Finds a pattern whose points aren't neighbors, which a known scale makes affordable.
//
// Every two points of the smaller set are a base. It's laid on every two of the larger set that are
// about as far apart, and the apexes that then land on a point make it a guess.

import ./coincidence { coincidence_radius, max_copies, side_slack }
import ./placement { Pair }
import ./point_set { PointSet }
import ./scales { Lengths, ScaleRange }
import ./sieve { Sieve }
import ./transform { Point, distance, mirror_if }
import ./triangles { Base, shape_of }

// The work grows as the cube of the small side, the square of the large one, and the range's width.
const max_small_side = 20
pub const max_large_side = 2000

// How far an apex can be from its partner, in tolerances: its own error, and that of each end.
const apex_reach = 3.0

// Returns each reference with one member for each of its places, or none if a sweep would take too
// long. `point_count` is how many points the references have in all.
pub fn places_to_sweep(
  references: [PointSet],
  point_count: Size,
  sites: PointSet,
  scales: ScaleRange,
  tolerance: F64,
) -> List<PointSet>? {
  claim if result is some(sets) {
    sets.size == references.size
      and every at, set in sets { set.points.size == references[at].points.size }
  }

  if not scales.is_narrow() { return none }
  if not are_few_enough(point_count / max_copies, sites.member_count()) { return none }

  radius = coincidence_radius(tolerance) / scales.highest
  var places = List<PointSet>(), count = 0
  for reference in references {
    merged = PointSet(reference.points, radius)
    count += merged.member_count()
    if not are_few_enough(count, sites.member_count()) { return none }
    places.push(merged)
  }

  places
}

fn are_few_enough(a: Int, b: Int) -> Bool {
  min(a, b) <= max_small_side and max(a, b) <= max_large_side
}

// Its pairs' errors aren't measured yet. `squared_error` is summed over its apexes.
pub data Guess { pairs: List<Pair>, is_mirrored: Bool, squared_error: F64 }

// One reference and the observed set, of which `few` is the smaller. The scales take it to `many`,
// whose units the tolerance is in.
pub type Sweep {
  few: read PointSet,
  many: read PointSet,
  is_reference_few: Bool,
  scales: ScaleRange,
  tolerance: F64,
  // Every two of `many` that a base could lie on, with the closest first.
  sides: List<Base>,
  sieve: Sieve,
}
  claim every side in @sides { side.is_among(@many.points.size) }

pub spec fn Sweep.is_of(self, reference_count: Int, observed_count: Int) -> Bool {
  @reference_count() == reference_count and @observed_count() == observed_count
}

spec fn Sweep.reference_count(self) -> Int {
  if @is_reference_few { @few.points.size } else { @many.points.size }
}

spec fn Sweep.observed_count(self) -> Int {
  if @is_reference_few { @many.points.size } else { @few.points.size }
}

pub spec fn Sweep.has_base(self, base: Base) -> Bool { base.is_among(@few.points.size) }

pub spec fn Sweep.has_pairs(self, pairs: [Pair]) -> Bool {
  every pair in pairs {
    pair.reference < @reference_count() and pair.observed < @observed_count()
  }
}

type Apex { id: Size, shape: Point }

pub fn Sweep.new(places: PointSet, sites: PointSet, scales: ScaleRange, tolerance: F64) -> Sweep {
  claim result.is_of(places.points.size, sites.points.size)

  if places.member_count() <= sites.member_count() {
    return sweep_of(places, sites, true, scales, tolerance)
  }

  sweep_of(sites, places, false, scales.inverse(), tolerance / scales.lowest)
}

fn sweep_of(
  few: PointSet,
  many: PointSet,
  is_reference_few: Bool,
  scales: ScaleRange,
  tolerance: F64,
) -> Sweep {
  longest = 2.0 * few.bounds.radius * scales.highest + side_slack(tolerance)
  sieve = Sieve(many.members().map(id => many.points[id]), apex_reach * tolerance)
  Sweep { few, many, is_reference_few, scales, tolerance, sides: sides_of(many, longest), sieve }
}

// Every two members that are at most `longest` apart, with the closest first.
fn sides_of(set: PointSet, longest: F64) -> List<Base> {
  claim every side in result { side.is_among(set.points.size) }

  members = set.members()
  var sides = List<Base>()
  for at, from in members {
    for to in members[..at] {
      side = Base { from, to }
      if side.length(set.points) <= longest { sides.push(side) }
    }
  }

  sides.sort_by(side => side.length(set.points))
  sides
}

// The longest come first, since a pattern's longest side is the one that finds all of it.
pub fn Sweep.bases(self) -> List<Base> {
  claim every base in result { @has_base(base) }

  sides_of(@few, F64.infinity()).reversed()
}

// How many pairs a pattern has if half of the smaller set is strays.
pub fn Sweep.half(self) -> Size { @few.member_count().ceil_div(2) }

// The guesses of at least `min_pairs` pairs whose longest side is this base, with the best first.
pub fn Sweep.guesses(self, base: Base, min_pairs: Size, allow_mirror: Bool) -> List<Guess> {
  proved require @has_base(base)

  claim every guess in result {
    @has_pairs(guess.pairs) and (allow_mirror or not guess.is_mirrored)
  }

  apexes = @apexes_on(base)
  if 2 + apexes.size < min_pairs { return [] }

  var guesses = List<Guess>()
  for is_mirrored in [false, true] {
    if is_mirrored and not allow_mirror { continue }

    laid = apexes.map(apex => Apex { ..apex, shape: mirror_if(is_mirrored, apex.shape) })
    for side in @sides_like(base) {
      for under in [side, Base { from: side.to, to: side.from }] {
        (from, to) = (@many.points[under.from], @many.points[under.to])
        if 2 + laid.count(apex => @sieve.may_have(apex.place(from, to))) < min_pairs { continue }

        guess = @lay(base, laid, under, is_mirrored)
        if guess.pairs.size >= min_pairs { guesses.push(guess) }
      }
    }
  }

  guesses.sort_by(guess => (-guess.pairs.size, guess.squared_error))
  guesses
}

fn Sweep.apexes_on(self, base: Base) -> List<Apex> {
  proved require @has_base(base)

  claim every apex in result { apex.id < @few.points.size }

  (from, to) = (@few.points[base.from], @few.points[base.to])
  @few.members().filter_map(id => {
    apex = @few.points[id]
    if id == base.from or id == base.to { return none }
    if max(distance(apex, from), distance(apex, to)) > distance(from, to) { return none }

    Apex { id, shape: shape_of(from, to, apex) }
  })
}

// Where it lands when its base is laid on these points.
fn Apex.place(self, from: Point, to: Point) -> Point { from + @shape.rotate(to - from) }

fn Sweep.sides_like(self, base: Base) -> [Base] {
  proved require @has_base(base)

  claim every side in result { side.is_among(@many.points.size) }

  slack = side_slack(@tolerance) / @scales.lowest
  Lengths { shortest, longest } = @scales.stretch(base.length(@few.points), slack)
  long_enough = @sides[@sides.partition_point(side => side.length(@many.points) < shortest)..]
  long_enough[..long_enough.partition_point(side => side.length(@many.points) <= longest)]
}

fn Sweep.lay(self, base: Base, apexes: [Apex], under: Base, is_mirrored: Bool) -> Guess {
  proved require @has_base(base), under.is_among(@many.points.size)
  proved require every apex in apexes { apex.id < @few.points.size }

  claim @has_pairs(result.pairs) and result.is_mirrored == is_mirrored

  var pairs: List<Pair> = [@pair(base.from, under.from), @pair(base.to, under.to)]
  var squared_error = 0.0
  for apex in apexes {
    place = apex.place(@many.points[under.from], @many.points[under.to])
    if not @sieve.may_have(place) { continue }

    partner = @many.nearest_where(place, apex_reach * @tolerance, id => {
      id != under.from and id != under.to
    }) else continue

    pairs.push(@pair(apex.id, partner.id))
    squared_error += partner.distance_squared
  }

  Guess { pairs, is_mirrored, squared_error }
}

fn Sweep.pair(self, of_few: Size, of_many: Size) -> Pair {
  (reference, observed) = if @is_reference_few { (of_few, of_many) } else { (of_many, of_few) }
  Pair { reference, observed, error: 0.0 }
}

// Looks up the references' triangles by shape, and counts their votes.
//
// Laying a reference's base on an observed one fixes a transform. So each observed triangle votes
// for the bases that have a triangle of its shape, and the triangles that suggest the same
// transform vote for the same base. There are no bins whose edges could split the vote.

import ./point_set { PointSet }
import ./scales { Lengths }
import ./transform { Point, mirror_if }
import ./triangles { Base, Triangles }

// The cells cover x from 0 to 1 and y from -1 to 1. Those at the edge also hold what's beyond it.
const cells_per_unit = 96
const columns = cells_per_unit
const rows = 2 * cells_per_unit

// More than a shape can lose by being stored in 32 bits.
const rounding = 1e-6

// The bases are in order of their references, and each cell's entries in order of their bases.
pub type ShapeTable { bases: List<StoredBase>, cells: List<List<Entry>> }
  claim @cells.size == rows * columns
  claim every cell in @cells {
    every entry in cell { entry.base < @bases.size }
  }

// Each base joins two points of one of these references.
pub spec fn ShapeTable.describes(self, references: [PointSet]) -> Bool {
  every base in @bases {
    base.reference < references.size
      and base.from < references[base.reference].points.size
      and base.to < references[base.reference].points.size
  }
}

pub spec fn ShapeTable.knows(self, candidate: Candidate) -> Bool { candidate.base < @bases.size }

pub spec fn Tally.is_for(self, shapes: ShapeTable) -> Bool { @counts.size == shapes.bases.size }

// These two are most of an index's memory, so their fields are narrow.
type StoredBase { reference: u32, from: u32, to: u32, length_key: u32 }
type Entry { x: F32, y: F32, base: u32 }

// The bases from `start` up to `end`.
type Run { start: Size, end: Size }

// One way to lay a reference's base on the observed one.
pub type Candidate {
  base: u32,
  is_reversed: Bool,
  pub readonly is_mirrored: Bool,
  pub readonly votes: F32,
}

// Room to count votes in. It's all zeros between polls, so a search needs only one.
pub type Tally { counts: List<Count> }

type Count { votes: F32 = 0.0, last_voter: u32 = 0 }

pub fn ShapeTable.new() -> ShapeTable {
  claim result.bases.is_empty()

  ShapeTable { bases: [], cells: List.filled(rows * columns, List<Entry>()) }
}

pub fn ShapeTable.add(edit self, reference: Size, triangles: Triangles) {
  proved require every base in @bases { base.reference < reference }

  claim every at, base in @bases {
    if at < old @bases.size {
      base == (old @bases)[at]
    } else {
      base.reference == reference and max(base.from, base.to) < triangles.points.size
    }
  }

  for base in triangles.bases {
    shapes = triangles.shapes(base)
    if shapes.is_empty() { continue }

    id = narrow(@bases.size)
    @bases.push(StoredBase {
      reference: narrow(reference),
      from: narrow(base.from),
      to: narrow(base.to),
      length_key: key_of(base.length(triangles.points)),
    })

    for shape in shapes {
      entry = Entry { x: F32(shape.x), y: F32(shape.y), base: id }
      @cells[row_of(shape.y) * columns + column_of(shape.x)].push(entry)
    }
  }
}

// It would take over 100 GB of memory to reach this limit.
pub fn narrow(count: Int) -> u32 {
  u32.of(count) else panic("there are fewer than 2^32 references, points and triangle sides")
}

// A length's leading bits. They keep its order at any size, which an F32 wouldn't.
fn key_of(length: F64) -> u32 { u32(length.bits() >> 32) }

pub fn ShapeTable.new_tally(self) -> Tally {
  claim result.is_for(self)

  Tally { counts: List.filled(@bases.size, Count {}) }
}

pub fn ShapeTable.base_count(self) -> Size { @bases.size }

pub fn ShapeTable.reference_of(self, candidate: Candidate) -> Size {
  proved require @knows(candidate)

  @bases[candidate.base].reference
}

// The reference's points that would be the observed base's `from` and `to`.
pub fn ShapeTable.base_of(self, candidate: Candidate) -> Base {
  proved require @knows(candidate)

  StoredBase { from, to, .. } = @bases[candidate.base]
  if candidate.is_reversed { Base { from: to, to: from } } else { Base { from, to } }
}

// Lets the triangles on one observed base vote, and returns the candidates that got any votes.
// Noise may have moved each of their shapes by `blur`. The `skipped` references cost next to no
// time. Bases that can't have one of the `lengths` are left out.
pub fn ShapeTable.poll(
  self,
  shapes: [Point],
  blur: F64,
  allow_mirror: Bool,
  skipped: Set<Size>,
  edit tally: Tally,
  lengths: Lengths? = none,
) -> List<Candidate> {
  proved require tally.is_for(self)

  claim tally.is_for(self)
  claim every candidate in result {
    @knows(candidate) and (allow_mirror or not candidate.is_mirrored)
  }

  runs = @runs_without(skipped)
  var candidates = List<Candidate>(), chosen = List<u32>()
  for is_mirrored in [false, true] {
    if is_mirrored and not allow_mirror { continue }
    for is_reversed in [false, true] {
      for at, shape in shapes {
        turned = if is_reversed { Point { x: 1.0 - shape.x, y: -shape.y } } else { shape }
        @vote(
          runs,
          mirror_if(is_mirrored, turned),
          blur + rounding,
          narrow(at + 1),
          edit tally,
          edit chosen,
        )
      }

      for base in chosen {
        votes = replace(edit tally.counts[base], Count {}).votes
        candidates.push(Candidate { base, is_reversed, is_mirrored, votes })
      }

      chosen.clear()
    }
  }

  if lengths is some(Lengths { shortest, longest }) {
    (first, last) = (key_of(shortest), key_of(longest))
    candidates.retain(candidate => first <= @bases[candidate.base].length_key <= last)
  }

  candidates
}

fn ShapeTable.runs_without(self, references: Set<Size>) -> List<Run> {
  var runs = List<Run>(), start = 0
  for reference in references.keys().sorted() {
    runs.push(Run { start, end: @bases.partition_point(base => base.reference < reference) })
    start = @bases.partition_point(base => base.reference <= reference)
  }

  runs.push(Run { start, end: @bases.size })
  runs.filter(run => run.start < run.end)
}

// Gives a base one vote at most, which falls from 1 for the very same shape to a half at `radius`.
// Voters are numbered from 1. Adds the bases that had no votes yet to `chosen`.
fn ShapeTable.vote(
  self,
  runs: [Run],
  shape: Point,
  radius: F64,
  voter: u32,
  edit tally: Tally,
  edit chosen: List<u32>,
) {
  proved require tally.is_for(self), every base in chosen { base < @bases.size }

  claim tally.is_for(self) and every base in chosen { base < @bases.size }

  (x, y, limit) = (F32(shape.x), F32(shape.y), F32(radius * radius))
  for run in runs {
    @each_entry_near(run, shape, radius, entry => {
      gap = (entry.x - x) * (entry.x - x) + (entry.y - y) * (entry.y - y)
      if gap > limit { return }

      edit count = tally.counts[entry.base]
      if count.last_voter == voter { return }
      if count.last_voter == 0 { chosen.push(entry.base) }
      count = Count { votes: count.votes + 1.0 - 0.5 * gap / limit, last_voter: voter }
    })
  }
}

// Visits the run's entries in each cell that could have one within `radius` of the shape.
fn ShapeTable.each_entry_near(self, run: Run, shape: Point, radius: F64, visit: fn(Entry)) {
  for row in row_of(shape.y - radius)..=row_of(shape.y + radius) {
    for column in column_of(shape.x - radius)..=column_of(shape.x + radius) {
      cell = @cells[row * columns + column]
      first = if run.start == 0 { 0 } else { cell.partition_point(entry => entry.base < run.start) }
      for entry in cell[first..] {
        if entry.base >= run.end { break }
        visit(entry)
      }
    }
  }
}

fn column_of(x: F64) -> Int {
  claim 0 <= result < columns

  (x * F64(cells_per_unit)).to_int_clamped(0, columns - 1)
}

fn row_of(y: F64) -> Int {
  claim 0 <= result < rows

  ((y + 1.0) * F64(cells_per_unit)).to_int_clamped(0, rows - 1)
}

// The search: each observed base holds a vote, and the transforms that do best are refined.

import random
import ./findings { Finding, Findings }
import ./luck
import ./matches { is_contender }
import ./options { Options }
import ./placement { Pair, Scene }
import ./point_set { PointSet }
import ./refine { refine }
import ./shape_table { Candidate, ShapeTable }
import ./support
import ./transform { distance }
import ./triangles { Base, Triangles }

// How far noise moves an apex against its base, in tolerances. It could be 3, but is hardly ever
// over 2, and the votes to count grow as its square.
const apex_noise = 2.0

// A placement that's this small is cheap to refine again, and may come out better than before.
const max_pairs_to_redo = 32

// What one search works on. None of it changes as the search goes.
pub data Search {
  references: [PointSet],
  shapes: read ShapeTable,
  // How many points the references have in all.
  point_count: Size,
  observed: read PointSet,
  options: Options,
}

pub fn Search.run(self) -> List<Finding> {
  // Points that coincide would crowd each other's real neighbors out, so one stands for them all.
  sites = PointSet(@observed.points, support.coincidence_radius(@options.tolerance))
  triangles = Triangles(sites, @options.neighbors)

  // This spreads a finding's confirmations over its points. A fixed seed keeps answers repeatable.
  var bases = copy triangles.bases, rng = random.new(0)
  rng.shuffle(edit bases)

  noise = apex_noise * @options.tolerance
  var findings = Findings(@observed.points.size), tally = @shapes.new_tally()
  for base in bases {
    settled = findings.settled_references(base)
    if settled.size == @references.size { continue }

    blur = noise / distance(sites.points[base.from], sites.points[base.to])
    var ranking = Heap<Candidate>()
    for candidate in @shapes.poll(
      triangles.shapes(base, noise),
      blur,
      @options.allow_mirror,
      edit tally,
    ) {
      if settled.is_empty() or not settled.has(@shapes.reference_of(candidate)) {
        ranking.push(candidate, has_more_votes)
      }
    }

    @follow_votes(base, ranking, edit findings)
  }

  findings.all
}

fn has_more_votes(a: Candidate, b: Candidate) -> Bool { a.votes > b.votes }

// Tries a base's candidates in order of their votes, for as long as they keep leading somewhere.
fn Search.follow_votes(self, base: Base, take ranking: Heap<Candidate>, edit findings: Findings) {
  var misses = 0
  while misses < @options.patience and ranking.pop(has_more_votes) is some(candidate) {
    reference = @shapes.reference_of(candidate)
    partner = @shapes.base_of(candidate)
    seed = [
      Pair { reference: partner.from, observed: base.from, error: 0.0 },
      Pair { reference: partner.to, observed: base.to, error: 0.0 },
    ]

    misses = if @explore(reference, seed, candidate.is_mirrored, edit findings) {
      0
    } else {
      misses + 1
    }
  }
}

// Returns whether the seed leads to a placement, even one that's known already or outdone.
fn Search.explore(
  self,
  reference: Size,
  seed: [Pair],
  is_mirrored: Bool,
  edit findings: Findings,
) -> Bool {
  if findings.holder_of(reference, is_mirrored, seed) is some(id) {
    findings.confirm(id)
    return true
  }

  scene = Scene {
    reference: @references[reference],
    observed: @observed,
    tolerance: @options.tolerance,
  }

  placement = refine(scene, seed, is_mirrored, grown => {
    grown.pairs.size > max_pairs_to_redo
      and findings.holder_of(reference, is_mirrored, grown.pairs) is not none
  }) else return false

  if not support.has_support(scene, placement, @options.min_pairs) { return false }

  // Two grids overlap in a great many ways, so those that won't be reported aren't kept.
  to_beat = findings.pairs_to_beat(reference, placement.pairs)
  if to_beat is some(count) and not is_contender(placement.pairs.size, count, @options) {
    return true
  }

  choices = if @options.allow_mirror { 2 * @point_count } else { @point_count }
  significance = luck.significance(scene, placement, choices)
  if significance < @options.min_significance { return false }

  findings.add(Finding { reference, placement, significance })
  true
}

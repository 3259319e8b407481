// The search: where its seeds come from, and what becomes of each.
//
// A seed is a few pairs that may belong to a pattern. A sweep's guesses are seeds, and so are the
// best voted candidates for each observed base. Every one then takes the same path:
// 1. `try_seed` passes over it if it's part of something known.
// 2. `grow_and_record` grows it into a placement (seeds.stet).
// 3. `record_by_size` refuses that or picks another patch, if its part is the wrong size.
// 4. `record` makes it a finding, if it has enough support and luck doesn't explain it.
//
// Each step returns whether the seed led somewhere, even to a placement that's known already,
// outdone or of the wrong size. Only the seeds that don't can use up the search's patience.

import random
import ./coincidence { side_slack, stand_ins }
import ./comparison { Comparison }
import ./effort { Effort, apex_noise, effort_for }
import ./findings { Finding, Findings }
import ./gaps { groups_of }
import ./matches { min_warning_significance }
import ./options { Options }
import ./placement { Pair, Placement, Scene, fewest_pairs }
import ./point_set { PointSet }
import ./refine { is_settled, start_growth }
import ./rivals { pick_matches }
import ./rules
import ./seeds { evened, grow_seed }
import ./shape_table { Candidate, ShapeTable, Tally }
import ./shortcuts { Shortcuts, few_findings }
import ./sweep { Guess, Sweep, places_to_sweep }
import ./thinning { has_support }
import ./triangles { Base, Triangles }
import ./wrong_size { Misfits }

// One round of forks mends a group that's paired wrongly, and the next finds the mended one's
// rivals.
const fork_rounds = 2

// How many of a sweep's guesses may fail in a row if each pairs half of the smaller set. It takes a
// loose tolerance for so many to do better than a real pattern.
const sweep_patience = 100

// Each round of voting again promotes a finding that no other round did, and there are no rounds
// once the findings are many. So this limit cuts nothing short, and only shows that they end.
const max_revote_rounds = few_findings

// What one search works on. None of it changes as the search goes.
pub data Search {
  references: [PointSet],
  shapes: read ShapeTable,
  // How many points the references have in all.
  point_count: u32,
  observed: read PointSet,
  sites: read PointSet,
  options: Options,
}

// What a search has learned so far.
type Progress { findings: Findings, shortcuts: Shortcuts, misfits: Misfits }

fn Progress.new(sites: PointSet) -> Progress {
  claim result.findings.observed_count() == sites.points.size and result.findings.all.is_empty()
  claim result.shortcuts.are_for(result.findings)

  findings = Findings(sites)
  Progress { shortcuts: Shortcuts(findings), findings, misfits: Misfits() }
}

spec fn Search.are_sound(self, findings: [Finding]) -> Bool {
  rules.are_sound_findings(findings, @references, @observed.points, @options)
}

// The parts of a search belong together, and so does its progress.
spec fn Search.is_consistent(self) -> Bool {
  @shapes.describes(@references) and identical(@sites.points, @observed.points)
}

spec fn Search.owns(self, progress: Progress) -> Bool {
  progress.findings.observed_count() == @observed.points.size
    and progress.shortcuts.are_for(progress.findings)
    and @are_sound(progress.findings.all)
}

spec fn Search.can_poll(self, bases: [Base], triangles: Triangles) -> Bool {
  triangles.points.size == @observed.points.size
    and every base in bases { base.is_among(@observed.points.size) }
}

pub fn Search.run(self) -> List<Finding> {
  proved require @is_consistent()

  claim @are_sound(result)

  // Points that coincide would crowd each other's real neighbors out, so only sites are used.
  triangles = Triangles(@sites, @options.neighbors)
  bases = in_voting_order(triangles)
  var progress = Progress(@sites), tally = @shapes.new_tally()
  @sweep(edit progress)
  @vote_on_all(bases, triangles, edit tally, edit progress)
  @revote_on_lesser_matches(bases, triangles, edit tally, edit progress)
  @without_patches(progress.findings.all, edit progress.misfits)
}

// This spreads a finding's confirmations over its points. A fixed seed keeps answers repeatable.
fn in_voting_order(triangles: Triangles) -> List<Base> {
  claim every base in result { base.is_among(triangles.points.size) }

  var bases = copy triangles.bases, rng = random.new(0)
  rng.shuffle(edit bases)
  bases
}

// Looks for patterns whose points aren't neighbors, if the scale is known and the sets are small.
fn Search.sweep(self, edit progress: Progress) {
  proved require @is_consistent(), @owns(progress)

  claim @owns(progress)

  scales = @options.scales else return
  places =
    places_to_sweep(@references, @point_count, @sites, scales, @options.tolerance) else return
  for reference, set in places {
    sweep = Sweep(set, @sites, scales, @options.tolerance)

    // Any three of many points fit somewhere, so those are left to the vote among neighbors.
    min_pairs = max(@options.min_pairs, min(sweep.half(), fewest_pairs + 1))
    for base in sweep.bases() {
      guesses = sweep.guesses(base, min_pairs, @options.allow_mirror)
      @try_guesses(reference, guesses, sweep.half(), edit progress)
    }
  }
}

// Holds a vote on every base. One that voted before a pattern's first place was known may have
// spent its patience there, so it votes once more.
fn Search.vote_on_all(
  self,
  bases: [Base],
  triangles: Triangles,
  edit tally: Tally,
  edit progress: Progress,
) {
  proved require @is_consistent(), @owns(progress), tally.is_for(@shapes)
  proved require @can_poll(bases, triangles)

  claim @owns(progress) and tally.is_for(@shapes)

  var early = List<Base>()
  for base in bases {
    invariant @owns(progress) and tally.is_for(@shapes) and @can_poll(early, triangles)

    @hold_vote(base, triangles, edit tally, edit progress)
    if not progress.shortcuts.awaits_rival(base.from, progress.findings) { early.push(base) }
  }

  for base in early {
    invariant @owns(progress) and tally.is_for(@shapes)

    if progress.shortcuts.awaits_rival(base.from, progress.findings) {
      @hold_vote(base, triangles, edit tally, edit progress)
    }
  }
}

// Each round looks again for a lesser match's warnings, and may turn up other lesser matches.
fn Search.revote_on_lesser_matches(
  self,
  bases: [Base],
  triangles: Triangles,
  edit tally: Tally,
  edit progress: Progress,
) {
  proved require @is_consistent(), @owns(progress), tally.is_for(@shapes)
  proved require @can_poll(bases, triangles)

  claim @owns(progress)

  for _ in 0..max_revote_rounds {
    invariant @owns(progress) and tally.is_for(@shapes)

    reopened = @reopen_sites(progress.findings, edit progress.shortcuts)
    if reopened.is_empty() { break }

    for base in bases {
      if reopened.has(base.from) { @hold_vote(base, triangles, edit tally, edit progress) }
    }
  }
}

// Promotes each match that a fuller finding overshadows, and returns their sites.
fn Search.reopen_sites(self, findings: Findings, edit shortcuts: Shortcuts) -> Set<Size> {
  proved require @is_consistent(), @are_sound(findings.all), shortcuts.are_for(findings)

  claim shortcuts.are_for(findings)

  var reopened = Set<Size>()
  if findings.all.size > few_findings { return reopened }

  for pick in pick_matches(findings.all, @references, @sites, @options) {
    reopened.extend(shortcuts.promote(pick.best, findings))
  }

  reopened
}

// A patch can be found before the part of the wrong size that it's on, so this comes last.
fn Search.without_patches(self, findings: [Finding], edit misfits: Misfits) -> List<Finding> {
  proved require @is_consistent(), @are_sound(findings)

  claim @are_sound(result)

  for found in findings { misfits.look_behind(@comparison(found.reference), found) }

  var kept = List<Finding>()
  for found in findings {
    match misfits.standing_of(@comparison(found.reference), found) {
      :stands => kept.push(found)
      :only_a_warning => kept.push(Finding { ..found, is_warning_only: true })
      :left_out => {}
    }
  }

  kept
}

// Tries a sweep's guesses in order, for as long as they keep leading somewhere.
fn Search.try_guesses(
  self,
  reference: Size,
  guesses: [Guess],
  half: Size,
  edit progress: Progress,
) {
  proved require @is_consistent(), @owns(progress), reference < @references.size
  proved require every guess in guesses {
    @scene(reference).has_pairs(guess.pairs) and (@options.allow_mirror or not guess.is_mirrored)
  }

  claim @owns(progress)

  var misses = 0
  for guess in guesses {
    Guess { pairs, is_mirrored, .. } = guess
    if misses >= @options.patience and (pairs.size < half or misses >= sweep_patience) { return }

    // If it's part of a fuller placement, a longer base has found that already.
    if progress.shortcuts.is_outdone(reference, pairs, pairs.size, progress.findings, @options) {
      continue
    }

    if @try_seed(reference, pairs, is_mirrored, edit progress) {
      misses = 0
    } else if not @fits_other_scale(reference, pairs, is_mirrored) {
      misses += 1
    }
  }
}

fn Search.hold_vote(
  self,
  base: Base,
  triangles: Triangles,
  edit tally: Tally,
  edit progress: Progress,
) {
  proved require @is_consistent(), @owns(progress), tally.is_for(@shapes)
  proved require base.is_among(@observed.points.size),
    triangles.points.size == @observed.points.size

  claim @owns(progress) and tally.is_for(@shapes)

  skipped = progress.shortcuts.references_to_skip(base, progress.findings)
  length = base.length(@sites.points)
  slack = side_slack(@options.tolerance)
  lengths = @options.scales.map(scales => scales.inverse().stretch(length, slack))
  shapes = triangles.shapes(base, apex_noise * @options.tolerance)
  Effort { blur, patience } =
    effort_for(length, shapes.size, triangles.area_per_point, @shapes.base_count(), @options)
  candidates = @shapes.poll(shapes, blur, @options.allow_mirror, skipped, edit tally, lengths)
  @try_candidates(base, candidates, patience, edit progress)
}

fn has_more_votes(a: Candidate, b: Candidate) -> Bool { a.votes > b.votes }

// Tries a base's candidates in order of their votes, for as long as they keep leading somewhere.
fn Search.try_candidates(
  self,
  base: Base,
  candidates: [Candidate],
  patience: Size,
  edit progress: Progress,
) {
  proved require @is_consistent(), @owns(progress), base.is_among(@observed.points.size)
  proved require every candidate in candidates {
    @shapes.knows(candidate) and (@options.allow_mirror or not candidate.is_mirrored)
  }

  claim @owns(progress)

  var ranking = Heap<Candidate>(), misses = 0
  for candidate in candidates { ranking.push(candidate, has_more_votes) }
  while misses < patience and ranking.pop(has_more_votes) is some(candidate) {
    reference = @shapes.reference_of(candidate)
    partner = @shapes.base_of(candidate)
    seed = [
      Pair { reference: partner.from, observed: base.from, error: 0.0 },
      Pair { reference: partner.to, observed: base.to, error: 0.0 },
    ]

    if @try_seed(reference, seed, candidate.is_mirrored, edit progress) {
      misses = 0
      continue
    }

    // Wrong guesses in a pattern's first place don't count, or they'd take its second one's turn.
    // Nor do its copies at other scales.
    is_excused = progress.shortcuts.is_in_first_place(
      base.from, reference, partner, progress.findings,
    ) or @fits_other_scale(reference, seed, candidate.is_mirrored)
    if not is_excused { misses += 1 }
  }
}

// Whether the seed leads to enough pairs that fit, but only outside the range of scales.
fn Search.fits_other_scale(self, reference: Size, seed: [Pair], is_mirrored: Bool) -> Bool {
  proved require reference < @references.size, @scene(reference).has_pairs(seed)

  if @options.scales is none { return false }
  scene = @scene(reference)
  free = start_growth(Scene { ..scene, scales: none }, seed, is_mirrored) else return false
  free.best.pairs.size >= @options.min_pairs
    and scene.fit_to(free.best.pairs, is_mirrored) is some(confined)
    and confined.max_error() > scene.tolerance
}

// Grows the seed and then its forks, unless a finding or a refused part has it already.
fn Search.try_seed(
  self,
  reference: Size,
  seed: [Pair],
  is_mirrored: Bool,
  edit progress: Progress,
) -> Bool {
  proved require @is_consistent(), @owns(progress), @options.allow_mirror or not is_mirrored
  proved require reference < @references.size, @scene(reference).has_pairs(seed)

  claim @owns(progress)

  // A mere warning may come out better from another seed, and so may any finding from a fuller one.
  if progress.findings.holder_of(reference, is_mirrored, seed) is some(id)
      and not progress.findings.all[id].is_warning_only
      and progress.findings.all[id].distinct_count >= seed.size {
    progress.shortcuts.confirm(id, progress.findings)
    return true
  }

  if progress.misfits.can_skip(@comparison(reference), seed, is_mirrored) { return true }

  var forks = List<List<Pair>>()
  leads_somewhere = @grow_and_record(reference, seed, is_mirrored, edit progress, edit forks)
  for _ in 0..fork_rounds {
    for fork in replace(edit forks, []) {
      _ = @grow_and_record(reference, fork, is_mirrored, edit progress, edit forks)
    }
  }

  leads_somewhere
}

// A new finding with far apart groups adds seeds to `forks`, since it will keep any vote from
// leading to them: its other ways across a gap, and each group by itself, in case the rest are
// paired a pitch off.
fn Search.grow_and_record(
  self,
  reference: Size,
  seed: [Pair],
  is_mirrored: Bool,
  edit progress: Progress,
  edit forks: List<List<Pair>>,
) -> Bool {
  proved require @is_consistent(), @owns(progress), @options.allow_mirror or not is_mirrored
  proved require reference < @references.size, @scene(reference).has_pairs(seed)
  proved require every fork in forks { @scene(reference).has_pairs(fork) }

  claim @owns(progress)
  claim every fork in forks { @scene(reference).has_pairs(fork) }

  comparison = @comparison(reference)
  grown = match grow_seed(comparison, seed, is_mirrored, progress.findings, progress.shortcuts) {
    :grown(outcome) => outcome
    :old_news => return true
    :dead_end => return false
  }

  revision = progress.findings.revision
  leads_somewhere = @record_by_size(reference, seed, grown.placement, edit progress)
  if progress.findings.revision != revision {
    forks.extend(grown.forks)
    forks.append(groups_of(comparison.scene, grown.placement.pairs))
  }

  leads_somewhere
}

// Records a placement that's grown from the seed, or what stands for the part that it's a patch of.
fn Search.record_by_size(
  self,
  reference: Size,
  seed: [Pair],
  placement: Placement,
  edit progress: Progress,
) -> Bool {
  proved require @is_consistent(), @owns(progress), reference < @references.size
  proved require @options.allow_mirror or not placement.transform.is_mirrored
  proved require is_settled(@scene(reference), placement, placement.transform.is_mirrored)
  proved require @scene(reference).has_pairs(seed)

  claim @owns(progress)

  if placement.pairs.size < @options.min_pairs { return false }

  comparison = @comparison(reference)
  verdict =
    progress.misfits.check_size(comparison, seed, placement, progress.findings, progress.shortcuts)
  match verdict {
    :right_size => return @record(reference, evened(comparison, placement), [], edit progress)
    :half_fits(half) => _ = @record(reference, half.patch, half.fringe, edit progress)
    :refused => {}
  }

  true
}

// Returns whether the placement has enough support and significance. If it's outdone, it's dropped
// all the same.
fn Search.record(
  self,
  reference: Size,
  placement: Placement,
  fringe: [Pair],
  edit progress: Progress,
) -> Bool {
  proved require @is_consistent(), @owns(progress), reference < @references.size
  proved require @options.allow_mirror or not placement.transform.is_mirrored
  proved require is_settled(@scene(reference), placement, placement.transform.is_mirrored)
  proved require @scene(reference).has_pairs(fringe)

  claim @owns(progress)

  comparison = @comparison(reference)
  scene = comparison.scene
  if not has_support(scene, placement, @options.min_pairs) { return false }

  floor = min_warning_significance(@options)
  significance = comparison.significance(placement, floor)
  if not (significance >= floor) { return false }

  distinct_count = scene.distinct_count(placement)
  is_outdone = progress.shortcuts.is_outdone(
    reference, placement.pairs, distinct_count, progress.findings, @options,
  )

  if is_outdone { return true }

  finding = Finding {
    reference,
    placement,
    distinct_count,
    significance,
    max_crowding: F64(scene.reference.member_count()) / F64(distinct_count),
    is_warning_only: not (significance >= @options.min_significance),
  }

  others = stand_ins(scene, comparison.first_per_site(placement.pairs), placement.transform.scale())
  if progress.findings.add(finding, others, fringe) is some(id) {
    progress.shortcuts.note(id, fringe, progress.findings)
  }

  true
}

fn Search.scene(self, reference: Size) -> Scene {
  require reference < @references.size

  Options { tolerance, scales, .. } = @options
  Scene { reference: @references[reference], observed: @observed, tolerance, scales }
}

inline fn Search.comparison(self, reference: Size) -> Comparison {
  require reference < @references.size

  choices = Int(@point_count) * if @options.allow_mirror { 2 } else { 1 }
  Comparison { reference, scene: @scene(reference), sites: @sites, choices, options: @options }
}

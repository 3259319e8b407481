// The search: each observed base holds a vote, and the transforms that do best are refined.

import random
import ./coincidence { has_repeats, side_slack, stand_ins }
import ./comparison { Comparison }
import ./effort { Effort, apex_noise, effort_for }
import ./findings { Finding, Findings }
import ./gaps { groups_of }
import ./matches { min_warning_significance }
import ./options { Options }
import ./placement { Pair, Placement, Scene, fewest_pairs }
import ./point_set { PointSet }
import ./refine { extend, half_of, is_settled, is_strained, middle_of, start_growth, whole_of }
import ./rivals { pick_matches }
import ./rules
import ./seeds { evened, grow_seed }
import ./shape_table { Candidate, ShapeTable, Tally }
import ./shortcuts { Shortcuts, few_findings, few_pairs }
import ./sweep { Guess, Sweep, places_to_sweep }
import ./thinning { first_per_site, has_support }
import ./triangles { Base, Triangles }

// One round of forks mends a group that's paired wrongly, and the next finds the mended one's
// rivals.
const fork_rounds = 2

// How many of a sweep's guesses may fail in a row if each pairs half of the smaller set. It takes a
// loose tolerance for so many to do better than a real pattern.
const sweep_patience = 100

// What one search works on. None of it changes as the search goes.
pub data Search {
  references: [PointSet],
  shapes: read ShapeTable,
  // How many points the references have in all.
  point_count: u32,
  observed: read PointSet,
  sites: read PointSet,
  options: Options,
}

// What a search has learned so far.
type Progress { findings: Findings, shortcuts: Shortcuts }

spec fn Search.are_sound(self, findings: [Finding]) -> Bool {
  rules.are_sound_findings(findings, @references, @observed.points, @options)
}

// The parts of a search belong together, and so do the findings.
spec fn Search.is_consistent(self) -> Bool {
  @shapes.describes(@references) and identical(@sites.points, @observed.points)
}

spec fn Search.owns(self, progress: Progress) -> Bool {
  progress.findings.observed_count() == @observed.points.size
    and progress.shortcuts.are_for(progress.findings)
    and @are_sound(progress.findings.all)
}

pub fn Search.run(self) -> List<Finding> {
  proved require @is_consistent()

  claim @are_sound(result)

  // Points that coincide would crowd each other's real neighbors out, so only sites are used.
  triangles = Triangles(@sites, @options.neighbors)

  // This spreads a finding's confirmations over its points. A fixed seed keeps answers repeatable.
  var bases = copy triangles.bases, rng = random.new(0)
  rng.shuffle(edit bases)

  findings = Findings(@sites)
  var progress = Progress { shortcuts: Shortcuts(findings), findings }
  var tally = @shapes.new_tally(), early = List<Base>()
  @sweep(edit progress)
  for base in bases {
    @hold_vote(base, triangles, edit tally, edit progress)
    if not progress.shortcuts.awaits_rival(base.from, progress.findings) { early.push(base) }
  }

  // A base that voted before a pattern's first place was known may have spent its patience there.
  for base in early {
    if progress.shortcuts.awaits_rival(base.from, progress.findings) {
      @hold_vote(base, triangles, edit tally, edit progress)
    }
  }

  // Each round looks again for a lesser match's warnings, and may turn up other lesser matches.
  for _ in 0..few_findings {
    if progress.findings.all.size > few_findings { break }

    var reopened = Set<Size>()
    for pick in pick_matches(progress.findings.all, @references, @sites, @options) {
      reopened.extend(progress.shortcuts.promote(pick.best, progress.findings))
    }

    if reopened.is_empty() { break }
    for base in bases {
      if reopened.has(base.from) { @hold_vote(base, triangles, edit tally, edit progress) }
    }
  }

  for (reference, whole) in progress.findings.all.filter_map(found => @hidden_misfit(found)) {
    progress.findings.add_repeated_misfit(
      reference, whole.transform.is_mirrored, whole.pairs, whole.pairs.size,
    )
  }

  @without_patches(progress)
}

// A few holes and a distant speck can fit so well that the rest of their part is never looked at.
// So a small finding that has repeats is grown again from its middle, at any scale.
fn Search.hidden_misfit(self, finding: Finding) -> (Size, Placement)? {
  proved require @is_consistent(), finding.reference < @references.size
  proved require @scene(finding.reference).has_pairs(finding.placement.pairs)

  claim if result is some((_, whole)) {
    every pair in whole.pairs { pair.observed < @observed.points.size }
  }

  Finding { reference, placement, distinct_count, .. } = finding
  if @options.scales is none
      or distinct_count > few_pairs
      or not has_repeats(@scene(reference), placement) {
    return none
  }

  scene = @comparison(reference).as_first_listed().scene
  pairs = middle_of(scene, first_per_site(placement.pairs, @sites.member_of))
  (reference, try whole_of(scene, Placement { ..placement, pairs }))
}

// A patch with a distant speck among its pairs can pass for a placement of the right size. Repeats
// offer more such specks, and closer fits by luck, so a match has to stand without them.
fn Search.without_patches(self, progress: Progress) -> List<Finding> {
  proved require @is_consistent(), @owns(progress)

  claim @are_sound(result)

  var kept = List<Finding>()
  for found in progress.findings.all {
    invariant @are_sound(kept)

    if progress.findings.is_in_misfit(found) { continue }
    is_doubtful = found.is_doubtful
      or (progress.findings.is_on_repeated_misfit(found) and not @bears_out(found, progress))
    kept.push(Finding { ..found, is_doubtful })
  }

  kept
}

// Whether a finding that's paired afresh is still enough, and isn't a patch of a misfit.
fn Search.bears_out(self, finding: Finding, progress: Progress) -> Bool {
  proved require @is_consistent(), @owns(progress)
  proved require finding.reference < @references.size
  proved require @scene(finding.reference).has_pairs(finding.placement.pairs)
  proved require not finding.placement.pairs.is_empty()

  Finding { reference, placement, .. } = finding
  first_listed = @comparison(reference).as_first_listed()
  scene = first_listed.scene
  sites =
    first_per_site(placement.pairs, @sites.member_of).map(pair => @sites.member_of[pair.observed])
  fresh = extend(scene, placement, sites) else return false
  needed = @options.min_significance
  if not (has_support(scene, fresh, @options.min_pairs)
      and first_listed.significance(fresh, needed) >= needed) {
    return false
  }

  shared = progress.findings.in_repeated_misfits(finding, fresh.pairs)
  not (2 * shared.size > fresh.pairs.size
    and scene.fit_to(shared, placement.transform.is_mirrored) is some(patch)
    and is_strained(scene, patch))
}

// Looks for patterns whose points aren't neighbors, if the scale is known and the sets are small.
fn Search.sweep(self, edit progress: Progress) {
  proved require @is_consistent(), @owns(progress)

  claim @owns(progress)

  scales = @options.scales else return
  places =
    places_to_sweep(@references, @point_count, @sites, scales, @options.tolerance) else return
  for reference, set in places {
    sweep = Sweep(set, @sites, scales, @options.tolerance)

    // Any three of many points fit somewhere, so those are left to the vote among neighbors.
    min_pairs = max(@options.min_pairs, min(sweep.half(), fewest_pairs + 1))
    for base in sweep.bases() {
      guesses = sweep.guesses(base, min_pairs, @options.allow_mirror)
      @follow_guesses(reference, guesses, sweep.half(), edit progress)
    }
  }
}

// Tries a sweep's guesses in order, for as long as they keep leading somewhere.
fn Search.follow_guesses(
  self,
  reference: Size,
  guesses: [Guess],
  half: Size,
  edit progress: Progress,
) {
  proved require @is_consistent(), @owns(progress), reference < @references.size
  proved require every guess in guesses {
    @scene(reference).has_pairs(guess.pairs) and (@options.allow_mirror or not guess.is_mirrored)
  }

  claim @owns(progress)

  var misses = 0
  for guess in guesses {
    Guess { pairs, is_mirrored, .. } = guess
    if misses >= @options.patience and (pairs.size < half or misses >= sweep_patience) { return }

    // If it's part of a fuller placement, a longer base has found that already.
    if progress.shortcuts.is_outdone(reference, pairs, pairs.size, progress.findings, @options) {
      continue
    }

    if @explore(reference, pairs, is_mirrored, edit progress) {
      misses = 0
    } else if not @fits_other_scale(reference, pairs, is_mirrored) {
      misses += 1
    }
  }
}

fn Search.hold_vote(
  self,
  base: Base,
  triangles: Triangles,
  edit tally: Tally,
  edit progress: Progress,
) {
  proved require @is_consistent(), @owns(progress), tally.is_for(@shapes)
  proved require base.is_among(@observed.points.size),
    triangles.points.size == @observed.points.size

  claim @owns(progress) and tally.is_for(@shapes)

  skipped = progress.shortcuts.references_to_skip(base, progress.findings)
  length = base.length(@sites.points)
  slack = side_slack(@options.tolerance)
  lengths = @options.scales.map(scales => scales.inverse().stretch(length, slack))
  shapes = triangles.shapes(base, apex_noise * @options.tolerance)
  Effort { blur, patience } =
    effort_for(length, shapes.size, triangles.area_per_point, @shapes.base_count(), @options)
  candidates = @shapes.poll(shapes, blur, @options.allow_mirror, skipped, edit tally, lengths)
  @follow_votes(base, candidates, patience, edit progress)
}

fn has_more_votes(a: Candidate, b: Candidate) -> Bool { a.votes > b.votes }

// Tries a base's candidates in order of their votes, for as long as they keep leading somewhere.
fn Search.follow_votes(
  self,
  base: Base,
  candidates: [Candidate],
  patience: Size,
  edit progress: Progress,
) {
  proved require @is_consistent(), @owns(progress), base.is_among(@observed.points.size)
  proved require every candidate in candidates {
    @shapes.knows(candidate) and (@options.allow_mirror or not candidate.is_mirrored)
  }

  claim @owns(progress)

  var ranking = Heap<Candidate>(), misses = 0
  for candidate in candidates { ranking.push(candidate, has_more_votes) }
  while misses < patience and ranking.pop(has_more_votes) is some(candidate) {
    reference = @shapes.reference_of(candidate)
    partner = @shapes.base_of(candidate)
    seed = [
      Pair { reference: partner.from, observed: base.from, error: 0.0 },
      Pair { reference: partner.to, observed: base.to, error: 0.0 },
    ]

    if @explore(reference, seed, candidate.is_mirrored, edit progress) {
      misses = 0
    } else if not progress.shortcuts.is_in_first_place(
      base.from, reference, partner, progress.findings,
    ) and not @fits_other_scale(reference, seed, candidate.is_mirrored) {
      // Wrong guesses in a pattern's first place don't count, or they'd take its second one's turn.
      // Nor do its copies at other scales.
      misses += 1
    }
  }
}

// Whether the seed leads to enough pairs that fit, but only outside the range of scales.
fn Search.fits_other_scale(self, reference: Size, seed: [Pair], is_mirrored: Bool) -> Bool {
  proved require reference < @references.size, @scene(reference).has_pairs(seed)

  if @options.scales is none { return false }
  scene = @scene(reference)
  free = start_growth(Scene { ..scene, scales: none }, seed, is_mirrored) else return false
  free.best.pairs.size >= @options.min_pairs
    and scene.fit_to(free.best.pairs, is_mirrored) is some(confined)
    and confined.max_error() > scene.tolerance
}

// Returns whether the seed leads to a placement, even one that's known already or outdone.
fn Search.explore(
  self,
  reference: Size,
  seed: [Pair],
  is_mirrored: Bool,
  edit progress: Progress,
) -> Bool {
  proved require @is_consistent(), @owns(progress), @options.allow_mirror or not is_mirrored
  proved require reference < @references.size, @scene(reference).has_pairs(seed)

  claim @owns(progress)

  // A doubtful finding may come out better from another seed, and so may any from a fuller one.
  if progress.findings.holder_of(reference, is_mirrored, seed) is some(id)
      and not progress.findings.all[id].is_doubtful
      and progress.findings.all[id].distinct_count >= seed.size {
    progress.shortcuts.confirm(id, progress.findings)
    return true
  }

  if progress.findings.misfits_cover(reference, is_mirrored, seed) { return true }

  var forks = List<List<Pair>>()
  leads_somewhere = @follow(reference, seed, is_mirrored, edit progress, edit forks)
  for _ in 0..fork_rounds {
    for fork in replace(edit forks, []) {
      _ = @follow(reference, fork, is_mirrored, edit progress, edit forks)
    }
  }

  leads_somewhere
}

// Grows the seed and judges it. A new finding with far apart groups adds seeds to `forks`, since it
// will keep any vote from leading to them: its other ways across a gap, and each group by itself,
// in case the rest are paired a pitch off.
fn Search.follow(
  self,
  reference: Size,
  seed: [Pair],
  is_mirrored: Bool,
  edit progress: Progress,
  edit forks: List<List<Pair>>,
) -> Bool {
  proved require @is_consistent(), @owns(progress), @options.allow_mirror or not is_mirrored
  proved require reference < @references.size, @scene(reference).has_pairs(seed)
  proved require every fork in forks { @scene(reference).has_pairs(fork) }

  claim @owns(progress)
  claim every fork in forks { @scene(reference).has_pairs(fork) }

  comparison = @comparison(reference)
  grown = match grow_seed(comparison, seed, is_mirrored, progress.findings, progress.shortcuts) {
    :grown(found) => found
    :old_news => return true
    :dead_end => return false
  }

  revision = progress.findings.revision
  leads_somewhere = @keep(reference, seed, grown.placement, edit progress)
  if progress.findings.revision != revision {
    forks.extend(grown.forks)
    forks.append(groups_of(@scene(reference), grown.placement.pairs))
  }

  leads_somewhere
}

// Judges a placement that's fully grown from the seed, or the part that it's a patch of.
fn Search.keep(
  self,
  reference: Size,
  seed: [Pair],
  placement: Placement,
  edit progress: Progress,
) -> Bool {
  proved require @is_consistent(), @owns(progress), reference < @references.size
  proved require @options.allow_mirror or not placement.transform.is_mirrored
  proved require is_settled(@scene(reference), placement, placement.transform.is_mirrored)
  proved require @scene(reference).has_pairs(seed)

  claim @owns(progress)

  if placement.pairs.size < @options.min_pairs { return false }

  scene = @scene(reference)
  is_mirrored = placement.transform.is_mirrored
  fuller = if is_strained(scene, placement) { whole_of(scene, placement) } else { none }
  whole = fuller
    else return @judge(reference, evened(@comparison(reference), placement), [], edit progress)

  count = scene.distinct_count(whole)
  pairs = whole.pairs + stand_ins(scene, whole.pairs, whole.transform.scale())
  var half = half_of(scene, whole, placement)

  // The first listings say whether half of it fits, though a match may then pair any of them.
  if has_repeats(scene, whole) {
    progress.findings.add_repeated_misfit(reference, is_mirrored, pairs, count)
    first = @half_from(reference, seed, whole, progress)
    is_all_in = first is some(fit) and scene.distinct_count(fit) >= count
    if first is none or half is none or is_all_in { half = first }
  }

  if half is some(patch) {
    _ = @judge(reference, patch, pairs, edit progress)
  } else {
    progress.findings.add_misfit(reference, is_mirrored, pairs, count)
  }

  true
}

// Pairs a part of the wrong size afresh, and returns the half of it that fits, if there is one.
fn Search.half_from(
  self,
  reference: Size,
  seed: [Pair],
  whole: Placement,
  progress: Progress,
) -> Placement? {
  proved require @is_consistent(), @owns(progress)
  proved require reference < @references.size
  proved require @scene(reference).has_pairs(seed), @scene(reference).has_pairs(whole.pairs)

  claim if result is some(half) {
    is_settled(@scene(reference), half, whole.transform.is_mirrored)
  }

  first_listed = @comparison(reference).as_first_listed()
  scene = first_listed.scene
  is_mirrored = whole.transform.is_mirrored
  free = try start_growth(Scene { ..scene, scales: none }, whole.pairs, is_mirrored)
  outcome = grow_seed(first_listed, seed, is_mirrored, progress.findings, progress.shortcuts)
  half_of(scene, free.best, if outcome is :grown(grown) { some(grown.placement) } else { none })
}

// Returns whether the placement has enough support and significance, and keeps it if it could be
// reported.
fn Search.judge(
  self,
  reference: Size,
  placement: Placement,
  fringe: [Pair],
  edit progress: Progress,
) -> Bool {
  proved require @is_consistent(), @owns(progress), reference < @references.size
  proved require @options.allow_mirror or not placement.transform.is_mirrored
  proved require is_settled(@scene(reference), placement, placement.transform.is_mirrored)
  proved require @scene(reference).has_pairs(fringe)

  claim @owns(progress)

  scene = @scene(reference)
  if not has_support(scene, placement, @options.min_pairs) { return false }

  floor = min_warning_significance(@options)
  significance = @comparison(reference).significance(placement, floor)
  if not (significance >= floor) { return false }

  is_doubtful = not (significance >= @options.min_significance)
  distinct_count = scene.distinct_count(placement)
  if not progress.shortcuts.is_outdone(
    reference, placement.pairs, distinct_count, progress.findings, @options,
  ) {
    firsts = first_per_site(placement.pairs, @sites.member_of)
    others = stand_ins(scene, firsts, placement.transform.scale())
    max_crowding = F64(scene.reference.member_count()) / F64(distinct_count)
    finding = Finding {
      reference,
      placement,
      distinct_count,
      significance,
      max_crowding,
      is_doubtful,
    }

    if progress.findings.add(finding, others, fringe) is some(id) {
      progress.shortcuts.note(id, fringe, progress.findings)
    }
  }

  true
}

fn Search.scene(self, reference: Size) -> Scene {
  require reference < @references.size

  Options { tolerance, scales, .. } = @options
  Scene { reference: @references[reference], observed: @observed, tolerance, scales }
}

fn Search.comparison(self, reference: Size) -> Comparison {
  require reference < @references.size

  choices = Int(@point_count) * if @options.allow_mirror { 2 } else { 1 }
  Comparison { reference, scene: @scene(reference), sites: @sites, choices, options: @options }
}

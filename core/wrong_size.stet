// Refuses a part of the wrong size, in a search that's held to a range of scales.
//
// Such a part is a misfit: the whole of it fits only outside the range, but many small patches of
// it fit inside. A misfit matches once, on its fullest patch, if that's half of it. Otherwise it's
// refused. Whether half fits goes by each hole's first listing, or every new measurement would give
// a hole another try at the tolerance.
//
// A search comes here at three moments:
// 1. Before it grows a seed, `can_skip` says if that would only lead to a refused part again.
// 2. Once a seed is grown, `check_size` says if it's a patch, and notes the misfit.
// 3. At the end, `look_behind` and `standing_of` catch the patches that passed for the right size.

import ./coincidence { has_repeats, stand_ins }
import ./comparison { Comparison }
import ./findings { Finding, Findings }
import ./links { Link }
import ./options { Options }
import ./placement { Pair, Placement, Scene, fewest_pairs }
import ./refine { extend, is_settled, max_doublings, start_growth }
import ./seeds { grow_seed }
import ./shortcuts { Shortcuts, few_pairs }
import ./thinning { has_support }
import ./transform { Circle, distance }

// A placement is taken to be at a scale in the range unless a free scale would move its outermost
// point by this many tolerances.
const min_strain = 0.25

// Two grids of nearly the same pitch overlap in too many ways to try them all.
const few_refusals = 100

// The misfits that a search has met. A site or a point goes with its reference's number.
pub type Misfits {
  by_link: Map<Link, Marks> = Map(),
  by_site: Map<(Size, Size), Marks> = Map(),
  refused_points: Set<(Size, Size)> = Set(),
  refusals_until_shortcuts: Size = few_refusals,
}

type Misfit { distinct_count: Size, is_refused: Bool, has_repeats: Bool }

// What's known of the misfits that have one link, or one site.
type Marks {
  is_refused: Bool = false,
  // The distinct pairs of the latest that's refused, unless it's small enough to hold a real match.
  refused_count: Size = 0,
  // Those of the fullest that has repeats, even if it's small or half of it fits.
  repeated_count: Size = 0,
}

pub fn Misfits.new() -> Misfits { Misfits {} }

fn Misfits.add(edit self, misfit: Misfit, links: [Link]) {
  if misfit.is_refused and @refusals_until_shortcuts > 0 { @refusals_until_shortcuts -= 1 }
  for link in links {
    @by_link.get_or_insert(link, Marks {}).add(misfit)
    @by_site.get_or_insert((link.reference, link.site), Marks {}).add(misfit)
    if misfit.is_refused { @refused_points.add((link.reference, link.reference_point)) }
  }
}

fn Marks.add(edit self, misfit: Misfit) {
  Misfit { distinct_count, .. } = misfit
  if misfit.is_refused { @is_refused = true }
  if misfit.is_refused and distinct_count > few_pairs { @refused_count = distinct_count }
  if misfit.has_repeats { @repeated_count = max(@repeated_count, distinct_count) }
}

fn Misfits.at_link(self, link: Link) -> Marks { @by_link.get(link) else Marks {} }

// Of the misfits on the link's site, whatever partner they give it.
fn Misfits.at_site(self, link: Link) -> Marks {
  @by_site.get((link.reference, link.site)) else Marks {}
}

// A placement only counts as a patch of a misfit that's far fuller. A part with one group of holes
// paired a pitch off is a misfit too, and mustn't hide the part.
fn dwarfs(misfit_count: Size, count: Size) -> Bool { misfit_count > 2 * count }

// Whether over half of the pairs are those of a refused part that dwarfs this `count`.
fn Misfits.is_refused_patch(
  self,
  comparison: Comparison,
  pairs: [Pair],
  is_mirrored: Bool,
  count: Size,
) -> Bool {
  proved require comparison.is_consistent(), comparison.scene.has_pairs(pairs)

  shared = pairs.count(pair => {
    dwarfs(@at_link(comparison.link(pair, is_mirrored)).refused_count, count)
  })

  2 * shared > pairs.size
}

// Every base on a refused part leads to another patch of it. Once many parts have been refused,
// it's enough that the seed's points are theirs, however it pairs them.
pub fn Misfits.can_skip(self, comparison: Comparison, seed: [Pair], is_mirrored: Bool) -> Bool {
  proved require comparison.is_consistent(), comparison.scene.has_pairs(seed)

  if @refusals_until_shortcuts > 0 {
    return @is_refused_patch(comparison, seed, is_mirrored, seed.size)
  }

  seed.all(pair => {
    link = comparison.link(pair, is_mirrored)
    @refused_points.has((link.reference, link.reference_point)) and @at_site(link).is_refused
  })
}

pub type Verdict = right_size | half_fits(Half) | refused

// The one patch that stands for a misfit, and all of the misfit's pairs, which lead to that patch.
pub data Half { patch: Placement, fringe: List<Pair> }

// Judges a placement that's fully grown from the seed.
pub fn Misfits.check_size(
  edit self,
  comparison: Comparison,
  seed: [Pair],
  placement: Placement,
  findings: Findings,
  shortcuts: Shortcuts,
) -> Verdict {
  proved require comparison.is_consistent(), comparison.scene.has_pairs(seed)
  proved require is_settled(comparison.scene, placement, placement.transform.is_mirrored)
  proved require shortcuts.are_for(findings),
    findings.observed_count() == comparison.sites.points.size

  claim if result is :half_fits(half) {
    is_settled(comparison.scene, half.patch, placement.transform.is_mirrored)
      and comparison.scene.has_pairs(half.fringe)
  }

  scene = comparison.scene
  if not is_strained(scene, placement) { return :right_size }
  whole = whole_of(scene, placement) else return :right_size

  distinct_count = scene.distinct_count(whole)
  is_repeated = has_repeats(scene, whole)
  var half = half_of(scene, whole, placement)
  if is_repeated {
    // The first listings say whether half of it fits, though a match may then pair any of them. But
    // if every hole fits as first listed, it's only the repeats that strain the range, and pairing
    // those could cost a part of the right size a hole.
    first = half_as_first_listed(comparison, seed, whole, findings, shortcuts)
    every_hole_fits = first is some(patch) and scene.distinct_count(patch) >= distinct_count
    if first is none or half is none or every_hole_fits { half = first }
  }

  pairs = whole.pairs + stand_ins(scene, whole.pairs, whole.transform.scale())
  if half is none or is_repeated {
    misfit = Misfit { distinct_count, is_refused: half is none, has_repeats: is_repeated }
    @add(misfit, comparison.links(pairs, placement.transform.is_mirrored))
  }

  patch = half else return :refused
  :half_fits(Half { patch, fringe: pairs })
}

// Pairs a misfit afresh without its repeats, and returns the half of it that fits, if there is one.
fn half_as_first_listed(
  comparison: Comparison,
  seed: [Pair],
  whole: Placement,
  findings: Findings,
  shortcuts: Shortcuts,
) -> Placement? {
  proved require comparison.is_consistent()
  proved require comparison.scene.has_pairs(seed), comparison.scene.has_pairs(whole.pairs)
  proved require shortcuts.are_for(findings),
    findings.observed_count() == comparison.sites.points.size

  claim if result is some(half) {
    is_settled(comparison.scene, half, whole.transform.is_mirrored)
  }

  first_listed = comparison.as_first_listed()
  scene = first_listed.scene
  is_mirrored = whole.transform.is_mirrored
  free = try start_growth(Scene { ..scene, scales: none }, whole.pairs, is_mirrored)
  outcome = grow_seed(first_listed, seed, is_mirrored, findings, shortcuts)
  half_of(scene, free.best, if outcome is :grown(grown) { some(grown.placement) } else { none })
}

// A few holes and a distant speck can fit so well that the rest of their part is never looked at.
// So this grows a small finding that has repeats again from its middle, and notes any misfit.
pub fn Misfits.look_behind(edit self, comparison: Comparison, finding: Finding) {
  proved require comparison.is_consistent(), comparison.scene.has_pairs(finding.placement.pairs)

  placement = finding.placement
  if comparison.scene.scales is none
      or finding.distinct_count > few_pairs
      or not has_repeats(comparison.scene, placement) {
    return
  }

  scene = comparison.as_first_listed().scene
  pairs = middle_of(scene, comparison.first_per_site(placement.pairs))
  whole = whole_of(scene, Placement { ..placement, pairs }) else return
  misfit = Misfit { distinct_count: whole.pairs.size, is_refused: false, has_repeats: true }
  @add(misfit, comparison.links(whole.pairs, whole.transform.is_mirrored))
}

pub type Standing = stands | only_a_warning | left_out

// A patch with a distant speck among its pairs can pass for a placement of the right size. Repeats
// offer more such specks, and closer fits by luck. So a finding that's mostly on the sites of a
// misfit with repeats has to stand without them. If it can't, it may still warn of a match.
pub fn Misfits.standing_of(self, comparison: Comparison, finding: Finding) -> Standing {
  proved require comparison.is_consistent(), comparison.scene.has_pairs(finding.placement.pairs)

  Finding { placement, distinct_count, .. } = finding
  firsts = comparison.first_per_site(placement.pairs)
  is_mirrored = placement.transform.is_mirrored
  if @is_refused_patch(comparison, firsts, is_mirrored, distinct_count) { return :left_out }
  if finding.is_warning_only { return :only_a_warning }

  links = comparison.links(firsts, is_mirrored)
  suspects = links.count(link => dwarfs(@at_site(link).repeated_count, distinct_count))
  if 2 * suspects <= links.size or @stands_as_first_listed(comparison, finding) {
    :stands
  } else {
    :only_a_warning
  }
}

// Whether a finding is still enough once it's paired afresh without repeats, and is then no patch.
fn Misfits.stands_as_first_listed(self, comparison: Comparison, finding: Finding) -> Bool {
  proved require comparison.is_consistent(), comparison.scene.has_pairs(finding.placement.pairs)
  proved require not finding.placement.pairs.is_empty()

  first_listed = comparison.as_first_listed()
  probes = comparison.paired_sites(finding.placement.pairs)
  fresh = extend(first_listed.scene, finding.placement, probes) else return false
  Options { min_pairs, min_significance, .. } = comparison.options
  has_support(first_listed.scene, fresh, min_pairs)
    and first_listed.significance(fresh, min_significance) >= min_significance
    and not @is_repeated_patch(first_listed, fresh, finding.distinct_count)
}

// Whether over half of the pairs are those of a misfit that has repeats and dwarfs this `count`,
// and they strain the range once they're fitted alone.
fn Misfits.is_repeated_patch(
  self,
  comparison: Comparison,
  placement: Placement,
  count: Size,
) -> Bool {
  proved require comparison.is_consistent(), comparison.scene.has_pairs(placement.pairs)

  is_mirrored = placement.transform.is_mirrored
  shared = placement.pairs.filter(pair => {
    dwarfs(@at_link(comparison.link(pair, is_mirrored)).repeated_count, count)
  })

  2 * shared.size > placement.pairs.size
    and comparison.scene.fit_to(shared, is_mirrored) is some(patch)
    and is_strained(comparison.scene, patch)
}

// Whether the range of scales holds a placement back.
fn is_strained(scene: Scene, placement: Placement) -> Bool {
  proved require scene.has_pairs(placement.pairs)

  if scene.scales is none { return false }
  Placement { transform, pairs } = placement
  free = Scene { ..scene, scales: none }
  relaxed = free.fit_to(pairs, transform.is_mirrored) else return false
  strain = (relaxed.transform.scale() / transform.scale() - 1.0).abs()
  strain * Circle.around(scene.observed_points(pairs)).radius >= min_strain * scene.tolerance
}

// The fuller placement that this one is a patch of, if it fits only outside the range of scales.
fn whole_of(scene: Scene, patch: Placement) -> Placement? {
  proved require scene.has_pairs(patch.pairs)

  claim if result is some(whole) {
    scene.has_pairs(whole.pairs) and whole.transform.is_mirrored == patch.transform.is_mirrored
  }

  free = Scene { ..scene, scales: none }
  is_mirrored = patch.transform.is_mirrored
  var growth = try start_growth(free, patch.pairs, is_mirrored)
  for _ in 0..max_doublings {
    if growth.is_hopeless(free) or not growth.widen(free) { break }
  }

  whole = try scene.fit_to(growth.best.pairs, is_mirrored)
  if whole.max_error() > scene.tolerance
      and scene.distinct_count(whole) > scene.distinct_count(patch) {
    whole
  } else {
    none
  }
}

// The fuller of this `patch` and the one in the middle of the misfit, if that's half of the whole.
fn half_of(scene: Scene, whole: Placement, patch: Placement?) -> Placement? {
  proved require scene.has_pairs(whole.pairs)
  proved require if patch is some(given) { is_settled(scene, given, whole.transform.is_mirrored) }

  claim if result is some(half) { is_settled(scene, half, whole.transform.is_mirrored) }

  var best = patch, most = patch.map(given => scene.distinct_count(given)) else 0
  if start_growth(scene, whole.pairs, whole.transform.is_mirrored) is some(middle)
      and scene.distinct_count(middle.best) > most {
    (best, most) = (middle.best, scene.distinct_count(middle.best))
  }

  if 2 * most >= scene.distinct_count(whole) { best } else { none }
}

// The few pairs that are nearest to the center of these.
fn middle_of(scene: Scene, pairs: [Pair]) -> List<Pair> {
  proved require scene.has_pairs(pairs)

  claim scene.has_pairs(result)

  center = Circle.around(scene.observed_points(pairs)).center
  pairs
    .sorted_by(pair => distance(scene.observed.points[pair.observed], center))
    .first_items(fewest_pairs)
    .list()
}

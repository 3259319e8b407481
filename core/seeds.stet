// Grows a seed, which is the few pairs that a vote or a sweep suggests, for as long as that's worth
// doing. refine.stet and gaps.stet take the steps, and this decides when to stop.

import ./comparison { Comparison }
import ./findings { Findings }
import ./gaps { faces_gap, leap, stands_apart }
import ./placement { Pair, Placement, fewest_pairs }
import ./refine { is_settled, max_doublings, prospect, start_growth }
import ./shortcuts { Shortcuts, few_pairs }

// A placement that's this significant is grown to the end, however few points it pairs. This isn't
// `min_significance`, since turning that off would then grow every wrong guess over both whole
// sets.
const significance_to_persist = 3.0

// It takes this much to try every way across a gap, which is too slow for each wrong guess.
const significance_to_leap = 0.0

// What came of growing a seed. Old news is a placement that's known already, or outdone.
pub type Outcome = grown(Grown) | old_news | dead_end

// The `forks` are the pairs of the other ways across a gap that did about as well.
pub data Grown { placement: Placement, forks: List<List<Pair>> }

pub fn grow_seed(
  comparison: Comparison,
  seed: [Pair],
  is_mirrored: Bool,
  findings: Findings,
  shortcuts: Shortcuts,
) -> Outcome {
  proved require comparison.is_consistent(), comparison.scene.has_pairs(seed)
  proved require shortcuts.are_for(findings),
    findings.observed_count() == comparison.sites.points.size

  claim if result is :grown(grown) {
    is_settled(comparison.scene, grown.placement, is_mirrored)
      and every fork in grown.forks { comparison.scene.has_pairs(fork) }
  }

  scene = comparison.scene
  var growth = start_growth(scene, seed, is_mirrored) else return :dead_end
  var forks = List<List<Pair>>()
  for _ in 0..max_doublings {
    if faces_gap(scene, growth) and rules_out_luck(comparison, growth.best, significance_to_leap) {
      forks.append(leap(scene, edit growth, comparison.options.alternative_share))
    }

    if not growth.widen(scene) { break }

    best = growth.best
    if growth.is_hopeless(scene) and not rules_out_luck(comparison, best, significance_to_persist) {
      return :dead_end
    }

    if is_old_news(comparison, best, findings, shortcuts) { return :old_news }
  }

  :grown(Grown { placement: growth.best, forks })
}

fn rules_out_luck(comparison: Comparison, placement: Placement, needed: F64) -> Bool {
  proved require comparison.is_consistent(), comparison.scene.has_pairs(placement.pairs)

  placement.pairs.size > fewest_pairs and comparison.significance(placement, needed) >= needed
}

// Whether a placement that's still growing is on its way to being outdone, or to a known finding.
// There's no telling for one that has yet to cross a gap.
fn is_old_news(
  comparison: Comparison,
  placement: Placement,
  findings: Findings,
  shortcuts: Shortcuts,
) -> Bool {
  proved require comparison.is_consistent(), comparison.scene.has_pairs(placement.pairs)
  proved require shortcuts.are_for(findings),
    findings.observed_count() == comparison.sites.points.size

  Comparison { reference, scene, options, .. } = comparison
  Placement { transform, pairs } = placement
  if pairs.size <= few_pairs or stands_apart(scene, placement) { return false }

  shortcuts.is_outdone(reference, pairs, prospect(scene, placement), findings, options)
    or (findings.version_of(reference, transform.is_mirrored, pairs) is some(id)
      and findings.all[id].distinct_count >= scene.distinct_count(placement))
}

// A hole that's paired several times pulls the fit toward itself. If that costs other holes their
// pairs, this pairs each only once.
pub fn evened(comparison: Comparison, placement: Placement) -> Placement {
  proved require comparison.is_consistent()
  proved require is_settled(comparison.scene, placement, placement.transform.is_mirrored)

  claim is_settled(comparison.scene, result, placement.transform.is_mirrored)

  Placement { transform, pairs } = placement
  firsts = comparison.first_per_site(pairs)
  if firsts.size == pairs.size { return placement }

  scene = comparison.as_first_listed().scene
  even = start_growth(scene, firsts, transform.is_mirrored)?.best else return placement
  if scene.distinct_count(even) > scene.distinct_count(placement) { even } else { placement }
}

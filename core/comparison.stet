// One of a search's references against the observed points, with what it takes to judge a
// placement.

import ./links { Link, links_of }
import ./luck
import ./options { Options }
import ./placement { Pair, Placement, Scene }
import ./point_set { PointSet }
import ./thinning

pub data Comparison {
  reference: Size,
  scene: Scene,
  sites: read PointSet,
  // How many reference points the whole search could start from.
  choices: Size,
  options: read Options,
}

// The sites are those of the scene's observed points.
pub spec fn Comparison.is_consistent(self) -> Bool {
  identical(@sites.points, @scene.observed.points)
}

// As it would be if each hole were listed only once, in both sets. Points keep their ids, so a
// placement that's found in this holds in the original too.
pub fn Comparison.as_first_listed(self) -> Comparison {
  Comparison { ..self, scene: Scene { ..@scene, observed: @sites, skips_copies: true } }
}

pub fn Comparison.first_per_site(self, pairs: [Pair]) -> List<Pair> {
  proved require @is_consistent(), @scene.has_pairs(pairs)

  claim @scene.has_pairs(result) and result.is_empty() == pairs.is_empty()

  thinning.first_per_site(pairs, @sites.member_of)
}

// Each site that has one of the pairs.
pub fn Comparison.paired_sites(self, pairs: [Pair]) -> List<Size> {
  proved require @is_consistent(), @scene.has_pairs(pairs)

  claim @sites.has_ids(result)

  thinning.first_per_site(pairs, @sites.member_of).map(pair => @sites.member_of[pair.observed])
}

pub fn Comparison.link(self, pair: Pair, is_mirrored: Bool) -> Link {
  proved require @is_consistent(), pair.observed < @scene.observed.points.size

  Link(@reference, is_mirrored, pair, @sites.member_of)
}

pub fn Comparison.links(self, pairs: [Pair], is_mirrored: Bool) -> List<Link> {
  proved require @is_consistent(), @scene.has_pairs(pairs)

  claim result.size == pairs.size

  links_of(@reference, is_mirrored, pairs, @sites.member_of)
}

// An answer that's under `floor` may really be further under it.
pub fn Comparison.significance(self, placement: Placement, floor: F64) -> F64 {
  require not placement.pairs.is_empty()
  proved require @is_consistent(), @scene.has_pairs(placement.pairs)

  luck.significance(@scene, @sites, placement, @choices, floor)
}

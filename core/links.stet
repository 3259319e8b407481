// A link names a pair in the same way for every placement that has it, whichever sighting it uses.

import ./placement { Pair }

// Two links fix a transform, so different placements seldom share more than one.
pub data Link { reference: Size, is_mirrored: Bool, reference_point: Size, site: Size }

pub fn Link.new(reference: Size, is_mirrored: Bool, pair: Pair, site_of: [Size]) -> Link {
  proved require pair.observed < site_of.size

  Link { reference, is_mirrored, reference_point: pair.reference, site: site_of[pair.observed] }
}

pub fn links_of(reference: Size, is_mirrored: Bool, pairs: [Pair], site_of: [Size]) -> List<Link> {
  proved require every pair in pairs { pair.observed < site_of.size }

  claim result.size == pairs.size

  pairs.map(pair => Link(reference, is_mirrored, pair, site_of))
}

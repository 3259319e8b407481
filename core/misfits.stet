// Placements that fit only outside the range of scales, though a patch of each fits inside it.
// Every base on one leads to another patch, so they're kept, to be grown only once.

import ./placement { Pair }

// A placement that's this small is cheap to grow again, and may hold a real match.
const few_pairs = 32

// Two grids of nearly the same pitch overlap in too many ways to try them all.
const few_misfits = 100

// Each key is a reference's number, and then one of its points, a site, or both. A link comes with
// its misfit's count of distinct pairs.
pub type Misfits {
  links: Map<(Size, Bool, Size, Size), Size> = Map(),
  points: Set<(Size, Size)> = Set(),
  sites: Set<(Size, Size)> = Set(),
  until_shortcuts: Size = few_misfits,
}

pub fn Misfits.new() -> Misfits { Misfits {} }

// Observed points go by their sites in these pairs.
pub fn Misfits.add(edit self, reference: Size, is_mirrored: Bool, pairs: [Pair], count: Size) {
  if @until_shortcuts > 0 { @until_shortcuts -= 1 }
  for pair in pairs {
    @points.add((reference, pair.reference))
    @sites.add((reference, pair.observed))
    if count > few_pairs {
      @links[(reference, is_mirrored, pair.reference, pair.observed)] = count
    }
  }
}

// Whether over half of the pairs are a large misfit's, that has over twice their `count` of
// distinct ones. A part with one group of holes paired a pitch off is a misfit too, and mustn't
// hide the part.
pub fn Misfits.hold(self, reference: Size, is_mirrored: Bool, pairs: [Pair], count: Size) -> Bool {
  held = pairs.count(pair => {
    @links.get((reference, is_mirrored, pair.reference, pair.observed)) is some(whole)
      and whole > 2 * count
  })

  2 * held > pairs.size
}

// Whether the seed can be passed over. Once there are many misfits, any on their points can.
pub fn Misfits.cover(self, reference: Size, is_mirrored: Bool, seed: [Pair]) -> Bool {
  if @until_shortcuts > 0 { return @hold(reference, is_mirrored, seed, seed.size) }

  seed.all(pair => {
    @points.has((reference, pair.reference)) and @sites.has((reference, pair.observed))
  })
}

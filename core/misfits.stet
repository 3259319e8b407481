// Placements that fit only outside the range of scales, though a patch of each fits inside it.
// Every base on one leads to another patch, so they're kept, to be grown only once.

import ./findings { Link }
import ./shortcuts { few_pairs }

// Two grids of nearly the same pitch overlap in too many ways to try them all.
const few_misfits = 100

// A link comes with its misfit's count of distinct pairs. The other keys are a reference's number,
// and then one of its points, or a site.
pub type Misfits {
  links: Map<Link, Size> = Map(),
  points: Set<(Size, Size)> = Set(),
  sites: Set<(Size, Size)> = Set(),
  until_shortcuts: Size = few_misfits,
  // Those that have repeats, even if they're small or half fit. A key has its fullest one's count.
  repeated_links: Map<Link, Size> = Map(),
  repeated_sites: Map<(Size, Size), Size> = Map(),
}

pub fn Misfits.new() -> Misfits { Misfits {} }

pub fn Misfits.add(edit self, links: [Link], count: Size) {
  if @until_shortcuts > 0 { @until_shortcuts -= 1 }
  for link in links {
    @points.add((link.reference, link.reference_point))
    @sites.add((link.reference, link.site))
    if count > few_pairs { @links[link] = count }
  }
}

// Whether over half of the links are a large misfit's, that has over twice their `count` of
// distinct pairs. A part with one group of holes paired a pitch off is a misfit too, and mustn't
// hide the part.
pub fn Misfits.hold(self, links: [Link], count: Size) -> Bool {
  2 * links.count(link => dwarfs(@links.get(link), count)) > links.size
}

// Whether the seed can be passed over. Once there are many misfits, any on their points can.
pub fn Misfits.cover(self, seed: [Link]) -> Bool {
  if @until_shortcuts > 0 { return @hold(seed, seed.size) }

  seed.all(link => {
    @points.has((link.reference, link.reference_point)) and @sites.has((link.reference, link.site))
  })
}

pub fn Misfits.add_repeated(edit self, links: [Link], count: Size) {
  for link in links {
    edit at_link = @repeated_links.get_or_insert(link, 0)
    at_link = max(at_link, count)
    edit at_site = @repeated_sites.get_or_insert((link.reference, link.site), 0)
    at_site = max(at_site, count)
  }
}

// Whether the link is in a misfit that has repeats, and over twice this `count`.
pub fn Misfits.repeated_ones_have(self, link: Link, count: Size) -> Bool {
  dwarfs(@repeated_links.get(link), count)
}

// Whether over half of the links' sites are in such a misfit, whatever their partners.
pub fn Misfits.repeated_ones_surround(self, links: [Link], count: Size) -> Bool {
  2 * links.count(link => dwarfs(@repeated_sites.get((link.reference, link.site)), count))
    > links.size
}

fn dwarfs(whole: Size?, count: Size) -> Bool { whole is some(most) and most > 2 * count }

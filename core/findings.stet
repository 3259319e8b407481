// What a search has found so far, kept so that it needn't find anything twice.

import ./links { Link, links_of }
import ./most_common { most_common }
import ./placement { Pair, Placement, fewest_pairs }
import ./point_set { PointSet }
import ./thinning { first_per_site }

pub data Finding {
  reference: Size,
  placement: Placement,
  // How many pairs it has, if those that coincide count as one.
  distinct_count: Size,
  significance: F64,
  // How many points the reference has for each distinct pair. No rival is more crowded than that.
  max_crowding: F64 = 1.0,
  // It could be luck, or it's a patch of a part of the wrong size that fits only by its repeats. So
  // it can be a warning, but it's never a match.
  is_warning_only: Bool = false,
}

// Lower is better. Symmetric findings differ only by rounding, and then the plainest comes first.
pub fn Finding.rank(self) -> (Bool, Int, F64, Bool, F64) {
  transform = @placement.transform
  (
    @is_warning_only,
    -@distinct_count,
    -@significance.round_to(1),
    transform.is_mirrored,
    transform.angle().abs(),
  )
}

// Of two versions of a finding with the same distinct pairs, the better one lists more repeats.
fn Finding.improves_on(self, other: Finding) -> Bool {
  if @is_warning_only == other.is_warning_only
      and @distinct_count == other.distinct_count
      and @placement.pairs.size != other.placement.pairs.size {
    return @placement.pairs.size > other.placement.pairs.size
  }

  @rank() < other.rank()
}

// A finding's id is its position in `all`. Observed points go by their sites here, or each sighting
// of the same points would seem to be a new finding.
pub type Findings {
  pub readonly site_of: List<Size>,
  pub readonly all: List<Finding> = [],
  // It changes whenever `all` does.
  pub readonly revision: u64 = 0,
  by_link: Map<Link, List<Size>> = Map(),
}
  claim every site in @site_of { site < @site_of.size }
  claim every finding in @all {
    every pair in finding.placement.pairs { pair.observed < @site_of.size }
  }
  claim every _, ids in @by_link {
    every id in ids { id < @all.size }
  }

pub spec fn Findings.observed_count(self) -> Int { @site_of.size }

pub spec fn Findings.has_sites_of(self, pairs: [Pair]) -> Bool {
  every pair in pairs { pair.observed < @site_of.size }
}

pub fn Findings.new(sites: PointSet) -> Findings {
  claim result.observed_count() == sites.points.size and result.all.is_empty()

  Findings { site_of: sites.member_of }
}

// The finding that already has one of these pairs at over half of their sites, if there is one.
pub fn Findings.holder_of(self, reference: Size, is_mirrored: Bool, pairs: [Pair]) -> Size? {
  proved require @has_sites_of(pairs)

  claim if result is some(id) { id < @all.size }

  var holders_by_site = Map<Size, List<Size>>()
  for pair in pairs {
    invariant every _, holders in holders_by_site {
      every id in holders { id < @all.size }
    }

    link = Link(reference, is_mirrored, pair, @site_of)
    edit holders = holders_by_site.get_or_insert(link.site, [])
    if @by_link.get(link) is some(ids) {
      for id in ids { holders.push_unique(id) }
    }
  }

  (id, count) = try most_common(holders_by_site.values().flatten())
  if 2 * count > holders_by_site.size { id } else { none }
}

// The holder of these pairs, unless it gives several of their sites other partners. Two placements
// that share one group of holes may be a pitch apart on another.
pub fn Findings.version_of(self, reference: Size, is_mirrored: Bool, pairs: [Pair]) -> Size? {
  proved require @has_sites_of(pairs)

  claim if result is some(id) { id < @all.size }

  id = try @holder_of(reference, is_mirrored, pairs)
  sites = Set.of(pairs.map(pair => @site_of[pair.observed]))
  links = Set.of(links_of(reference, is_mirrored, pairs, @site_of))
  firsts = first_per_site(@all[id].placement.pairs, @site_of)
  held = links_of(reference, is_mirrored, firsts, @site_of)
  disputed = held.count(link => sites.has(link.site) and not links.has(link))
  if disputed < fewest_pairs { id } else { none }
}

// Of two versions of one finding, only the better is kept. The other version may have
// `stand_ins` in place of this one's pairs. The `fringe` is pairs that lead to it, but don't fit.
// Returns the finding's id, or none if it isn't kept.
pub fn Findings.add(edit self, finding: Finding, stand_ins: [Pair], fringe: [Pair]) -> Size? {
  proved require @has_sites_of(finding.placement.pairs),
    @has_sites_of(stand_ins),
    @has_sites_of(fringe)

  claim @observed_count() == (old self).observed_count() and @all.size >= old @all.size
  claim if result is some(id) { id < @all.size } else { @all.size == old @all.size }
  claim every id, kept in @all {
    identical(kept, finding) or (id < old @all.size and identical(kept, (old @all)[id]))
  }

  Finding { reference, placement, .. } = finding
  is_mirrored = placement.transform.is_mirrored
  id = @version_of(reference, is_mirrored, placement.pairs + stand_ins) else @all.size
  if id == @all.size {
    @all.push(finding)
  } else if finding.improves_on(@all[id]) {
    @all[id] = finding
  } else {
    return none
  }

  @revision = @revision +% 1
  for pair in placement.pairs + fringe {
    @by_link.get_or_insert(Link(reference, is_mirrored, pair, @site_of), []).push_unique(id)
  }

  id
}

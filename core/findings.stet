// What a search has found so far, kept so that it needn't find anything twice.

import ./misfits { Misfits }
import ./most_common { most_common }
import ./placement { Pair, Placement, fewest_pairs }
import ./point_set { PointSet }
import ./thinning { first_per_site }

pub data Finding {
  reference: Size,
  placement: Placement,
  // How many pairs it has, if those that coincide count as one.
  distinct_count: Size,
  significance: F64,
  // How many points the reference has for each distinct pair. No rival is more crowded than that.
  max_crowding: F64 = 1.0,
  // It could be luck, so it can be a warning, but it's never a match and never hides one.
  is_doubtful: Bool = false,
}

// Lower is better. Symmetric findings differ only by rounding, and then the plainest comes first.
pub fn Finding.rank(self) -> (Bool, Int, F64, Bool, F64) {
  transform = @placement.transform
  (
    @is_doubtful,
    -@distinct_count,
    -@significance.round_to(1),
    transform.is_mirrored,
    transform.angle().abs(),
  )
}

// Of two versions of a finding with the same distinct pairs, the better one lists more repeats.
fn Finding.improves_on(self, other: Finding) -> Bool {
  if @is_doubtful == other.is_doubtful
      and @distinct_count == other.distinct_count
      and @placement.pairs.size != other.placement.pairs.size {
    return @placement.pairs.size > other.placement.pairs.size
  }

  @rank() < other.rank()
}

// A finding's id is its position in `all`. Observed points go by their sites here, or each sighting
// of the same points would seem to be a new finding.
pub type Findings {
  pub readonly site_of: List<Size>,
  pub readonly all: List<Finding> = [],
  // It changes whenever `all` does.
  pub readonly revision: u64 = 0,
  by_link: Map<Link, List<Size>> = Map(),
  misfits: Misfits = Misfits(),
}
  claim every site in @site_of { site < @site_of.size }
  claim every finding in @all {
    every pair in finding.placement.pairs { pair.observed < @site_of.size }
  }
  claim every _, ids in @by_link {
    every id in ids { id < @all.size }
  }

pub spec fn Findings.observed_count(self) -> Int { @site_of.size }

pub spec fn Findings.has_sites_of(self, pairs: [Pair]) -> Bool {
  every pair in pairs { pair.observed < @site_of.size }
}

// Two links fix a transform, so different findings seldom share more than one.
pub data Link { reference: Size, is_mirrored: Bool, reference_point: Size, site: Size }

fn Findings.link(self, reference: Size, is_mirrored: Bool, pair: Pair) -> Link {
  proved require pair.observed < @site_of.size

  Link { reference, is_mirrored, reference_point: pair.reference, site: @site_of[pair.observed] }
}

fn Findings.links(self, reference: Size, is_mirrored: Bool, pairs: [Pair]) -> List<Link> {
  proved require @has_sites_of(pairs)

  pairs.map(pair => @link(reference, is_mirrored, pair))
}

// One for each of the finding's sites.
fn Findings.links_of(self, finding: Finding) -> List<Link> {
  proved require @has_sites_of(finding.placement.pairs)

  Placement { transform, pairs } = finding.placement
  @links(finding.reference, transform.is_mirrored, first_per_site(pairs, @site_of))
}

pub fn Findings.new(sites: PointSet) -> Findings {
  claim result.observed_count() == sites.points.size and result.all.is_empty()

  Findings { site_of: sites.member_of }
}

// The finding that already has one of these pairs at over half of their sites, if there is one.
pub fn Findings.holder_of(self, reference: Size, is_mirrored: Bool, pairs: [Pair]) -> Size? {
  proved require @has_sites_of(pairs)

  claim if result is some(id) { id < @all.size }

  var holders_by_site = Map<Size, List<Size>>()
  for pair in pairs {
    invariant every _, holders in holders_by_site {
      every id in holders { id < @all.size }
    }

    link = @link(reference, is_mirrored, pair)
    edit holders = holders_by_site.get_or_insert(link.site, [])
    if @by_link.get(link) is some(ids) {
      for id in ids { holders.push_unique(id) }
    }
  }

  (id, count) = try most_common(holders_by_site.values().flatten())
  if 2 * count > holders_by_site.size { id } else { none }
}

// The holder of these pairs, unless it gives several of their sites other partners. Two placements
// that share one group of holes may be a pitch apart on another.
pub fn Findings.version_of(self, reference: Size, is_mirrored: Bool, pairs: [Pair]) -> Size? {
  proved require @has_sites_of(pairs)

  claim if result is some(id) { id < @all.size }

  id = try @holder_of(reference, is_mirrored, pairs)
  sites = Set.of(pairs.map(pair => @site_of[pair.observed]))
  links = Set.of(@links(reference, is_mirrored, pairs))
  held = @links(reference, is_mirrored, first_per_site(@all[id].placement.pairs, @site_of))
  disputed = held.count(link => sites.has(link.site) and not links.has(link))
  if disputed < fewest_pairs { id } else { none }
}

// Of two versions of one finding, only the better is kept. The other version may have
// `stand_ins` in place of this one's pairs. The `fringe` is pairs that lead to it, but don't fit.
// Returns the finding's id, or none if it isn't kept.
pub fn Findings.add(edit self, finding: Finding, stand_ins: [Pair], fringe: [Pair]) -> Size? {
  proved require @has_sites_of(finding.placement.pairs),
    @has_sites_of(stand_ins),
    @has_sites_of(fringe)

  claim @observed_count() == (old self).observed_count() and @all.size >= old @all.size
  claim if result is some(id) { id < @all.size } else { @all.size == old @all.size }
  claim every id, kept in @all {
    identical(kept, finding) or (id < old @all.size and identical(kept, (old @all)[id]))
  }

  Finding { reference, placement, .. } = finding
  is_mirrored = placement.transform.is_mirrored
  id = @version_of(reference, is_mirrored, placement.pairs + stand_ins) else @all.size
  if id == @all.size {
    @all.push(finding)
  } else if finding.improves_on(@all[id]) {
    @all[id] = finding
  } else {
    return none
  }

  @revision = @revision +% 1
  for pair in placement.pairs + fringe {
    @by_link.get_or_insert(@link(reference, is_mirrored, pair), []).push_unique(id)
  }

  id
}

pub fn Findings.add_misfit(
  edit self,
  reference: Size,
  is_mirrored: Bool,
  pairs: [Pair],
  count: Size,
) {
  proved require @has_sites_of(pairs)

  @misfits.add(@links(reference, is_mirrored, pairs), count)
}

// Whether the finding is mostly made of a far fuller misfit's pairs.
pub fn Findings.is_in_misfit(self, finding: Finding) -> Bool {
  proved require @has_sites_of(finding.placement.pairs)

  @misfits.hold(@links_of(finding), finding.distinct_count)
}

pub fn Findings.misfits_cover(self, reference: Size, is_mirrored: Bool, seed: [Pair]) -> Bool {
  proved require @has_sites_of(seed)

  @misfits.cover(@links(reference, is_mirrored, seed))
}

pub fn Findings.add_repeated_misfit(
  edit self,
  reference: Size,
  is_mirrored: Bool,
  pairs: [Pair],
  count: Size,
) {
  proved require @has_sites_of(pairs)

  @misfits.add_repeated(@links(reference, is_mirrored, pairs), count)
}

// Whether the finding is mostly on the sites of a far fuller misfit that has repeats.
pub fn Findings.is_on_repeated_misfit(self, finding: Finding) -> Bool {
  proved require @has_sites_of(finding.placement.pairs)

  claim if result { not finding.placement.pairs.is_empty() }

  @misfits.repeated_ones_surround(@links_of(finding), finding.distinct_count)
}

// Those of these pairs that are in such a misfit, if they're taken as the finding's.
pub fn Findings.in_repeated_misfits(self, finding: Finding, pairs: [Pair]) -> List<Pair> {
  proved require @has_sites_of(pairs)

  claim every pair in result {
    any given in pairs { identical(pair, given) }
  }

  Finding { reference, placement, distinct_count, .. } = finding
  pairs.filter(pair => {
    link = @link(reference, placement.transform.is_mirrored, pair)
    @misfits.repeated_ones_have(link, distinct_count)
  })
}

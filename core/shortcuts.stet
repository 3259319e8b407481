// Decides which work a search can skip, going by what it has found so far.
//
// The fullest finding of a reference at a site is that site's leader. Once it's large, a placement
// on its sites that's far smaller isn't grown, and once it's well confirmed, its bases don't vote.

import ./findings { Finding, Findings }
import ./most_common { most_common }
import ./options { Options }
import ./placement { Pair }
import ./rivals { is_contender }
import ./thinning { first_per_site }
import ./triangles { Base }

// A placement of up to this many pairs is cheap to grow again, and passing over it could hide a
// match. Every shortcut shares this number, since README.md gives callers one limit for them all.
pub const few_pairs = 32

// With more findings than this, even the small ones get shortcuts.
pub const few_findings = 4000

// Whatever rivals a finding gets votes from the same bases. So once this many have led back to the
// finding, its rivals have had their chance, and its other bases can be passed over.
const confirmations_needed = 8

// But a rival that has other points between its own shares few of its triangles with the finding.
// Its votes fall by about this power of the crowding, so the confirmations have to rise by as much.
// That was set by searching for crowded copies of patterns of up to 5,000 points.
const crowding_power = 3

// A pattern's second place has votes to spare unless it has two other points for each of its own.
// So one that needs help takes this many reference points for each pair: one in each place, and
// those two.
const crowding_with_room_for_rival = 4.0

pub type Shortcuts {
  // For each finding, how many more bases have led to it.
  confirmations: List<Size> = [],
  // For each site, and each reference, the id of its leader.
  leaders: List<Map<Size, Size>>,
  // Lesser matches that lead their sites all the same.
  promoted: Set<Size> = Set(),
}
  claim every at_site in @leaders {
    every _, id in at_site { id < @confirmations.size }
  }

// They've been told of each of the findings.
pub spec fn Shortcuts.are_for(self, findings: Findings) -> Bool {
  @confirmations.size == findings.all.size and @leaders.size == findings.observed_count()
}

// They may not have been told of the latest.
pub spec fn Shortcuts.can_catch_up(self, findings: Findings) -> Bool {
  @confirmations.size <= findings.all.size and @leaders.size == findings.observed_count()
}

pub fn Shortcuts.new(findings: Findings) -> Shortcuts {
  claim result.are_for(findings)

  Shortcuts {
    confirmations: List.filled(findings.all.size, 0),
    leaders: List.filled(findings.site_of.size, Map<Size, Size>()),
  }
}

// Takes note of a finding that's new or improved. It can lead the sites of its `fringe` too.
pub fn Shortcuts.note(edit self, id: Size, fringe: [Pair], findings: Findings) {
  proved require @can_catch_up(findings), id < findings.all.size, findings.has_sites_of(fringe)

  claim @are_for(findings)

  @confirmations.grow_to(findings.all.size, 0)
  Finding { reference, placement, distinct_count, is_warning_only, .. } = findings.all[id]
  if is_warning_only { return }

  for pair in placement.pairs + fringe {
    edit leader = @leaders[findings.site_of[pair.observed]].get_or_insert(reference, id)
    if findings.all[leader].distinct_count < distinct_count and not @promoted.has(leader) {
      leader = id
    }
  }
}

// Notes that another base has led to this finding.
pub fn Shortcuts.confirm(edit self, id: Size, findings: Findings) {
  proved require @are_for(findings), id < findings.all.size

  claim @are_for(findings)

  @confirmations[id] += 1
}

// Whether it would take too long to look at every other placement on this finding's points.
fn needs_shortcuts(id: Size, findings: Findings) -> Bool {
  proved require id < findings.all.size

  findings.all[id].distinct_count > few_pairs or findings.all.size > few_findings
}

// Whether a placement on these points would go unreported, if it had so many distinct pairs. Two
// grids overlap in a great many such ways, which would take minutes to refine and gigabytes to
// keep.
pub fn Shortcuts.is_outdone(
  self,
  reference: Size,
  pairs: [Pair],
  distinct_count: Size,
  findings: Findings,
  options: Options,
) -> Bool {
  proved require @are_for(findings), findings.has_sites_of(pairs)

  @count_to_beat(reference, pairs, findings) is some(best_count)
    and not is_contender(distinct_count, best_count, options)
}

// If one finding leads at least half of these pairs' sites and needs shortcuts, this is the fewest
// distinct pairs of any that leads one. They may be a warning for that one, if not for the first.
fn Shortcuts.count_to_beat(self, reference: Size, pairs: [Pair], findings: Findings) -> Size? {
  proved require @are_for(findings), findings.has_sites_of(pairs)

  firsts = first_per_site(pairs, findings.site_of)
  leaders = firsts.filter_map(pair => @leaders[findings.site_of[pair.observed]].get(reference))
  (id, count) = try most_common(leaders)
  if 2 * count < firsts.size or not needs_shortcuts(id, findings) { return none }

  leaders.map(leader => findings.all[leader].distinct_count).min()
}

// The references that this observed base has nothing more to tell about.
pub fn Shortcuts.references_to_skip(self, base: Base, findings: Findings) -> Set<Size> {
  proved require @are_for(findings), base.is_among(findings.observed_count())

  var skipped = Set<Size>()
  for reference, first in @leaders[base.from] {
    second = @leaders[base.to].get(reference) else continue
    if @is_well_confirmed(first, findings) and @is_well_confirmed(second, findings) {
      skipped.add(reference)
    }
  }

  skipped
}

fn Shortcuts.is_well_confirmed(self, id: Size, findings: Findings) -> Bool {
  proved require @are_for(findings), id < findings.all.size

  // With this many findings, there's no time to wait for a crowded rival.
  crowding = if findings.all.size > few_findings { 1.0 } else { findings.all[id].max_crowding }
  needed = F64(confirmations_needed) * crowding.powi(crowding_power)
  needs_shortcuts(id, findings) and F64(@confirmations[id]) >= needed
}

// The shortcuts around a fuller finding may have passed over this match's warnings. If so, this
// lets it lead its sites, and returns them to be voted on again. It does that once for a match.
pub fn Shortcuts.promote(edit self, id: Size, findings: Findings) -> List<Size> {
  proved require @are_for(findings), id < findings.all.size

  claim @are_for(findings)

  Finding { reference, placement, distinct_count, .. } = findings.all[id]
  sites = placement.pairs.map(pair => findings.site_of[pair.observed])
  is_overshadowed = sites.any(site => {
    @leaders[site].get(reference) is some(leader)
      and findings.all[leader].distinct_count > distinct_count
      and needs_shortcuts(leader, findings)
  })

  if not is_overshadowed or not @promoted.add(id) { return [] }

  @confirmations[id] = 0
  for site in sites { @leaders[site][reference] = id }
  sites
}

// Whether a leader of this site leaves room in its reference for a crowded rival.
pub fn Shortcuts.awaits_rival(self, site: Size, findings: Findings) -> Bool {
  proved require @are_for(findings), site < findings.observed_count()

  @leaders[site].any((_, id) => leaves_room_for_rival(findings.all[id]))
}

// Whether the reference has such a leader, and it pairs either end of the `partner` base.
pub fn Shortcuts.is_in_first_place(
  self,
  site: Size,
  reference: Size,
  partner: Base,
  findings: Findings,
) -> Bool {
  proved require @are_for(findings), site < findings.observed_count()

  id = @leaders[site].get(reference) else return false
  leader = findings.all[id]
  leaves_room_for_rival(leader) and leader.placement.pairs.any(pair => {
    pair.reference == partner.from or pair.reference == partner.to
  })
}

fn leaves_room_for_rival(finding: Finding) -> Bool {
  finding.max_crowding >= crowding_with_room_for_rival
}

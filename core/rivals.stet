// Decides which findings are matches, and which are warnings about those.

import ./coincidence { coincidence_radius }
import ./findings { Finding }
import ./most_common { most_common }
import ./options { Options }
import ./placement { Placement }
import ./point_set { PointSet }
import ./thinning { first_per_site }
import ./transform { Point, distance }

// A match and its alternatives, by their positions among the findings.
pub data Pick { best: Size, warnings: List<Size> }

// Each finding names a reference, and points of both sets.
pub spec fn are_among(findings: [Finding], references: [PointSet], observed_count: Int) -> Bool {
  every finding in findings {
    finding.reference < references.size and every pair in finding.placement.pairs {
      pair.reference < references[finding.reference].points.size and pair.observed < observed_count
    }
  }
}

pub spec fn are_fullest_first(findings: [Finding], ids: [Size]) -> Bool {
  (every id in ids { id < findings.size }) and every at, id in ids {
    every earlier in ids[..at] {
      findings[earlier].distinct_count >= findings[id].distinct_count
    }
  }
}

pub spec fn Pick.is_fair(self, findings: [Finding]) -> Bool {
  @best < findings.size and not findings[@best].is_warning_only and every id in @warnings {
    id < findings.size
      and findings[id].reference == findings[@best].reference
      and findings[id].distinct_count <= findings[@best].distinct_count
  }
}

// Whether a placement has enough distinct pairs to be worth a warning, beside one on its points.
pub fn is_contender(count: Size, best_count: Size, options: Options) -> Bool {
  F64(count) / F64(best_count) >= options.alternative_share
}

// The picks have the best first, and so do their warnings. A finding is a match unless it's only
// a warning, or half of its sites are in better matches of its reference, or in one fuller warning.
pub fn pick_matches(
  findings: [Finding],
  references: [PointSet],
  sites: PointSet,
  options: Options,
) -> List<Pick> {
  proved require are_among(findings, references, sites.points.size)

  claim every pick in result {
    pick.is_fair(findings) and are_fullest_first(findings, pick.warnings)
  }

  claim every at, pick in result {
    every earlier in result[..at] {
      findings[earlier.best].distinct_count >= findings[pick.best].distinct_count
    }
  }

  contest = Contest(findings, references, sites, options)
  ranked = best_first(findings, List.filled_by(findings.size, id => id))

  // For a reference and a site, the first pick that uses them.
  var owners = Map<(Size, Size), Size>(), picks = List<Pick>(), warned = Set<Size>()
  for at, id in ranked {
    invariant every pick in picks { pick.is_fair(findings) }
    invariant every place, pick in picks {
      every earlier in picks[..place] {
        findings[earlier.best].distinct_count >= findings[pick.best].distinct_count
      }
    }

    invariant every pick in picks {
      every later in ranked[at..] {
        findings[pick.best].distinct_count >= findings[later].distinct_count
      }
    }

    invariant every key, owner in owners {
      owner < picks.size and findings[picks[owner].best].reference == key.0
    }

    finding = findings[id]
    used = sites_used(finding, sites)
    taken = used.filter_map(site => owners.get((finding.reference, site)))
    if 2 * taken.size >= used.size and most_common(taken) is some((owner, _)) {
      if contest.is_warning(id, picks[owner].best) {
        picks[owner].warnings.push(id)
        warned.add(id)
      }
    } else if contest.warnings_as_a_match(id, warned) is some(warnings) {
      warned.extend(warnings)
      picks.push(Pick { best: id, warnings })
      for site in used {
        _ = owners.get_or_insert((finding.reference, site), picks.size - 1)
      }
    }
  }

  picks.map(pick => Pick { ..pick, warnings: best_first(findings, pick.warnings) })
}

// Lists each id once. A rank with a NaN would go last, so the counts have a sort of their own,
// which keeps ties in order.
fn best_first(findings: [Finding], ids: [Size]) -> List<Size> {
  proved require every id in ids { id < findings.size }

  claim are_fullest_first(findings, result) and every id in result { ids.has(id) }

  var ranked = ids.sorted()
  ranked.dedup()
  ranked.sort_by(id => findings[id].rank())
  ranked.sort_by_int(id => -findings[id].distinct_count)
  ranked
}

type Contest {
  findings: [Finding],
  references: [PointSet],
  sites: read PointSet,
  options: Options,
  // For a reference and a site, every finding that uses them.
  users: Map<(Size, Size), List<Size>>,
}
  claim are_among(@findings, @references, @sites.points.size)
  claim every key, ids in @users {
    every id in ids { id < @findings.size and @findings[id].reference == key.0 }
  }

fn Contest.new(
  findings: [Finding],
  references: [PointSet],
  sites: PointSet,
  options: Options,
) -> Contest {
  proved require are_among(findings, references, sites.points.size)

  claim identical(result.findings, findings)

  var users = Map<(Size, Size), List<Size>>()
  for id, finding in findings {
    for site in sites_used(finding, sites) {
      users.get_or_insert((finding.reference, site), []).push(id)
    }
  }

  Contest { findings, references, sites, options, users }
}

fn sites_used(finding: Finding, sites: PointSet) -> List<Size> {
  proved require every pair in finding.placement.pairs { pair.observed < sites.points.size }

  first_per_site(finding.placement.pairs, sites.member_of)
    .map(pair => sites.member_of[pair.observed])
}

// Returns none if the finding can't be a match. `warned` has the better matches' warnings.
fn Contest.warnings_as_a_match(self, id: Size, warned: Set<Size>) -> List<Size>? {
  proved require id < @findings.size

  claim if result is some(warnings) { Pick { best: id, warnings }.is_fair(@findings) }

  if @findings[id].is_warning_only { return none }

  rivals = @rivals_of(id)
  fuller = rivals.filter(rival => @findings[rival].distinct_count > @findings[id].distinct_count)
  if fuller.any(rival => warned.has(rival)) { return none }

  // No warning is fuller than its match, so one with only such rivals would pass as certain.
  warnings = rivals.filter(rival => @is_warning(rival, id))
  if warnings.is_empty() and fuller.any(rival => not @findings[rival].is_warning_only) {
    return none
  }

  warnings
}

// The other findings of its reference that use at least half of this one's sites.
fn Contest.rivals_of(self, id: Size) -> List<Size> {
  proved require id < @findings.size

  claim every rival in result {
    rival < @findings.size and @findings[rival].reference == @findings[id].reference
  }

  used = sites_used(@findings[id], @sites)
  var shared = Map<Size, Int>()
  for site in used {
    users = @users.get((@findings[id].reference, site)) else continue
    for user in users { shared.increment(user) }
  }

  shared.retain((user, count) => user != id and count >= used.size.ceil_div(2))
  shared.keys()
}

// Whether the rival fits about as well, and does more than swap points that coincide.
fn Contest.is_warning(self, rival: Size, best: Size) -> Bool {
  proved require rival < @findings.size, best < @findings.size

  (other, found) = (@findings[rival], @findings[best])
  other.distinct_count <= found.distinct_count
    and is_contender(other.distinct_count, found.distinct_count, @options)
    and not is_same_place(
      found.placement,
      other.placement,
      @references[other.reference].points,
      @options.tolerance,
    )
}

fn is_same_place(best: Placement, rival: Placement, reference: [Point], tolerance: F64) -> Bool {
  proved require every pair in rival.pairs { pair.reference < reference.size }

  best.transform.is_mirrored == rival.transform.is_mirrored and rival.pairs.all(pair => {
    point = reference[pair.reference]
    distance(best.transform.apply(point), rival.transform.apply(point))
      <= coincidence_radius(tolerance)
  })
}

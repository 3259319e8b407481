import ./point_set { PointSet }
import /test/helpers/points { grid }
import /tests/fixtures { finding_of, pairs_of }

// Findings on 49 sites, and shortcuts that are told of each.
type Tracker { findings: Findings, shortcuts: Shortcuts }

fn Tracker.new() -> Tracker {
  findings = Findings(PointSet(grid(7, 7)))
  Tracker { shortcuts: Shortcuts(findings), findings }
}

fn Tracker.add(edit self, finding: Finding) {
  if @findings.add(finding, [], []) is some(id) { @shortcuts.note(id, [], @findings) }
}

fn Tracker.confirm_first(edit self) { @shortcuts.confirm(0, @findings) }

fn Tracker.skipped(self, from: Size, to: Size) -> Set<Size> {
  @shortcuts.references_to_skip(Base { from, to }, @findings)
}

fn Tracker.count_to_beat(self, pairs: [Pair]) -> Size? {
  @shortcuts.count_to_beat(7, pairs, @findings)
}

fn first_ids(count: Size) -> List<Size> { List.filled_by(count, id => id) }

test "the fullest finding on half of a placement's points is the one to beat" {
  var tracker = Tracker()
  tracker.add(finding_of(first_ids(39), 1))
  tracker.add(finding_of(first_ids(40)))
  expect tracker.count_to_beat(pairs_of([2, 3, 47, 48], 2)) == 40
  expect tracker.count_to_beat(pairs_of([3, 46, 47, 48], 2)) is none
}

test "a base is skipped once both its ends are in a finding that's well confirmed" {
  var tracker = Tracker()
  tracker.add(finding_of(first_ids(40)))
  for _ in 0..confirmations_needed {
    expect tracker.skipped(0, 3).is_empty()
    tracker.confirm_first()
  }

  expect tracker.skipped(0, 3).keys() == [7]
  expect tracker.skipped(0, 40).is_empty()
}

test "shortcuts start once a finding is large, or there are many" {
  pair_count = each(few_pairs, few_pairs + 1)
  finding_count = each(few_findings, few_findings + 1)
  var tracker = Tracker()
  tracker.add(finding_of(first_ids(pair_count)))
  for offset in 1..finding_count { tracker.add(finding_of([0, 1, 2], offset)) }
  for _ in 0..confirmations_needed { tracker.confirm_first() }

  is_large = pair_count > few_pairs or finding_count > few_findings
  expect tracker.skipped(0, 3).has(7) == is_large
  expect (tracker.count_to_beat(pairs_of([0, 1, 2])) is not none) == is_large
}

test "confirming takes longer if there's room for a crowded rival, unless there are many findings" {
  (finding_count, needed) = each((few_findings, 27 * 8), (few_findings + 1, 8))
  var tracker = Tracker()
  tracker.add(Finding { ..finding_of(first_ids(40)), max_crowding: 3.0 })
  for offset in 1..finding_count { tracker.add(finding_of([0, 1, 2], offset)) }
  for _ in 1..needed { tracker.confirm_first() }
  expect tracker.skipped(0, 3).is_empty()

  tracker.confirm_first()
  expect tracker.skipped(0, 3).has(7)
}

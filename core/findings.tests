import ./transform { Transform }
import /tests/samples { at, grid }

// Pairs each of these observed points with the reference point that's `offset` further on.
fn pairs_of(observed: [Size], offset: Size = 0) -> List<Pair> {
  observed.map(id => Pair { reference: id + offset, observed: id, error: 0.0 })
}

fn finding_of(observed: [Size], offset: Size = 0) -> Finding {
  transform = Transform(1.0, 0.0, at(0.0, 0.0))
  placement = Placement { transform, pairs: pairs_of(observed, offset) }
  Finding { reference: 7, placement, distinct_count: observed.size, significance: 5.0 }
}

test "a finding is known by most of its pairs, its reference and its handedness" {
  var findings = Findings(PointSet(grid(3, 3)))
  findings.add(finding_of([0, 1, 2, 3]))
  expect findings.holder_of(7, false, pairs_of([1, 3])) == 0
  expect findings.holder_of(7, false, pairs_of([1, 4])) is none
  expect findings.holder_of(7, false, pairs_of([1, 3], 1)) is none
  expect findings.holder_of(7, true, pairs_of([1, 3])) is none
  expect findings.holder_of(6, false, pairs_of([1, 3])) is none
}

test "the better version of a finding is kept, and a rival is kept beside it" {
  var findings = Findings(PointSet(grid(3, 3)))
  findings.add(finding_of([0, 1, 2, 3], 1))
  findings.add(finding_of([0, 1, 2, 3]))
  findings.add(finding_of([0, 1, 2, 3, 4]))
  findings.add(finding_of([1, 2, 3]))
  expect findings.all == [finding_of([0, 1, 2, 3], 1), finding_of([0, 1, 2, 3, 4])]
}

fn first_ids(count: Size) -> List<Size> { List.filled_by(count, id => id) }

test "the fullest finding on half of a placement's points is the one to beat" {
  var findings = Findings(PointSet(grid(7, 7)))
  findings.add(finding_of(first_ids(39), 1))
  findings.add(finding_of(first_ids(40)))
  expect findings.count_to_beat(7, pairs_of([2, 3, 47, 48], 2)) == 40
  expect findings.count_to_beat(7, pairs_of([3, 46, 47, 48], 2)) is none
}

test "a base is settled once both its ends are in a finding that's well confirmed" {
  var findings = Findings(PointSet(grid(7, 7)))
  findings.add(finding_of(first_ids(40)))
  for _ in 0..confirmations_to_settle {
    expect findings.settled_references(Base { from: 0, to: 3 }).is_empty()
    findings.confirm(0)
  }

  expect findings.settled_references(Base { from: 0, to: 3 }).keys() == [7]
  expect findings.settled_references(Base { from: 0, to: 40 }).is_empty()
}

test "shortcuts start once a finding is large, or there are many" {
  pair_count = each(few_pairs, few_pairs + 1)
  finding_count = each(few_findings, few_findings + 1)
  var findings = Findings(PointSet(grid(7, 7)))
  findings.add(finding_of(first_ids(pair_count)))
  for offset in 1..finding_count { findings.add(finding_of([0, 1, 2], offset)) }
  for _ in 0..confirmations_to_settle { findings.confirm(0) }

  is_large = pair_count > few_pairs or finding_count > few_findings
  expect findings.settled_references(Base { from: 0, to: 3 }).has(7) == is_large
  expect (findings.count_to_beat(7, pairs_of([0, 1, 2])) is not none) == is_large
}

test "settling takes longer if there's room for a crowded rival, unless there are many findings" {
  (finding_count, needed) = each((few_findings, 27 * 8), (few_findings + 1, 8))
  var findings = Findings(PointSet(grid(7, 7)))
  findings.add(Finding { ..finding_of(first_ids(40)), max_crowding: 3.0 })
  for offset in 1..finding_count { findings.add(finding_of([0, 1, 2], offset)) }
  for _ in 1..needed { findings.confirm(0) }
  expect findings.settled_references(Base { from: 0, to: 3 }).is_empty()

  findings.confirm(0)
  expect findings.settled_references(Base { from: 0, to: 3 }).has(7)
}

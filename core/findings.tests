import /test/helpers/points { grid }
import /tests/fixtures { finding_of, pairs_of }

test "a finding is known by most of its pairs, its reference and its handedness" {
  var findings = Findings(PointSet(grid(3, 3)))
  _ = findings.add(finding_of([0, 1, 2, 3]), [], [])
  expect findings.holder_of(7, false, pairs_of([1, 3])) == 0
  expect findings.holder_of(7, false, pairs_of([1, 4])) is none
  expect findings.holder_of(7, false, pairs_of([1, 3], 1)) is none
  expect findings.holder_of(7, true, pairs_of([1, 3])) is none
  expect findings.holder_of(6, false, pairs_of([1, 3])) is none
}

test "the better version of a finding is kept, and a rival is kept beside it" {
  var findings = Findings(PointSet(grid(3, 3)))
  _ = findings.add(finding_of([0, 1, 2, 3], 1), [], [])
  _ = findings.add(finding_of([0, 1, 2, 3]), [], [])
  _ = findings.add(finding_of([0, 1, 2, 3, 4]), [], [])
  _ = findings.add(finding_of([1, 2, 3]), [], [])
  expect findings.all == [finding_of([0, 1, 2, 3], 1), finding_of([0, 1, 2, 3, 4])]
}

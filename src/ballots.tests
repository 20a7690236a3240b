import ./samples { election_of }

test "a conflicted preference is removed from that reviewer's ballot alone" {
  election = election_of(1, ["A", "B", "C"], ["3 C A B"], conflicts: [("r1", "C"), ("r2", "A")])
  expect without_conflicts(election) == [[0, 1], [2, 1], [2, 0, 1]]
}

test "a ballot stays, even if every preference is removed" {
  election = election_of(1, ["A", "B"], ["1 A"], conflicts: [("r1", "A")])
  expect without_conflicts(election) == [[]]
}

test "a conflict may be declared twice, or for a proposal that wasn't ranked" {
  conflicts = [("r1", "A"), ("r1", "A"), ("r1", "C")]
  election = election_of(1, ["A", "B", "C"], ["1 A B"], conflicts)
  expect without_conflicts(election) == [[1]]
}

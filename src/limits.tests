import ./samples { election_of }

const proposals: List<Str> = ["A law early", "B law senior", "C art early", "D art senior"]

test "a proposal is in a full group once its department or its career stage is at the cap" {
  election = election_of(3, proposals, [], caps: [("law", 1), ("senior", 1)])
  expect full_group(election, [], 1) is none
  expect full_group(election, [0], 1)?.grouping == :department
  expect full_group(election, [3], 1)?.grouping == :career_stage
  expect full_group(election, [0, 3], 2) is none
}

test "a cap of 0 is full from the start" {
  expect full_group(election_of(3, proposals, [], caps: [("art", 0)]), [], 2) is not none
}

test "a reserved place is short until a nominee fills it, and one nominee can fill two kinds" {
  election = election_of(3, proposals, [], reserved: [("art", 1), ("early", 2)])
  art = Group { name: "art", reserved: 1 }
  early = Group { name: "early", reserved: 2 }
  expect shortfalls(election, [0]) == [
    Shortfall { grouping: :department, group: art, nominees: 0, proposals: 2 },
    Shortfall { grouping: :career_stage, group: early, nominees: 1, proposals: 2 },
  ]
  expect shortfalls(election, [0, 2]) == []
}

import ./samples { election_of }

fn all_proposals(election: Election) -> List<Position> {
  List<Position>.filled_by(election.proposals.size, at => at)
}

fn best_of(election: Election) -> Filled {
  lookahead = Lookahead(election, [], [])
  lookahead.best(lookahead.occupancy([], all_proposals(election)))
}

fn harms_of(election: Election, new_standing: Standing, keeping: [Position] = []) -> List<Harm?> {
  Lookahead(election, [], keeping).harms([], all_proposals(election), new_standing)
}

test "the only early-career proposal is needed, and so is its department's last place" {
  proposals = ["A law senior", "B law early", "C art senior", "D art senior"]
  election = election_of(2, proposals, [], caps: [("law", 1)], reserved: [("early", 1)])
  expect best_of(election) == Filled { places: 2, reserved: 1 }
  expect harms_of(election, :nominated) == [:costs_reserved_place, none, none, none]
  expect harms_of(election, :out) == [none, :costs_reserved_place, none, none]
}

test "a proposal that would use up two caps at once would leave a place empty" {
  proposals = ["A law senior", "B law early", "C art senior"]
  election = election_of(2, proposals, [], caps: [("law", 1), ("senior", 1)])
  expect harms_of(election, :nominated) == [:leaves_place_empty, none, none]
  expect harms_of(election, :out) == [none, :leaves_place_empty, :leaves_place_empty]
}

test "when only one of two reserved places can be filled, either will do" {
  proposals = ["A law early", "B law middle", "C law senior"]
  election =
    election_of(2, proposals, [], caps: [("law", 1)], reserved: [("early", 1), ("middle", 1)])
  expect best_of(election) == Filled { places: 1, reserved: 1 }
  expect harms_of(election, :nominated) == [none, none, :costs_reserved_place]
  expect harms_of(election, :out) == [none, none, none]
}

test "a nominee fills its group's reserved place, and frees the others" {
  election = election_of(2, ["A law", "B law", "C art", "D art"], [], reserved: [("law", 1)])
  lookahead = Lookahead(election, [], [])
  expect lookahead.harms([2], [0, 1, 3], :nominated) == [none, none, none, :costs_reserved_place]
  expect lookahead.harms([0], [1, 2, 3], :nominated) == [none, none, none, none]
}

test "a cap wins over a larger reservation, and limits may be as large as they like" {
  most = Int.max_value()
  election = election_of(
    most,
    ["A law", "B law", "C art"],
    [],
    caps: [("law", 1), ("art", most)],
    reserved: [("law", most), ("art", most)],
  )
  expect best_of(election) == Filled { places: 2, reserved: 2 }
}

test "a kept nominee can't be excluded, or lose its department's only place" {
  election = election_of(2, ["A law", "B law", "C art", "D art"], [], caps: [("law", 1)])
  expect harms_of(election, :out, keeping: [0]) == [:unseats_nominee, none, none, none]
  expect harms_of(election, :nominated, keeping: [0]) == [none, :unseats_nominee, none, none]
}

import ./samples { election_of }

fn all_continuing(election: Election) -> List<Standing> {
  List.filled(election.proposals.size, Standing.continuing)
}

fn lookahead_of(election: Election) -> Lookahead { Lookahead(election, all_continuing(election)) }

fn best_of(election: Election) -> Filled { lookahead_of(election).best(all_continuing(election)) }

fn harms_of(election: Election, new_standing: Standing) -> List<Harm?> {
  lookahead_of(election).harms(all_continuing(election), new_standing)
}

test "the only early-career proposal is needed, and so is its department's last place" {
  proposals = ["A law senior", "B law early", "C art senior", "D art senior"]
  election = election_of(2, proposals, [], caps: [("law", 1)], reserved: [("early", 1)])
  expect best_of(election) == Filled { places: 2, reserved: 1 }
  expect harms_of(election, :nominated) == [:costs_reserved_place, none, none, none]
  expect harms_of(election, :out) == [none, :costs_reserved_place, none, none]
}

test "a proposal that would use up two caps at once would leave a place empty" {
  proposals = ["A law senior", "B law early", "C art senior"]
  election = election_of(2, proposals, [], caps: [("law", 1), ("senior", 1)])
  expect harms_of(election, :nominated) == [:leaves_place_empty, none, none]
  expect harms_of(election, :out) == [none, :leaves_place_empty, :leaves_place_empty]
}

test "when only one of two reserved places can be filled, either will do" {
  proposals = ["A law early", "B law middle", "C law senior"]
  election =
    election_of(2, proposals, [], caps: [("law", 1)], reserved: [("early", 1), ("middle", 1)])
  expect best_of(election) == Filled { places: 1, reserved: 1 }
  expect harms_of(election, :nominated) == [none, none, :costs_reserved_place]
  expect harms_of(election, :out) == [none, none, none]
}

test "a nominee fills its group's reserved place, and frees the others" {
  lookahead =
    lookahead_of(election_of(2, ["A law", "B law", "C art", "D art"], [], reserved: [("law", 1)]))
  expect lookahead.harms([:continuing, :continuing, :nominated, :continuing], :nominated)
    == [none, none, none, :costs_reserved_place]
  expect lookahead.harms([:nominated, :continuing, :continuing, :continuing], :nominated)
    == [none, none, none, none]
}

test "a cap wins over a larger reservation, and limits may be as large as they like" {
  most = Int.max_value()
  election = election_of(
    most,
    ["A law", "B law", "C art"],
    [],
    caps: [("law", 1), ("art", most)],
    reserved: [("law", most), ("art", most)],
  )
  expect best_of(election) == Filled { places: 2, reserved: 2 }
}

import ./samples { election_of }

fn nominees_of(election: Election) -> Text {
  run(election).nominees.map(nominee => election.proposals[nominee].id).join(" ")
}

// Each proposal's votes at each stage, and then the exhausted votes.
fn sheet_of(election: Election) -> List<Text> {
  run(election).stages.map(stage => {
    tally = stage.tally
    "{tally.held.map(amount => "{tally.in_votes(amount)}").join(" ")} | {tally.in_votes(tally.exhausted)}"
  })
}

test "an eliminated proposal's votes can overturn the first preferences" {
  election = election_of(1, ["A", "B", "C"], ["4 A", "3 B", "2 C B"])
  expect nominees_of(election) == "B"
  expect sheet_of(election) == ["4 3 2 | 0", "4 5 0 | 0", "4 9/2 0 | 1/2"]
}

test "a winner keeps the quota, and its surplus goes to later choices" {
  election = election_of(2, ["A", "B", "C"], ["6 A B", "1 A", "1 B", "2 C"])
  expect run(election).quota == Fraction.of(10, 3)
  expect nominees_of(election) == "A B"
  expect sheet_of(election) == ["7 1 2 | 0", "10/3 29/7 2 | 11/21", "10/3 10/3 2 | 4/3"]
}

test "reaching the quota isn't enough, since one more proposal than there are places could" {
  outcome = run(election_of(1, ["A", "B"], ["1 A", "1 B A"]))
  expect outcome.stages[1].event is :eliminated(choice, _) and choice.proposal == 1
  expect outcome.nominees == [0]
}

test "the last proposals take the places that are left, even with no votes" {
  outcome = run(election_of(Int.max_value(), ["A", "B"], ["1 B"]))
  expect outcome.nominees == [1, 0]
  expect outcome.stages[2].event is :unopposed(0)
}

test "a vote passes over a proposal that its reviewer has a conflict with" {
  ballots = ["2 C A B", "3 A", "4 B"]
  expect nominees_of(election_of(1, ["A", "B", "C"], ballots)) == "A"

  election = election_of(1, ["A", "B", "C"], ballots, conflicts: [("r1", "A")])
  expect nominees_of(election) == "B"
  expect sheet_of(election)[1] == "4 5 0 | 0"
  expect run(election).removed_preferences == 1
}

test "a ballot with no usable preference is exhausted from the start, and doesn't raise the quota" {
  election = election_of(1, ["A", "B"], ["3 A", "1 B", "1"], conflicts: [("r1", "A")])
  expect run(election).quota == Fraction.of(3, 2)
  expect sheet_of(election)[0] == "2 1 | 2"
}

test "an election without a usable preference, or with a bad ballot, isn't counted" {
  expect run(election_of(1, ["A"], [])) fails :no_preferences
  expect run(election_of(1, [], ["1"])) fails :no_preferences
  expect run(election_of(1, ["A"], ["1 A"], conflicts: [("r1", "A")])) fails :no_preferences
  expect run(election_of(1, ["A"], ["1 B"])) fails :undeclared(:proposal, "B", _)
}

test "once a department is at its cap, its other proposals' votes move on" {
  proposals = ["A law", "B law", "C art", "D art"]
  ballots = ["5 A B D", "4 B D", "2 C", "1 D"]
  expect nominees_of(election_of(2, proposals, ballots)) == "A B"

  election = election_of(2, proposals, ballots, caps: [("law", 1)])
  expect nominees_of(election) == "A D"
  expect sheet_of(election)[..3] == ["5 4 2 1 | 0", "4 5 2 1 | 0", "4 0 2 6 | 0"]
  expect run(election).stages[2].event is :capped([capped]) and capped.by.group.name == "law"
}

test "the weakest proposal isn't eliminated while a reserved place needs it" {
  proposals = ["A law senior", "B law senior", "C art senior", "D art early"]
  election = election_of(2, proposals, ["3 A", "3 B", "2 C B", "1 D"], reserved: [("early", 1)])
  outcome = run(election)
  expect outcome.stages[1].event is :eliminated(choice, protected)
    and choice.proposal == 2
    and protected == [Harmful { proposal: 3, harm: :costs_reserved_place }]
  expect nominees_of(election) == "B D"
  expect outcome.shortfalls == []
}

test "a favorite doesn't take the department's only place from a proposal that's needed" {
  proposals = ["A law senior", "B law early", "C art senior", "D art senior"]
  election =
    election_of(2, proposals, ["9 A D", "2 C"], caps: [("law", 1)], reserved: [("early", 1)])
  expect run(election).stages[1].event
    is :blocked([Harmful { proposal: 0, harm: :costs_reserved_place }])
  expect nominees_of(election) == "D B"
}

test "a reserved place that can't be filled is reported, and goes to open competition" {
  proposals = ["A law senior", "B law senior", "C art early"]
  election = election_of(3, proposals, ["3 A", "2 B"], reserved: [("early", 2)])
  expect nominees_of(election) == "A B C"
  expect run(election).shortfalls is [Shortfall { nominees: 1, proposals: 1, .. }]
}

test "the votes decide which of two reserved places goes unfilled" {
  proposals = ["A law early", "B law middle"]
  election = election_of(1, proposals, ["1 A", "2 B"], reserved: [("early", 1), ("middle", 1)])
  expect nominees_of(election) == "B"
  expect run(election).shortfalls.map(short => short.group.name) == ["early"]
}

test "caps may leave places empty, and the quota is for those that can be filled" {
  election = election_of(4, ["A law", "B law"], ["2 A", "4 B"], caps: [("law", 1)])
  expect nominees_of(election) == "B"
  expect run(election).quota == Fraction.of(3, 1)
  expect nominees_of(election_of(4, ["A law"], ["1 A"], caps: [("law", 0)])) == ""
}

test "a nominee is unranked unless a reviewer who may vote for it ranked it" {
  // r1 may not vote for B or C, but r2 ranks C too. Nobody ranks D or E, and E loses.
  conflicts = [("r1", "B"), ("r1", "C")]
  outcome = run(election_of(4, ["A", "B", "C", "D", "E"], ["1 B C A", "1 A C"], conflicts))
  expect outcome.nominees == [0, 2, 1, 3]
  expect outcome.unranked == [1, 3]
}

test "a reserved place or a cap can let a minority's favorite take the open place" {
  proposals = ["A law", "B law", "C law", "D art"]
  ballots = ["5 A", "4 B C", "4 C B"]
  expect nominees_of(election_of(2, proposals, ballots, reserved: [("art", 1)])) == "A D"
  expect nominees_of(election_of(2, proposals, ballots, caps: [("law", 1)])) == "A D"
}

fn count_keeping(election: Election, keeping: [Position]) -> Count {
  count_votes(election, ballots.without_conflicts(election), [], keeping)
}

test "a proposal that keeps its place isn't eliminated, and no favorite takes that place" {
  recount = count_keeping(election_of(2, ["A", "B", "C", "D"], ["2 A", "2 B", "2 C"]), [3])
  unseats = Harm.unseats_nominee
  expect recount.stages[1].event is :eliminated(_, protected)
    and protected == [Harmful { proposal: 3, harm: unseats }]

  crowded = count_keeping(election_of(2, ["A", "B", "C"], ["5 A", "4 B"]), [2])
  expect crowded.stages[2].event == :blocked([Harmful { proposal: 1, harm: unseats }])
  expect crowded.nominees == [0, 2]
}

test "keeping a place outranks filling another, even a reserved one" {
  proposals = ["A law senior", "B law early", "C art senior"]
  election = election_of(
    2,
    proposals,
    ["2 B", "2 C"],
    caps: [("law", 1), ("senior", 1)],
    reserved: [("early", 1)],
  )
  expect count_keeping(election, []).nominees == [1, 2]
  expect count_keeping(election, [0]).nominees == [0]
  expect count_keeping(election, [0]).quota == Fraction.of(2, 1)
}

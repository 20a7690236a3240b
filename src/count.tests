import ./samples { election_of }

fn nominees_of(election: Election) -> Text {
  run(election).nominees.map(nominee => election.proposals[nominee].id).join(" ")
}

// Each proposal's votes at each stage, and then the exhausted votes.
fn sheet_of(election: Election) -> List<Text> {
  run(election).stages.map(stage => {
    tally = stage.tally
    "{tally.held.map(amount => "{tally.in_votes(amount)}").join(" ")} | {tally.in_votes(tally.exhausted)}"
  })
}

test "an eliminated proposal's votes can overturn the first preferences" {
  election = election_of(1, ["A", "B", "C"], ["4 A", "3 B", "2 C B"])
  expect nominees_of(election) == "B"
  expect sheet_of(election) == ["4 3 2 | 0", "4 5 0 | 0", "4 9/2 0 | 1/2"]
}

test "a winner keeps the quota, and its surplus goes to later choices" {
  election = election_of(2, ["A", "B", "C"], ["6 A B", "1 A", "1 B", "2 C"])
  expect run(election).quota == Fraction.of(10, 3)
  expect nominees_of(election) == "A B"
  expect sheet_of(election) == ["7 1 2 | 0", "10/3 29/7 2 | 11/21", "10/3 10/3 2 | 4/3"]
}

test "reaching the quota isn't enough, since one more proposal than there are places could" {
  outcome = run(election_of(1, ["A", "B"], ["1 A", "1 B A"]))
  expect outcome.stages[1].event is :eliminated(choice) and choice.proposal == 1
  expect outcome.nominees == [0]
}

test "the last proposals take the places that are left, even with no votes" {
  outcome = run(election_of(Int.max_value(), ["A", "B"], ["1 B"]))
  expect outcome.fillable_places == 2 and outcome.nominees == [1, 0]
  expect outcome.stages[2].event is :unopposed(0)
}

test "a vote passes over a proposal that its reviewer has a conflict with" {
  ballots = ["2 C A B", "3 A", "4 B"]
  expect nominees_of(election_of(1, ["A", "B", "C"], ballots)) == "A"

  election = election_of(1, ["A", "B", "C"], ballots, conflicts: [("r1", "A")])
  expect nominees_of(election) == "B"
  expect sheet_of(election)[1] == "4 5 0 | 0"
  expect run(election).removed_preferences == 1
}

test "a ballot with no usable preference is exhausted from the start, and doesn't raise the quota" {
  election = election_of(1, ["A", "B"], ["3 A", "1 B", "1"], conflicts: [("r1", "A")])
  expect run(election).quota == Fraction.of(3, 2)
  expect sheet_of(election)[0] == "2 1 | 2"
}

test "an election without a usable preference, or with a bad ballot, isn't counted" {
  expect run(election_of(1, ["A"], [])) fails :no_preferences
  expect run(election_of(1, [], ["1"])) fails :no_preferences
  expect run(election_of(1, ["A"], ["1 A"], conflicts: [("r1", "A")])) fails :no_preferences
  expect run(election_of(1, ["A"], ["1 B"])) fails :undeclared(:proposal, "B", _)
}

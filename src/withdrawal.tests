import random
import ./count
import ./election { Election, Name }
import ./model { full_size_election, random_election, short_ballot_election }
import ./report
import ./samples { election_of }

fn report_of(election: Election) -> Text { report.text(election, count.run(election)) }

fn withdrawing(election: Election, before: [Name]) -> Election {
  Election { ..election, withdrawn_before_count: copy before }
}

// Removes every mention of these proposals, as the office used to do by hand.
fn edited_out(election: Election, ids: [Name]) -> Election {
  var edited = copy election
  edited.proposals.retain(proposal => not ids.has(proposal.id))
  edited.conflicts.retain(conflict => not ids.has(conflict.proposal))
  for edit ballot in edited.ballots { ballot.ranking.retain(id => not ids.has(id)) }
  edited
}

// The report or the refusal, less the lines that editing by hand would change.
fn count_lines(election: Election) -> List<Text> {
  printed = report_of(election) catch e { "{e}" }
  printed.lines()
    .filter(line => not line.starts_with("Withdrawn: ") and not line.starts_with("Conflicts of"))
    .map(line => "{line}")
}

test "withdrawing before the count is the same as being edited out" {
  seed = each(0..200)
  election = each(random_election(seed), full_size_election(seed), short_ballot_election(seed))
  var rng = random.new(seed), ids = election.proposals.map(proposal => proposal.id)
  rng.shuffle(edit ids)
  ids.truncate(rng.below(ids.size + 1))
  expect count_lines(withdrawing(election, ids)) == count_lines(edited_out(election, ids))
}

test "withdrawals before the count are listed in order, and their conflicts still count" {
  proposals = ["A Law", "B Art", "C Art"]
  election =
    election_of(1, proposals, ["2 B C A"], conflicts: [("r1", "B")], reserved: [("Art", 1)])
  withdrawn = withdrawing(election, ["C", "B"])
  expect count.run(withdrawn).removed_preferences == 1
  expect report_of(withdrawn).starts_with(`
    Nominees: 1 for 1 place
      A    Law
    Unfilled: 1 of 1 place reserved for the department Art. It has 0 proposals.
    Withdrawn: C, before the count.
    Withdrawn: B, before the count.

    Ballots cast: 2
    Conflicts of interest declared: 1
    `)
}

test "an election is refused if withdrawals before the count leave no usable preference" {
  election = election_of(1, ["A", "B"], ["1 A B"], conflicts: [("r1", "B")])
  expect count.run(withdrawing(election, ["A"])) fails :no_preferences
}

test "a ballot is still checked for a proposal that has withdrawn" {
  election = withdrawing(election_of(1, ["A", "B"], ["1 A B A"]), ["A"])
  expect count.run(election) fails :ranked_twice("r1", "A")
}

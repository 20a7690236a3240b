import random
import ./count
import ./election { Name }
import ./model { full_size_election, random_election, short_ballot_election }
import ./report
import ./samples { election_of }

fn report_of(election: Election) -> Text { report.text(election, count.run(election)) }

fn withdrawing(election: Election, before: [Name] = [], after: [Name] = []) -> Election {
  Election { ..election, withdrawn_before_count: copy before, withdrawn_after_count: copy after }
}

// Removes every mention of these proposals, as the office used to do by hand.
fn edited_out(election: Election, ids: [Name]) -> Election {
  var edited = copy election
  edited.proposals.retain(proposal => not ids.has(proposal.id))
  edited.conflicts.retain(conflict => not ids.has(conflict.proposal))
  for edit ballot in edited.ballots { ballot.ranking.retain(id => not ids.has(id)) }
  edited
}

// The report or the refusal, less the lines that editing by hand would change.
fn count_lines(election: Election) -> List<Text> {
  printed = report_of(election) catch e { "{e}" }
  printed.lines()
    .filter(line => not line.starts_with("Withdrawn: ") and not line.starts_with("Conflicts of"))
    .map(line => "{line}")
}

test "withdrawing before the count is the same as being edited out" {
  seed = each(0..200)
  election = each(random_election(seed), full_size_election(seed), short_ballot_election(seed))
  var rng = random.new(seed), ids = election.proposals.map(proposal => proposal.id)
  rng.shuffle(edit ids)
  ids.truncate(rng.below(ids.size + 1))
  expect count_lines(withdrawing(election, ids)) == count_lines(edited_out(election, ids))
}

test "withdrawals before the count are listed in order, and their conflicts still count" {
  proposals = ["A Law", "B Art", "C Art"]
  election =
    election_of(1, proposals, ["2 B C A"], conflicts: [("r1", "B")], reserved: [("Art", 1)])
  withdrawn = withdrawing(election, ["C", "B"])
  expect count.run(withdrawn).removed_preferences == 1
  expect report_of(withdrawn).starts_with(`
    Nominees: 1 for 1 place
      A    Law
    Unfilled: 1 of 1 place reserved for the department Art. It has 0 proposals.
    Withdrawn: C, before the count.
    Withdrawn: B, before the count.

    Ballots cast: 2
    Conflicts of interest declared: 1
    `)
}

test "an election is refused if withdrawals before the count leave no usable preference" {
  election = election_of(1, ["A", "B"], ["1 A B"], conflicts: [("r1", "B")])
  expect count.run(withdrawing(election, ["A"])) fails :no_preferences
}

test "a ballot is still checked for a proposal that has withdrawn" {
  election = withdrawing(election_of(1, ["A", "B"], ["1 A B A"]), ["A"])
  expect count.run(election) fails :ranked_twice("r1", "A")
}

test "a nominee is replaced by a recount, in which the other nominee is protected" {
  ballots = ["1 A C", "1 A D", "1 B A C", "1 B C A", "1 C E D", "1 D E"]
  election = election_of(2, ["A Law", "B Law", "C Law", "D Law", "E Law"], ballots)
  expect report_of(withdrawing(election, after: ["A"])) == `
    Nominees: 2 for 2 places
      B    Law
      C    Law
    Withdrawn: A, replaced by C.

    Ballots cast: 6
    Conflicts of interest declared: 0
    Quota to exceed: 2

    Stage 1. First preferences.
      A  2.000
      B  2.000
      C  1.000
      D  1.000
      E  0.000
      Active 6 + retained 0 + exhausted 0 = 6

    Stage 2. E is eliminated.
      No votes move.
      Active 6 + retained 0 + exhausted 0 = 6

    Stage 3. D is eliminated.
      Its tie with C was settled by later preferences.
      A  2.000
      B  2.000
      C  1.000
      D  0.000  was 1.000  out
      Active 5 + retained 0 + exhausted 1 = 6

    Stage 4. C is eliminated.
      A  2.000
      B  2.000
      C  0.000  was 1.000  out
      Active 4 + retained 0 + exhausted 2 = 6

    Stage 5. A is nominated, as there's a place for every proposal that's left.
      No votes move.
      Active 2 + retained 2 + exhausted 2 = 6

    Stage 6. B is nominated, as there's a place for every proposal that's left.
      No votes move.
      Active 0 + retained 4 + exhausted 2 = 6

    Recount after A withdrew
    Keeping their places: B
    Quota to exceed: 2

    Stage 1. First preferences.
      B  2.000
      C  2.000
      D  2.000
      E  0.000
      Active 6 + retained 0 + exhausted 0 = 6

    Stage 2. E is eliminated.
      No votes move.
      Active 6 + retained 0 + exhausted 0 = 6

    Stage 3. D is eliminated.
      B is protected: eliminating it would unseat a nominee.
      Its tie with C was settled by later preferences.
      B  2.000
      C  2.000
      D  0.000  was 2.000  out
      Active 4 + retained 0 + exhausted 2 = 6

    Stage 4. C is nominated, as there's a place for every proposal that's left.
      No votes move.
      Active 2 + retained 2 + exhausted 2 = 6

    Stage 5. B is nominated, as there's a place for every proposal that's left.
      No votes move.
      Active 0 + retained 4 + exhausted 2 = 6

    `
}

test "a replacement can withdraw too, and a recount goes ahead with no preference left" {
  election = election_of(1, ["A Law", "B Law", "C Law", "D Law"], ["2 A B", "1 B"])
  expect report_of(withdrawing(election, after: ["A", "B"])) == `
    Nominees: 1 for 1 place
      C    Law
    Unranked: C is nominated, though no ballot has a usable preference for it.
    Withdrawn: A, replaced by B.
    Withdrawn: B, replaced by C.

    Ballots cast: 3
    Conflicts of interest declared: 0
    Quota to exceed: 1 1/2

    Stage 1. First preferences.
      A  2.000
      B  1.000
      C  0.000
      D  0.000
      Active 3 + retained 0 + exhausted 0 = 3

    Stage 2. A exceeds the quota and is nominated, passing on 1/4 of its votes.
      A  1.500  was 2.000  nominated  exactly 1 1/2
      B  1.500  was 1.000             exactly 1 1/2
      C  0.000
      D  0.000
      Active 1 1/2 + retained 1 1/2 + exhausted 0 = 3

    Recount after A withdrew
    Keeping their places: none
    Quota to exceed: 1 1/2

    Stage 1. First preferences.
      B  3.000
      C  0.000
      D  0.000
      Active 3 + retained 0 + exhausted 0 = 3

    Stage 2. B exceeds the quota and is nominated, passing on 1/2 of its votes.
      B  1.500  was 3.000  nominated  exactly 1 1/2
      C  0.000
      D  0.000
      Active 0 + retained 1 1/2 + exhausted 1 1/2 = 3

    Recount after B withdrew
    Keeping their places: none
    Quota to exceed: 0

    Stage 1. First preferences.
      C  0.000
      D  0.000
      Active 0 + retained 0 + exhausted 3 = 3

    Stage 2. D is eliminated.
      Its tie with C was settled by the order of the list of proposals.
      No votes move.
      Active 0 + retained 0 + exhausted 3 = 3

    Stage 3. C is nominated, as there's a place for every proposal that's left.
      No votes move.
      Active 0 + retained 0 + exhausted 3 = 3

    `
}

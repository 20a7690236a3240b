// Whole elections in which the chair has a casting vote.
import random
import ./count { Event, Stage }
import ./election { Ballot, Conflict, Election, Name, Position }
import ./model { chairs_choices, chairs_conflicts, usable_rankings }
import ./random_elections { chaired_election }
import ./samples { casting, election_of, report_of }

test "the casting vote settles a tie, and needn't agree with the chair's ballot" {
  election = election_of(1, ["A Law", "B Law"], ["1 A", "1 B"])
  expect report_of(casting(election, "B A", chair: "r1")) == `
    Nominees: 1 for 1 place
      B    Law

    Ballots cast: 2
    Conflicts of interest declared: 0
    Quota to exceed: 1

    Stage 1. First preferences.
      A  1.000
      B  1.000
      Active 2 + retained 0 + exhausted 0 = 2

    Stage 2. A is eliminated.
      Its tie with B was settled by the chair's casting vote.
      A  0.000  was 1.000  out
      B  1.000
      Active 1 + retained 0 + exhausted 1 = 2

    Stage 3. B is nominated, as there's a place for every proposal that's left.
      No votes move.
      Active 0 + retained 1 + exhausted 1 = 2

    `
}

test "its reason comes after later preferences, and before the order of the list" {
  proposals = ["A Law", "B Law", "C Law", "D Law", "E Law", "F Law"]
  expect report_of(casting(election_of(1, proposals, ["1 A C", "1 B"]), "F")) == `
    Nominees: 1 for 1 place
      A    Law

    Ballots cast: 2
    Conflicts of interest declared: 0
    Quota to exceed: 1

    Stage 1. First preferences.
      A  1.000
      B  1.000
      C  0.000
      D  0.000
      E  0.000
      F  0.000
      Active 2 + retained 0 + exhausted 0 = 2

    Stage 2. E is eliminated.
      Its tie with C was settled by later preferences.
      Its tie with F was settled by the chair's casting vote.
      Its tie with D was settled by the order of the list of proposals.
      No votes move.
      Active 2 + retained 0 + exhausted 0 = 2

    Stage 3. D is eliminated.
      Its tie with C was settled by later preferences.
      Its tie with F was settled by the chair's casting vote.
      No votes move.
      Active 2 + retained 0 + exhausted 0 = 2

    Stage 4. F is eliminated.
      Its tie with C was settled by later preferences.
      No votes move.
      Active 2 + retained 0 + exhausted 0 = 2

    Stage 5. C is eliminated.
      No votes move.
      Active 2 + retained 0 + exhausted 0 = 2

    Stage 6. B is eliminated.
      Its tie with A was settled by the order of the list of proposals.
      A  1.000
      B  0.000  was 1.000  out
      Active 1 + retained 0 + exhausted 1 = 2

    Stage 7. A is nominated, as there's a place for every proposal that's left.
      No votes move.
      Active 0 + retained 1 + exhausted 1 = 2

    `
}

test "it doesn't overrule the votes at an earlier stage" {
  var election =
    election_of(1, ["A Law", "B Law", "C Art", "D Art"], ["4 A", "3 C", "2 B", "1 D B"])
  election.proposals[0].title = "Torts, old and new"
  expect report_of(casting(election, "B C")) == `
    Nominees: 1 for 1 place
      A  Torts, old and new  Law

    Ballots cast: 10
    Conflicts of interest declared: 0
    Quota to exceed: 5

    Stage 1. First preferences.
      A  4.000
      B  2.000
      C  3.000
      D  1.000
      Active 10 + retained 0 + exhausted 0 = 10

    Stage 2. D is eliminated.
      A  4.000
      B  3.000  was 2.000
      C  3.000
      D  0.000  was 1.000  out
      Active 10 + retained 0 + exhausted 0 = 10

    Stage 3. B is eliminated.
      Its tie with C was settled by the votes at stage 1.
      A  4.000
      B  0.000  was 3.000  out
      C  3.000
      Active 7 + retained 0 + exhausted 3 = 10

    Stage 4. C is eliminated.
      A  4.000
      C  0.000  was 3.000  out
      Active 4 + retained 0 + exhausted 6 = 10

    Stage 5. A is nominated, as there's a place for every proposal that's left.
      No votes move.
      Active 0 + retained 4 + exhausted 6 = 10

    `
}

test "a nominee that only the casting vote ranks is still unranked" {
  proposals = ["A Law", "B Law", "C Art", "D Art"]
  election =
    election_of(2, proposals, ["2 A B", "1 B A"], conflicts: [("r3", "C")], reserved: [("Art", 1)])
  expect report_of(casting(election, "D C")) == `
    Nominees: 2 for 2 places
      A    Law
      D    Art
    Unranked: D is nominated, though no ballot has a usable preference for it.

    Ballots cast: 3
    Conflicts of interest declared: 1
    Quota to exceed: 1

    Stage 1. First preferences.
      A  2.000
      B  1.000
      C  0.000
      D  0.000
      Active 3 + retained 0 + exhausted 0 = 3

    Stage 2. A exceeds the quota and is nominated, passing on 1/2 of its votes.
      A  1.000  was 2.000  nominated
      B  2.000  was 1.000
      C  0.000
      D  0.000
      Active 2 + retained 1 + exhausted 0 = 3

    Stage 3. Excluded to make room: B.
      B: nominating it would leave a reserved place unfilled.
      A  1.000             nominated
      B  0.000  was 2.000  out
      C  0.000
      D  0.000
      Active 0 + retained 1 + exhausted 2 = 3

    Stage 4. C is eliminated.
      Its tie with D was settled by the chair's casting vote.
      No votes move.
      Active 0 + retained 1 + exhausted 2 = 3

    Stage 5. D is nominated, as there's a place for every proposal that's left.
      No votes move.
      Active 0 + retained 1 + exhausted 2 = 3

    `
}

test "it chooses between winners, and orders the proposals that are excluded together" {
  proposals = ["A Law", "B Law", "C Law", "D Law", "E Art"]
  election = election_of(2, proposals, ["2 A", "2 B", "1 E"], caps: [("Law", 1)])
  expect report_of(casting(election, "D B C A")) == `
    Nominees: 2 for 2 places
      B    Law
      E    Art

    Ballots cast: 5
    Conflicts of interest declared: 0
    Quota to exceed: 1 2/3

    Stage 1. First preferences.
      A  2.000
      B  2.000
      C  0.000
      D  0.000
      E  1.000
      Active 5 + retained 0 + exhausted 0 = 5

    Stage 2. B exceeds the quota and is nominated, passing on 1/6 of its votes.
      Its tie with A was settled by the chair's casting vote.
      A  2.000
      B  1.667  was 2.000  nominated  exactly 1 2/3
      C  0.000
      D  0.000
      E  1.000
      Active 3 + retained 1 2/3 + exhausted 1/3 = 5

    Stage 3. Excluded by a cap: A, D, C.
      A: the department Law is at its cap.
      D: the department Law is at its cap.
      C: the department Law is at its cap.
      A  0.000  was 2.000  out
      B  1.667             nominated  exactly 1 2/3
      E  1.000
      Active 1 + retained 1 2/3 + exhausted 2 1/3 = 5

    Stage 4. E is nominated, as there's a place for every proposal that's left.
      No votes move.
      Active 0 + retained 2 2/3 + exhausted 2 1/3 = 5

    `
}

test "it settles ties in recounts and for alternates, and may name withdrawn proposals" {
  var election = election_of(1, ["A Law", "B Law", "C Law", "D Law", "E Law"], ["1 E A", "1 A"])
  election.withdrawn_before_count = ["E"]
  election.withdrawn_after_count = ["A"]
  expect report_of(casting(election, "E A D C"), with_alternates: true) == `
    Nominees: 1 for 1 place
      D    Law
    Unranked: D is nominated, though no ballot has a usable preference for it.
    Withdrawn: E, before the count.
    Withdrawn: A, replaced by D.
    If D withdraws: replaced by C.

    Ballots cast: 2
    Conflicts of interest declared: 0
    Quota to exceed: 1

    Stage 1. First preferences.
      A  2.000
      B  0.000
      C  0.000
      D  0.000
      Active 2 + retained 0 + exhausted 0 = 2

    Stage 2. A exceeds the quota and is nominated, passing on 1/2 of its votes.
      A  1.000  was 2.000  nominated
      B  0.000
      C  0.000
      D  0.000
      Active 0 + retained 1 + exhausted 1 = 2

    Recount after A withdrew
    Keeping their places: none
    Quota to exceed: 0

    Stage 1. First preferences.
      B  0.000
      C  0.000
      D  0.000
      Active 0 + retained 0 + exhausted 2 = 2

    Stage 2. B is eliminated.
      Its tie with C, D was settled by the chair's casting vote.
      No votes move.
      Active 0 + retained 0 + exhausted 2 = 2

    Stage 3. C is eliminated.
      Its tie with D was settled by the chair's casting vote.
      No votes move.
      Active 0 + retained 0 + exhausted 2 = 2

    Stage 4. D is nominated, as there's a place for every proposal that's left.
      No votes move.
      Active 0 + retained 0 + exhausted 2 = 2

    `
}

test "it doesn't save an election with no usable preference, but is checked first" {
  election = election_of(1, ["A Law", "B Law"], ["2"])
  expect count.run(casting(election, "B A")) fails :no_preferences
  expect count.run(casting(election, "B A B")) fails :casting_vote_ranks_twice("B")
}

test "it can't favor a proposal that the chair has a conflict with" {
  var election = election_of(1, ["A", "B"], ["1 A", "1 B"])
  election.conflicts.push(Conflict { reviewer: "Ann", proposal: "B" })
  expect report_of(casting(election, "B")) == report_of(casting(election, ""))

  biased = casting(election, each("B A", "A B"))
  expect report_of(biased) == report_of(casting(election, "A"))
  expect count.run(biased).nominees == [0]
  expect count.run(biased).removed_preferences == 0
}

test "the chair stands aside from a tie with a proposal that they have a conflict with" {
  election = election_of(1, ["A Law", "B Law"], ["1 A", "1 B"], conflicts: [("Ann", "A")])
  expect report_of(casting(election, each("A B", "B A", "B"))) == `
    Nominees: 1 for 1 place
      A    Law

    Ballots cast: 2
    Conflicts of interest declared: 1
    Quota to exceed: 1

    Stage 1. First preferences.
      A  1.000
      B  1.000
      Active 2 + retained 0 + exhausted 0 = 2

    Stage 2. B is eliminated.
      Its tie with A was settled by the order of the list of proposals.
      A  1.000
      B  0.000  was 1.000  out
      Active 1 + retained 0 + exhausted 1 = 2

    Stage 3. A is nominated, as there's a place for every proposal that's left.
      No votes move.
      Active 0 + retained 1 + exhausted 1 = 2

    `
}

test "the chair can't win the place for a conflict by ranking a third proposal" {
  ballots = ["1 A C", "1 B A", "1 C B"]
  election = election_of(1, ["A Law", "B Law", "C Law"], ballots, conflicts: [("Ann", "A")])
  expect report_of(casting(election, "C")) == `
    Nominees: 1 for 1 place
      B    Law

    Ballots cast: 3
    Conflicts of interest declared: 1
    Quota to exceed: 1 1/2

    Stage 1. First preferences.
      A  1.000
      B  1.000
      C  1.000
      Active 3 + retained 0 + exhausted 0 = 3

    Stage 2. C is eliminated.
      Its tie with A, B was settled by the order of the list of proposals.
      A  1.000
      B  2.000  was 1.000
      C  0.000  was 1.000  out
      Active 3 + retained 0 + exhausted 0 = 3

    Stage 3. B exceeds the quota and is nominated, passing on 1/4 of its votes.
      A  1.250  was 1.000             exactly 1 1/4
      B  1.500  was 2.000  nominated  exactly 1 1/2
      Active 1 1/4 + retained 1 1/2 + exhausted 1/4 = 3

    `
}

test "the casting vote settles what's left of a tie once the chair's conflict is out" {
  ballots = ["1 A", "1 B", "1 C"]
  election = election_of(1, ["B Law", "C Law", "A Law"], ballots, conflicts: [("Ann", "A")])
  expect report_of(casting(election, "C B")) == `
    Nominees: 1 for 1 place
      C    Law

    Ballots cast: 3
    Conflicts of interest declared: 1
    Quota to exceed: 1 1/2

    Stage 1. First preferences.
      B  1.000
      C  1.000
      A  1.000
      Active 3 + retained 0 + exhausted 0 = 3

    Stage 2. A is eliminated.
      Its tie with B, C was settled by the order of the list of proposals.
      B  1.000
      C  1.000
      A  0.000  was 1.000  out
      Active 2 + retained 0 + exhausted 1 = 3

    Stage 3. B is eliminated.
      Its tie with C was settled by the chair's casting vote.
      B  0.000  was 1.000  out
      C  1.000
      Active 1 + retained 0 + exhausted 2 = 3

    Stage 4. C is nominated, as there's a place for every proposal that's left.
      No votes move.
      Active 0 + retained 1 + exhausted 2 = 3

    `
}

test "it also settles what's left once the chair's conflict is nominated" {
  election = election_of(3, ["A", "B", "C"], ["2 A", "2 B", "2 C"], conflicts: [("Ann", "A")])
  expect count.run(casting(election, "C B")).nominees == [0, 2, 1]
}

test "a protected proposal is part of the tie, so the chair stands aside for it too" {
  election = election_of(
    2,
    ["B Law", "C Law", "A Art"],
    ["1 A", "1 B", "1 C"],
    conflicts: [("Ann", "A")],
    reserved: [("Art", 1)],
  )
  expect report_of(casting(election, "C B")).contains(`
    Stage 2. C is eliminated.
      A is protected: eliminating it would leave a reserved place unfilled.
      Its tie with B was settled by the order of the list of proposals.
    `)
}

test "that holds too where the proposal's cap is below its reserved places" {
  election = election_of(
    2,
    ["B Law", "C Law", "A Art"],
    ["1 A", "1 B", "1 C"],
    conflicts: [("Ann", "A")],
    caps: [("Art", 1)],
    reserved: [("Art", 2)],
  )
  expect report_of(casting(election, "C B")) == `
    Nominees: 2 for 2 places
      B    Law
      A    Art
    Unfilled: 1 of 2 places reserved for the department Art. Its cap is 1.

    Ballots cast: 3
    Conflicts of interest declared: 1
    Quota to exceed: 1

    Stage 1. First preferences.
      B  1.000
      C  1.000
      A  1.000
      Active 3 + retained 0 + exhausted 0 = 3

    Stage 2. C is eliminated.
      A is protected: eliminating it would leave a reserved place unfilled.
      Its tie with B was settled by the order of the list of proposals.
      B  1.000
      C  0.000  was 1.000  out
      A  1.000
      Active 2 + retained 0 + exhausted 1 = 3

    Stage 3. B is nominated, as there's a place for every proposal that's left.
      No votes move.
      Active 1 + retained 1 + exhausted 1 = 3

    Stage 4. A is nominated, as there's a place for every proposal that's left.
      No votes move.
      Active 0 + retained 2 + exhausted 1 = 3

    `
}

test "among those excluded together, the chair stands aside only from the tie with the conflict" {
  proposals = ["A Law", "B Law", "C Law", "D Law", "E Law", "F Art"]
  ballots = ["4 A", "1 B", "1 C", "1 F"]
  election = election_of(2, proposals, ballots, conflicts: [("Ann", "B")], caps: [("Law", 1)])
  expect report_of(casting(election, "C E B D")) == `
    Nominees: 2 for 2 places
      A    Law
      F    Art

    Ballots cast: 7
    Conflicts of interest declared: 1
    Quota to exceed: 2 1/3

    Stage 1. First preferences.
      A  4.000
      B  1.000
      C  1.000
      D  0.000
      E  0.000
      F  1.000
      Active 7 + retained 0 + exhausted 0 = 7

    Stage 2. A exceeds the quota and is nominated, passing on 5/12 of its votes.
      A  2.333  was 4.000  nominated  exactly 2 1/3
      B  1.000
      C  1.000
      D  0.000
      E  0.000
      F  1.000
      Active 3 + retained 2 1/3 + exhausted 1 2/3 = 7

    Stage 3. Excluded by a cap: B, C, E, D.
      B: the department Law is at its cap.
      C: the department Law is at its cap.
      E: the department Law is at its cap.
      D: the department Law is at its cap.
      A  2.333             nominated  exactly 2 1/3
      B  0.000  was 1.000  out
      C  0.000  was 1.000  out
      F  1.000
      Active 1 + retained 2 1/3 + exhausted 3 2/3 = 7

    Stage 4. F is nominated, as there's a place for every proposal that's left.
      No votes move.
      Active 0 + retained 3 1/3 + exhausted 3 2/3 = 7

    `
}

// The tests below judge only the result, so they'd catch a rule that the model has wrong too.

fn without_casting_vote(election: Election) -> Election {
  Election { ..election, casting_vote: none }
}

test "an empty casting vote changes nothing" {
  election = chaired_election(each(21_000..21_500))
  expect report_of(casting(election, ""), with_alternates: true)
    == report_of(without_casting_vote(election), with_alternates: true)
}

test "the first decision that it changes is between proposals that the ballots can't separate" {
  var changed_counts = 0
  for seed in 21_500..22_500 {
    election = Election { ..chaired_election(seed), withdrawn_before_count: [] }
    stages = count.run(election).stages
    plain = count.run(without_casting_vote(election)).stages
    for at, stage in stages {
      if stage.standings == plain[at].standings { continue }
      swapped = List<Int>
        .filled_by(election.proposals.size, it => it)
        .filter(it => stage.standings[it] != plain[at].standings[it])
      [a, b] = swapped else panic("one proposal is chosen in place of another")
      expect plain[..at].all(earlier => earlier.tally.held[a] == earlier.tally.held[b])
      expect ranks_of(election, a) == ranks_of(election, b)
      changed_counts += 1
      break
    }
  }

  expect changed_counts >= 100
}

fn ranks_of(election: Election, proposal: Int, withdrawn: [Int] = []) -> List<Int> {
  usable_rankings(election)
    .filter_map(ranking => ranking.filter(it => not withdrawn.has(it)).find(proposal))
    .map(it => Int(it))
    .sorted()
}

test "the list orders every tie that has a conflict of the chair's, in every count" {
  var ties_seen = 0
  for seed in 24_000..25_000 {
    election = chaired_election(seed)
    for stages in counts_of(election) {
      for at in 1..stages.size {
        for conflict in chairs_conflicts(election) {
          tie = tie_of(election, stages[..at], conflict)
          if tie.size < 2 or not tie.has(conflict) { continue }
          expect_list_order(stages[at].event, tie)
          ties_seen += 1
        }
      }
    }
  }

  expect ties_seen >= 1000
}

// The stages of the first count, and of each recount.
fn counts_of(election: Election) -> List<List<Stage>> {
  outcome = count.run(election)
  var counts: List<List<Stage>> = [outcome.stages]
  for each in outcome.withdrawals {
    if each.effect is :replaced(recount) { counts.push(recount.stages) }
  }

  counts
}

// The proposals that are continuing after these stages, and that the ballots can't separate from
// this one, in the order of the list.
fn tie_of(election: Election, stages: [Stage], proposal: Int) -> List<Int> {
  all = List<Int>.filled_by(election.proposals.size, it => it)
  withdrawn = all.filter(it => stages[0].standings[it] is :out)
  all.filter(
    it => stages[stages.size - 1].standings[it] is :continuing
      and stages.all(stage => stage.tally.held[it] == stage.tally.held[proposal])
      and ranks_of(election, it, withdrawn) == ranks_of(election, proposal, withdrawn)
  )
}

// Whatever the event does with members of the tie follows the list, and isn't put down to the
// chair.
fn expect_list_order(event: Event, tie: [Int]) {
  match event {
    :first_preferences => {}
    :capped(capped) => expect members(capped.map(it => it.proposal), tie).is_sorted()
    :blocked(blocked) => expect members(blocked.map(it => it.proposal), tie).is_sorted()
    :unopposed(winner) => expect winner == tie[0] or not tie.has(winner)
    :exceeded_quota(winner, _) => expect winner.proposal == tie[0] or not tie.has(winner.proposal)
    :eliminated(loser, protected) => {
      weakest = members(protected.map(it => it.proposal) + [loser.proposal], tie)
      expect weakest == tie.last_items(weakest.size).reversed()
    }
  }

  if event is :exceeded_quota(choice, _) | :eliminated(choice, _) and tie.has(choice.proposal) {
    expect not choice.ties.any(it => it.settled_by is :casting_vote)
  }
}

fn members(proposals: [Position], tie: [Int]) -> List<Int> {
  proposals.map(it => Int(it)).filter(it => tie.has(it))
}

test "with no conflict in the count, it gives what listing the chair's choices first would" {
  var election = chaired_election(each(22_500..23_500))
  chair = election.casting_vote?.reviewer
  withdrawn = election.withdrawn_before_count
  election.conflicts.retain(it => chair != it.reviewer or withdrawn.has(it.proposal))
  chosen = chairs_choices(election).map(at => election.proposals[at])
  var relisted = without_casting_vote(election)
  relisted.proposals = chosen + election.proposals.filter(it => not chosen.has(it))
  expect report_of(election, with_alternates: true).cut_text("Stage 1.").0
    == report_of(relisted, with_alternates: true).cut_text("Stage 1.").0
}

test "the report is the same whether or not the chair ranks a conflict, and wherever" {
  seed = each(23_500..24_000)
  election = chaired_election(seed)
  var vote = election.casting_vote else panic("it has one"), rng = random.new(seed)
  is_ranked = each(false, true)
  for conflict in election.conflicts {
    if conflict.reviewer != vote.reviewer { continue }
    vote.ranking.retain(id => id != conflict.proposal)
    if is_ranked {
      vote.ranking.insert(rng.below(vote.ranking.size + 1), conflict.proposal)
    }
  }

  expect report_of(Election { ..election, casting_vote: vote }, with_alternates: true)
    == report_of(election, with_alternates: true)
}

import random
import ./count
import ./election { Name }
import ./model { allowed_lists, is_allowed, reserved_filled }
import ./random_elections {
  full_size_election, random_election, short_ballot_election, withdrawal_election,
}
import ./samples { election_of, nineteen_teams, report_of, withdrawing }

// Removes every mention of these proposals, as the office used to do by hand.
fn edited_out(election: Election, ids: [Name]) -> Election {
  var edited = copy election
  edited.proposals.retain(proposal => not ids.has(proposal.id))
  edited.conflicts.retain(conflict => not ids.has(conflict.proposal))
  for edit ballot in edited.ballots { ballot.ranking.retain(id => not ids.has(id)) }
  edited
}

// The report or the refusal, less the lines that editing by hand would change.
fn count_lines(election: Election) -> List<Text> {
  printed = report_of(election) catch e { "{e}" }
  printed.lines()
    .filter(line => not line.starts_with("Withdrawn: ") and not line.starts_with("Conflicts of"))
    .map(line => "{line}")
}

test "withdrawing before the count is the same as being edited out" {
  seed = each(0..200)
  election = each(random_election(seed), full_size_election(seed), short_ballot_election(seed))
  var rng = random.new(seed), ids = election.proposals.map(proposal => proposal.id)
  rng.shuffle(edit ids)
  ids.truncate(rng.below(ids.size + 1))
  expect count_lines(withdrawing(election, ids)) == count_lines(edited_out(election, ids))
}

test "withdrawals before the count are listed in order, and their conflicts still count" {
  proposals = ["A Law", "B Art", "C Art"]
  election =
    election_of(1, proposals, ["2 B C A"], conflicts: [("r1", "B")], reserved: [("Art", 1)])
  withdrawn = withdrawing(election, ["C", "B"])
  expect count.run(withdrawn).removed_preferences == 1
  expect report_of(withdrawn).starts_with(`
    Nominees: 1 for 1 place
      A    Law
    Unfilled: 1 of 1 place reserved for the department Art. It has 0 proposals.
    Withdrawn: C, before the count.
    Withdrawn: B, before the count.

    Ballots cast: 2
    Conflicts of interest declared: 1
    `)
}

test "an election is refused if withdrawals before the count leave no usable preference" {
  election = election_of(1, ["A", "B"], ["1 A B"], conflicts: [("r1", "B")])
  expect count.run(withdrawing(election, ["A"])) fails :no_preferences
}

test "a ballot is still checked for a proposal that has withdrawn" {
  election = withdrawing(election_of(1, ["A", "B"], ["1 A B A"]), ["A"])
  expect count.run(election) fails :ranked_twice("r1", "A")
}

test "a nominee is replaced by a recount, in which the other nominee is protected" {
  ballots = ["1 A C", "1 A D", "1 B A C", "1 B C A", "1 C E D", "1 D E"]
  election = election_of(2, ["A Law", "B Law", "C Law", "D Law", "E Law"], ballots)
  expect report_of(withdrawing(election, after: ["A"])) == `
    Nominees: 2 for 2 places
      B    Law
      C    Law
    Withdrawn: A, replaced by C.

    Ballots cast: 6
    Conflicts of interest declared: 0
    Quota to exceed: 2

    Stage 1. First preferences.
      A  2.000
      B  2.000
      C  1.000
      D  1.000
      E  0.000
      Active 6 + retained 0 + exhausted 0 = 6

    Stage 2. E is eliminated.
      No votes move.
      Active 6 + retained 0 + exhausted 0 = 6

    Stage 3. D is eliminated.
      Its tie with C was settled by later preferences.
      A  2.000
      B  2.000
      C  1.000
      D  0.000  was 1.000  out
      Active 5 + retained 0 + exhausted 1 = 6

    Stage 4. C is eliminated.
      A  2.000
      B  2.000
      C  0.000  was 1.000  out
      Active 4 + retained 0 + exhausted 2 = 6

    Stage 5. A is nominated, as there's a place for every proposal that's left.
      No votes move.
      Active 2 + retained 2 + exhausted 2 = 6

    Stage 6. B is nominated, as there's a place for every proposal that's left.
      No votes move.
      Active 0 + retained 4 + exhausted 2 = 6

    Recount after A withdrew
    Keeping their places: B
    Quota to exceed: 2

    Stage 1. First preferences.
      B  2.000
      C  2.000
      D  2.000
      E  0.000
      Active 6 + retained 0 + exhausted 0 = 6

    Stage 2. E is eliminated.
      No votes move.
      Active 6 + retained 0 + exhausted 0 = 6

    Stage 3. D is eliminated.
      B is protected: eliminating it would unseat a nominee.
      Its tie with C was settled by later preferences.
      B  2.000
      C  2.000
      D  0.000  was 2.000  out
      Active 4 + retained 0 + exhausted 2 = 6

    Stage 4. C is nominated, as there's a place for every proposal that's left.
      No votes move.
      Active 2 + retained 2 + exhausted 2 = 6

    Stage 5. B is nominated, as there's a place for every proposal that's left.
      No votes move.
      Active 0 + retained 4 + exhausted 2 = 6

    `
}

test "a replacement can withdraw too, and a recount goes ahead with no preference left" {
  election = election_of(1, ["A Law", "B Law", "C Law", "D Law"], ["2 A B", "1 B"])
  expect report_of(withdrawing(election, after: ["A", "B"])) == `
    Nominees: 1 for 1 place
      C    Law
    Unranked: C is nominated, though no ballot has a usable preference for it.
    Withdrawn: A, replaced by B.
    Withdrawn: B, replaced by C.
    Withdrawals after the count took effect in the order shown. Another order may give other nominees.

    Ballots cast: 3
    Conflicts of interest declared: 0
    Quota to exceed: 1 1/2

    Stage 1. First preferences.
      A  2.000
      B  1.000
      C  0.000
      D  0.000
      Active 3 + retained 0 + exhausted 0 = 3

    Stage 2. A exceeds the quota and is nominated, passing on 1/4 of its votes.
      A  1.500  was 2.000  nominated  exactly 1 1/2
      B  1.500  was 1.000             exactly 1 1/2
      C  0.000
      D  0.000
      Active 1 1/2 + retained 1 1/2 + exhausted 0 = 3

    Recount after A withdrew
    Keeping their places: none
    Quota to exceed: 1 1/2

    Stage 1. First preferences.
      B  3.000
      C  0.000
      D  0.000
      Active 3 + retained 0 + exhausted 0 = 3

    Stage 2. B exceeds the quota and is nominated, passing on 1/2 of its votes.
      B  1.500  was 3.000  nominated  exactly 1 1/2
      C  0.000
      D  0.000
      Active 0 + retained 1 1/2 + exhausted 1 1/2 = 3

    Recount after B withdrew
    Keeping their places: none
    Quota to exceed: 0

    Stage 1. First preferences.
      C  0.000
      D  0.000
      Active 0 + retained 0 + exhausted 3 = 3

    Stage 2. D is eliminated.
      Its tie with C was settled by the order of the list of proposals.
      No votes move.
      Active 0 + retained 0 + exhausted 3 = 3

    Stage 3. C is nominated, as there's a place for every proposal that's left.
      No votes move.
      Active 0 + retained 0 + exhausted 3 = 3

    `
}

test "each nominee's alternate keeps to the caps and the reserved places" {
  proposals = ["A Law senior", "B Law senior", "C Art early", "D Art senior", "E Art early"]
  ballots = ["1 A B C D", "1 A B D C", "1 B A C E", "1 C E A B", "1 D C A B"]
  election = election_of(2, proposals, ballots, caps: [("Law", 1)], reserved: [("early", 1)])
  expect report_of(election, with_alternates: true) == `
    Nominees: 2 for 2 places
      A    Law  senior
      C    Art  early
    If A withdraws: replaced by B.
    If C withdraws: replaced by E.

    Ballots cast: 5
    Conflicts of interest declared: 0
    Quota to exceed: 1 2/3

    Stage 1. First preferences.
      A  2.000
      B  1.000
      C  1.000
      D  1.000
      E  0.000
      Active 5 + retained 0 + exhausted 0 = 5

    Stage 2. A exceeds the quota and is nominated, passing on 1/6 of its votes.
      A  1.667  was 2.000  nominated  exactly 1 2/3
      B  1.333  was 1.000             exactly 1 1/3
      C  1.000
      D  1.000
      E  0.000
      Active 3 1/3 + retained 1 2/3 + exhausted 0 = 5

    Stage 3. Excluded by a cap: B.
      B: the department Law is at its cap.
      A  1.667             nominated  exactly 1 2/3
      B  0.000  was 1.333  out
      C  2.167  was 1.000             exactly 2 1/6
      D  1.167  was 1.000             exactly 1 1/6
      E  0.000
      Active 3 1/3 + retained 1 2/3 + exhausted 0 = 5

    Stage 4. Excluded to make room: D.
      D: nominating it would leave a reserved place unfilled.
      A  1.667             nominated  exactly 1 2/3
      C  3.333  was 2.167             exactly 3 1/3
      D  0.000  was 1.167  out
      E  0.000
      Active 3 1/3 + retained 1 2/3 + exhausted 0 = 5

    Stage 5. C exceeds the quota and is nominated, passing on 1/2 of its votes.
      A  1.667             nominated  exactly 1 2/3
      C  1.667  was 3.333  nominated  exactly 1 2/3
      E  1.000  was 0.000
      Active 1 + retained 3 1/3 + exhausted 2/3 = 5

    `
}

test "a recount strikes out every proposal that has withdrawn so far" {
  proposals = ["A Law", "B Art", "C Law", "D Art", "E Art", "F Art", "G Art"]
  ballots = ["1 E A C", "1 A C", "1 A F D", "1 B G D", "1 B F D G", "1 E"]
  election =
    election_of(2, proposals, ballots, conflicts: [("r4", "G"), ("r1", "E")], caps: [("Law", 1)])
  expect report_of(withdrawing(election, ["E"], ["F", "B"]), with_alternates: true) == `
    Nominees: 2 for 2 places
      A    Law
      D    Art
    Withdrawn: E, before the count.
    Withdrawn: F, not a nominee.
    Withdrawn: B, replaced by D.
    Withdrawals after the count took effect in the order shown. Another order may give other nominees.
    If A withdraws: replaced by C.
    If D withdraws: replaced by G.

    Ballots cast: 6
    Conflicts of interest declared: 2
    Quota to exceed: 1 2/3

    Stage 1. First preferences.
      A  3.000
      B  2.000
      C  0.000
      D  0.000
      F  0.000
      G  0.000
      Active 5 + retained 0 + exhausted 1 = 6

    Stage 2. A exceeds the quota and is nominated, passing on 4/9 of its votes.
      A  1.667  was 3.000  nominated  exactly 1 2/3
      B  2.000
      C  0.889  was 0.000             exactly 8/9
      D  0.000
      F  0.444  was 0.000             exactly 4/9
      G  0.000
      Active 3 1/3 + retained 1 2/3 + exhausted 1 = 6

    Stage 3. Excluded by a cap: C.
      C: the department Law is at its cap.
      A  1.667             nominated  exactly 1 2/3
      B  2.000
      C  0.000  was 0.889  out
      D  0.000
      F  0.444                        exactly 4/9
      G  0.000
      Active 2 4/9 + retained 1 2/3 + exhausted 1 8/9 = 6

    Stage 4. B exceeds the quota and is nominated, passing on 1/6 of its votes.
      A  1.667             nominated  exactly 1 2/3
      B  1.667  was 2.000  nominated  exactly 1 2/3
      D  0.167  was 0.000             exactly 1/6
      F  0.611  was 0.444             exactly 11/18
      G  0.000
      Active 7/9 + retained 3 1/3 + exhausted 1 8/9 = 6

    Recount after B withdrew
    Keeping their places: A
    Quota to exceed: 1 2/3

    Stage 1. First preferences.
      A  3.000
      C  0.000
      D  2.000
      G  0.000
      Active 5 + retained 0 + exhausted 1 = 6

    Stage 2. Excluded to make room: C.
      C: nominating it would unseat a nominee.
      No votes move.
      Active 5 + retained 0 + exhausted 1 = 6

    Stage 3. A exceeds the quota and is nominated, passing on 4/9 of its votes.
      A  1.667  was 3.000  nominated  exactly 1 2/3
      D  2.444  was 2.000             exactly 2 4/9
      G  0.000
      Active 2 4/9 + retained 1 2/3 + exhausted 1 8/9 = 6

    Stage 4. D exceeds the quota and is nominated, passing on 7/22 of its votes.
      A  1.667             nominated  exactly 1 2/3
      D  1.667  was 2.444  nominated  exactly 1 2/3
      G  0.318  was 0.000             exactly 7/22
      Active 7/22 + retained 3 1/3 + exhausted 2 23/66 = 6

    `
}

test "there's no recount if nothing fits, and a later one can fill the place that was left empty" {
  election = election_of(
    2,
    ["A Law early", "B Art senior", "C Law senior", "D Art early"],
    ["2 A B D", "1 B A C"],
    caps: [("Law", 1), ("Art", 1), ("early", 1), ("senior", 1)],
    reserved: [("early", 1)],
  )
  expect report_of(withdrawing(election, after: ["A"]), with_alternates: true) == `
    Nominees: 1 for 2 places
      B    Art  senior
    Left empty: 1 place, for want of proposals within the caps.
    Unfilled: 1 of 1 place reserved for the career stage early. The other limits and the number of places leave no room for more.
    Withdrawn: A, not replaced.
    If B withdraws: replaced by D, C.

    Ballots cast: 3
    Conflicts of interest declared: 0
    Quota to exceed: 1

    Stage 1. First preferences.
      A  2.000
      B  1.000
      C  0.000
      D  0.000
      Active 3 + retained 0 + exhausted 0 = 3

    Stage 2. A exceeds the quota and is nominated, passing on 1/2 of its votes.
      A  1.000  was 2.000  nominated
      B  2.000  was 1.000
      C  0.000
      D  0.000
      Active 2 + retained 1 + exhausted 0 = 3

    Stage 3. Excluded by a cap: D, C.
      D: the career stage early is at its cap.
      C: the department Law is at its cap.
      No votes move.
      Active 2 + retained 1 + exhausted 0 = 3

    Stage 4. B exceeds the quota and is nominated, passing on 1/2 of its votes.
      A  1.000             nominated
      B  1.000  was 2.000  nominated
      Active 0 + retained 2 + exhausted 1 = 3

    `
}

test "a reserved place goes to open competition once its only proposal withdraws" {
  election = election_of(2, ["A Law", "B Law", "C Art"], ["2 A B", "1 C B"], reserved: [("Art", 1)])
  expect report_of(withdrawing(election, after: ["C"]), with_alternates: true) == `
    Nominees: 2 for 2 places
      A    Law
      B    Law
    Unfilled: 1 of 1 place reserved for the department Art. It has 0 proposals.
    Withdrawn: C, replaced by B.
    If A withdraws: not replaced.
    If B withdraws: not replaced.

    Ballots cast: 3
    Conflicts of interest declared: 0
    Quota to exceed: 1

    Stage 1. First preferences.
      A  2.000
      B  0.000
      C  1.000
      Active 3 + retained 0 + exhausted 0 = 3

    Stage 2. A exceeds the quota and is nominated, passing on 1/2 of its votes.
      A  1.000  was 2.000  nominated
      B  1.000  was 0.000
      C  1.000
      Active 2 + retained 1 + exhausted 0 = 3

    Stage 3. Excluded to make room: B.
      B: nominating it would leave a reserved place unfilled.
      A  1.000             nominated
      B  0.000  was 1.000  out
      C  1.000
      Active 1 + retained 1 + exhausted 1 = 3

    Stage 4. C is nominated, as there's a place for every proposal that's left.
      No votes move.
      Active 0 + retained 2 + exhausted 1 = 3

    Recount after C withdrew
    Keeping their places: A
    Quota to exceed: 1

    Stage 1. First preferences.
      A  2.000
      B  1.000
      Active 3 + retained 0 + exhausted 0 = 3

    Stage 2. A exceeds the quota and is nominated, passing on 1/2 of its votes.
      A  1.000  was 2.000  nominated
      B  2.000  was 1.000
      Active 2 + retained 1 + exhausted 0 = 3

    Stage 3. B exceeds the quota and is nominated, passing on 1/2 of its votes.
      A  1.000             nominated
      B  1.000  was 2.000  nominated
      Active 0 + retained 2 + exhausted 1 = 3

    `
}

test "a kept place can cost a bloc the share that a fresh count would give it" {
  election = election_of(2, ["A", "B", "C", "D"], ["4 A C", "4 A D", "3 B"])
  expect count.run(withdrawing(election, before: ["A"])).nominees == [2, 3]
  expect count.run(withdrawing(election, after: ["A"])).nominees == [1, 2]
}

test "the report says that the order of withdrawals may matter, even if only one was a nominee" {
  ballots = ["1 A C", "1 B C", "1 B D", "1 D C"]
  election = election_of(1, ["A Law", "B Law", "C Law", "D Law"], ballots)
  expect report_of(withdrawing(election, after: ["A", "B"]), with_alternates: true) == `
    Nominees: 1 for 1 place
      C    Law
    Withdrawn: A, not a nominee.
    Withdrawn: B, replaced by C.
    Withdrawals after the count took effect in the order shown. Another order may give other nominees.
    If C withdraws: replaced by D.

    Ballots cast: 4
    Conflicts of interest declared: 0
    Quota to exceed: 2

    Stage 1. First preferences.
      A  1.000
      B  2.000
      C  0.000
      D  1.000
      Active 4 + retained 0 + exhausted 0 = 4

    Stage 2. C is eliminated.
      No votes move.
      Active 4 + retained 0 + exhausted 0 = 4

    Stage 3. A is eliminated.
      Its tie with D was settled by later preferences.
      A  0.000  was 1.000  out
      B  2.000
      D  1.000
      Active 3 + retained 0 + exhausted 1 = 4

    Stage 4. D is eliminated.
      B  2.000
      D  0.000  was 1.000  out
      Active 2 + retained 0 + exhausted 2 = 4

    Stage 5. B is nominated, as there's a place for every proposal that's left.
      No votes move.
      Active 0 + retained 2 + exhausted 2 = 4

    Recount after B withdrew
    Keeping their places: none
    Quota to exceed: 2

    Stage 1. First preferences.
      C  2.000
      D  2.000
      Active 4 + retained 0 + exhausted 0 = 4

    Stage 2. D is eliminated.
      Its tie with C was settled by later preferences.
      C  3.000  was 2.000
      D  0.000  was 2.000  out
      Active 3 + retained 0 + exhausted 1 = 4

    Stage 3. C exceeds the quota and is nominated, passing on 1/3 of its votes.
      C  2.000  was 3.000  nominated
      Active 0 + retained 2 + exhausted 2 = 4

    `
}

const order_notice = "Withdrawals after the count took effect in the order shown. Another order may give other nominees."

test "the order picks the example's replacements, and the report says that it may" {
  (first, second, for_first, for_second) =
    each(("P11", "P17", "P07", "P12"), ("P17", "P11", "P08", "P13"))
  expect report_of(withdrawing(nineteen_teams(), after: [first, second])).contains(
    "Withdrawn: {first}, replaced by {for_first}.\nWithdrawn: {second}, replaced by {for_second}.\n{order_notice}\n\n"
  )
}

// The tests below judge only the result, so they'd catch a rule that the model has wrong too.

fn withdrawing_next(election: Election, proposal: Position) -> Election {
  var changed = copy election
  changed.withdrawn_after_count.push(election.proposals[proposal].id)
  changed
}

test "an alternate is who gets the place if that nominee withdraws next, and nobody else moves" {
  election = withdrawal_election(each(17_000..18_000))
  outcome = count.run(election, with_alternates: true)
  expect outcome.alternates.map(it => it.nominee) == outcome.nominees
  for alternate in outcome.alternates {
    expect count.run(withdrawing_next(election, alternate.nominee)).nominees
      == outcome.nominees.filter(it => it != alternate.nominee) + alternate.replacements
  }
}

test "no list that keeps the nominees who stayed fills more places, or more reserved places" {
  election = withdrawal_election(each(18_000..19_000))
  var earlier = copy election
  if earlier.withdrawn_after_count.pop() is none { return }

  staying = count.run(earlier).nominees.map(it => Int(it)).filter(it => not has_left(election, it))
  nominees = count.run(election).nominees.map(it => Int(it))
  expect nominees.first_items(staying.size) == staying
  expect is_allowed(election, nominees) and not nominees.any(it => has_left(election, it))
  for list in allowed_lists(election) {
    if list.any(it => has_left(election, it)) or not staying.all(it => list.has(it)) { continue }
    expect list.size <= nominees.size
    expect reserved_filled(election, list) <= reserved_filled(election, nominees)
  }
}

test "whenever another order of withdrawals gives other nominees, the report says that it may" {
  var changed_lists = 0
  for seed in 19_000..20_000 {
    election = withdrawal_election(seed)
    var reordered = copy election, rng = random.new(seed)
    rng.shuffle(edit reordered.withdrawn_after_count)
    if count.run(reordered).nominees.sorted() == count.run(election).nominees.sorted() { continue }
    expect report_of(election).contains(order_notice)
      and report_of(reordered).contains(order_notice)
    changed_lists += 1
  }

  expect changed_lists >= 20
}

fn has_left(election: Election, proposal: Int) -> Bool {
  (election.withdrawn_before_count + election.withdrawn_after_count).has("P{proposal}")
}

import random
import ./count
import ./election { Group }
import ./random_elections {
  chaired_election, full_size_election, random_election, short_ballot_election, with_withdrawals,
}
import ./samples { election_of, report_of, with_ids, with_other_names }

test "the whole report of a small count" {
  proposals = ["A law senior", "B law senior", "C art senior", "D art early"]
  ballots = ["5 A B C", "1 A", "1 B", "1 C D"]
  election = election_of(2, proposals, ballots, conflicts: [("r1", "C")], caps: [("law", 1)])
  expect report_of(election) == `
    Nominees: 2 for 2 places
      A    law  senior
      C    art  senior

    Ballots cast: 8
    Conflicts of interest declared: 1
    Quota to exceed: 2 2/3

    Stage 1. First preferences.
      A  6.000
      B  1.000
      C  1.000
      D  0.000
      Active 8 + retained 0 + exhausted 0 = 8

    Stage 2. A exceeds the quota and is nominated, passing on 5/9 of its votes.
      A  2.667  was 6.000  nominated  exactly 2 2/3
      B  3.778  was 1.000             exactly 3 7/9
      C  1.000
      D  0.000
      Active 4 7/9 + retained 2 2/3 + exhausted 5/9 = 8

    Stage 3. Excluded by a cap: B.
      B: the department law is at its cap.
      A  2.667             nominated  exactly 2 2/3
      B  0.000  was 3.778  out
      C  3.222  was 1.000             exactly 3 2/9
      D  0.000
      Active 3 2/9 + retained 2 2/3 + exhausted 2 1/9 = 8

    Stage 4. C exceeds the quota and is nominated, passing on 5/29 of its votes.
      A  2.667             nominated  exactly 2 2/3
      C  2.667  was 3.222  nominated  exactly 2 2/3
      D  0.172  was 0.000             exactly 5/29
      Active 5/29 + retained 5 1/3 + exhausted 2 43/87 = 8

    `
}

test "an unfilled reserved place is reported with its reason" {
  proposals = ["A law early", "B law early", "C art senior"]
  (capped, cap, reserved, expected) = each(
    ("art", 1, 3, "1 of 3 places reserved for the career stage early. It has 2 proposals."),
    ("early", 1, 2, "1 of 2 places reserved for the career stage early. Its cap is 1."),
    ("law", 0, 1, "1 of 1 place reserved for the career stage early. The other limits"),
  )
  election =
    election_of(3, proposals, ["1 C"], caps: [(capped, cap)], reserved: [("early", reserved)])
  expect report_of(election).contains("\nUnfilled: {expected}")
}

test "an empty place is reported" {
  expect report_of(election_of(3, ["A"], ["1 A"])).contains("\nLeft empty: 2 places")
}

test "the report says why a proposal was protected or excluded" {
  proposals = ["A law senior", "B law early", "C art senior", "D art senior"]
  ballots = ["2 A", "1 C", "1 D"]
  report =
    report_of(election_of(2, proposals, ballots, caps: [("law", 1)], reserved: [("early", 1)]))
  expect report.contains(`
    Stage 2. Excluded to make room: A.
      A: nominating it would leave a reserved place unfilled.
    `)
  expect report.contains(`
    Stage 3. D is eliminated.
      B is protected: eliminating it would leave a reserved place unfilled.
      Its tie with C was settled by the order of the list of proposals.
    `)
  expect report.contains("B is nominated, as there's a place for every proposal that's left.")
}

test "the favorite is excluded if nominating it would leave a place empty" {
  proposals = ["A Law senior", "B Law early", "C Art senior", "D Art senior"]
  ballots = ["2 A D", "1 A C", "1 C", "1 D"]
  expect report_of(election_of(2, proposals, ballots, caps: [("Law", 1), ("senior", 1)])) == `
    Nominees: 2 for 2 places
      D    Art  senior
      B    Law  early
    Unranked: B is nominated, though no ballot has a usable preference for it.

    Ballots cast: 5
    Conflicts of interest declared: 0
    Quota to exceed: 1 2/3

    Stage 1. First preferences.
      A  3.000
      B  0.000
      C  1.000
      D  1.000
      Active 5 + retained 0 + exhausted 0 = 5

    Stage 2. Excluded to make room: A.
      A: nominating it would leave a place empty.
      A  0.000  was 3.000  out
      B  0.000
      C  2.000  was 1.000
      D  3.000  was 1.000
      Active 5 + retained 0 + exhausted 0 = 5

    Stage 3. D exceeds the quota and is nominated, passing on 4/9 of its votes.
      B  0.000
      C  2.000
      D  1.667  was 3.000  nominated  exactly 1 2/3
      Active 2 + retained 1 2/3 + exhausted 1 1/3 = 5

    Stage 4. Excluded by a cap: C.
      C: the career stage senior is at its cap.
      B  0.000
      C  0.000  was 2.000  out
      D  1.667             nominated  exactly 1 2/3
      Active 0 + retained 1 2/3 + exhausted 3 1/3 = 5

    Stage 5. B is nominated, as there's a place for every proposal that's left.
      No votes move.
      Active 0 + retained 1 2/3 + exhausted 3 1/3 = 5

    `
}

test "in a tie of three, each rival is given the rule that separated it" {
  expect report_of(election_of(1, ["A", "B", "C", "D", "E"], ["1 A C", "1 B"])).contains(`
    Stage 2. E is eliminated.
      Its tie with C was settled by later preferences.
      Its tie with D was settled by the order of the list of proposals.
    `)
}

test "a tie with a proposal that a reserved place needs is explained too" {
  proposals = ["A law senior", "B law senior", "C art early", "D art senior"]
  election = election_of(2, proposals, ["3 A", "3 B", "2 C", "2 D"], reserved: [("early", 1)])
  expect report_of(election).contains(`
    Stage 2. D is eliminated.
      Its tie with C was settled by the order of the list of proposals.
    `)
}

test "when a proposal is chosen over one that the votes don't put behind it, the report says why" {
  election = full_size_election(each(2400..2700))
  stages = count.run(election).stages
  for at in 1..stages.size {
    (choice, direction) = match stages[at].event {
      :exceeded_quota(winner, _) => (winner, 1)
      :eliminated(loser, _) => (loser, -1)
      else => continue
    }

    held = stages[at - 1].tally.held
    reasons = notes(election, stages[at].event).join(" ").replace(",", "")
    for other, standing in stages[at].standings {
      if standing is :continuing and held[other].compare(held[choice.proposal]) * direction >= 0 {
        expect reasons.words().has(election.proposals[other].id)
      }
    }
  }
}

test "a name or a title can't forge a line" {
  var election = election_of(1, ["A"], ["1 A"])
  election.proposals[0].title = "x\nForged"
  election.departments.push(Group { name: "y\nForged", reserved: 1 })
  expect report_of(election).count("Forged") == 2
  expect not report_of(election).contains("\nForged")
}

test "a surplus that's all exhausted is still shown as a move" {
  expect not report_of(election_of(1, ["A"], ["2 A"])).contains("No votes move")
}

test "no id, title or group's name adds a line anywhere in the report" {
  election = full_size_election(each(2100..2200))
  hostile = with_other_names(with_ids(election, name => "{name}\n"), name => "{name}\n")
  expect report_of(hostile).count("\n") == report_of(election).count("\n")
}

test "the report doesn't depend on who cast which ballot, or on the order of the ballots" {
  seed = each(2200..2400)
  election = full_size_election(seed)
  var renamed = copy election, rng = random.new(seed)
  renamed.reviewers = election.reviewers.map(reviewer => "other {reviewer}")
  for edit ballot in renamed.ballots { ballot.reviewer = "other {ballot.reviewer}" }
  for edit conflict in renamed.conflicts { conflict.reviewer = "other {conflict.reviewer}" }
  rng.shuffle(edit renamed.reviewers)
  rng.shuffle(edit renamed.ballots)
  rng.shuffle(edit renamed.conflicts)
  expect report_of(renamed) == report_of(election)
}

test "the report doesn't show whether a reviewer ranked the proposal that they have a conflict with" {
  ballots = [each("1 A B", "1 B A", "1 B"), "1 B A", "1 A"]
  expect report_of(election_of(1, ["A Law", "B Law"], ballots, conflicts: [("r1", "A")])) == `
    Nominees: 1 for 1 place
      B    Law

    Ballots cast: 3
    Conflicts of interest declared: 1
    Quota to exceed: 1 1/2

    Stage 1. First preferences.
      A  1.000
      B  2.000
      Active 3 + retained 0 + exhausted 0 = 3

    Stage 2. B exceeds the quota and is nominated, passing on 1/4 of its votes.
      A  1.250  was 1.000             exactly 1 1/4
      B  1.500  was 2.000  nominated  exactly 1 1/2
      Active 1 1/4 + retained 1 1/2 + exhausted 1/4 = 3

    `
}

test "a conflict counts once, even if it's declared twice or its reviewer didn't vote" {
  conflicts = [("r1", "A"), ("Di", "A"), ("r1", "A"), ("Di", "B")]
  var election = election_of(1, ["A Law", "B Law"], [each("1 A", "1"), "1 B"], conflicts)
  election.reviewers.push("Di")
  expect report_of(election) == `
    Nominees: 1 for 1 place
      B    Law

    Ballots cast: 2
    Conflicts of interest declared: 3
    Quota to exceed: 1/2

    Stage 1. First preferences.
      A  0.000
      B  1.000
      Active 1 + retained 0 + exhausted 1 = 2

    Stage 2. B exceeds the quota and is nominated, passing on 1/2 of its votes.
      A  0.000
      B  0.500  was 1.000  nominated  exactly 1/2
      Active 0 + retained 1/2 + exhausted 1 1/2 = 2

    `
}

test "the report is the same if conflicted preferences are left out, or put anywhere" {
  seed = each(2700..3000)
  election = each(random_election(seed), full_size_election(seed), short_ballot_election(seed))
  expect report_of(with_conflicts_ranked(election, each(0.0, 0.5, 1.0), seed))
    == report_of(election)
}

test "recounts and alternates are the same too, wherever conflicted preferences are" {
  seed = each(3300..3400)
  election = with_withdrawals(each(random_election(seed), short_ballot_election(seed)), seed)
  changed = with_conflicts_ranked(election, each(0.0, 1.0), seed)
  expect report_of(changed, with_alternates: true) == report_of(election, with_alternates: true)
}

// Strikes out each conflicted preference, and with this chance ranks the proposal at random.
fn with_conflicts_ranked(election: Election, chance: F64, seed: Int) -> Election {
  var changed = copy election, rng = random.new(seed)
  for conflict in election.conflicts {
    edit ballot = changed.ballots.first_where(it => it.reviewer == conflict.reviewer) else continue
    ballot.ranking.retain(name => name != conflict.proposal)
    if rng.chance(chance) {
      ballot.ranking.insert(rng.below(ballot.ranking.size + 1), conflict.proposal)
    }
  }

  changed
}

test "a nominee that nobody ranked is flagged" {
  proposals = ["A Law", "B Law", "C Law", "D Art"]
  election = election_of(2, proposals, ["5 A", "4 B C", "4 C B"], reserved: [("Art", 1)])
  expect report_of(election) == `
    Nominees: 2 for 2 places
      A    Law
      D    Art
    Unranked: D is nominated, though no ballot has a usable preference for it.

    Ballots cast: 13
    Conflicts of interest declared: 0
    Quota to exceed: 4 1/3

    Stage 1. First preferences.
      A  5.000
      B  4.000
      C  4.000
      D  0.000
      Active 13 + retained 0 + exhausted 0 = 13

    Stage 2. A exceeds the quota and is nominated, passing on 2/15 of its votes.
      A  4.333  was 5.000  nominated  exactly 4 1/3
      B  4.000
      C  4.000
      D  0.000
      Active 8 + retained 4 1/3 + exhausted 2/3 = 13

    Stage 3. Excluded to make room: B, C.
      B: nominating it would leave a reserved place unfilled.
      C: nominating it would leave a reserved place unfilled.
      A  4.333             nominated  exactly 4 1/3
      B  0.000  was 4.000  out
      C  0.000  was 4.000  out
      D  0.000
      Active 0 + retained 4 1/3 + exhausted 8 2/3 = 13

    Stage 4. D is nominated, as there's a place for every proposal that's left.
      No votes move.
      Active 0 + retained 4 1/3 + exhausted 8 2/3 = 13

    `
}

test "a nominee is flagged whether or not a reviewer with a conflict ranked it" {
  ballots = [each("1 D A", "1 A D", "1 A"), "2 A"]
  election =
    election_of(2, ["A Law", "D Art"], ballots, conflicts: [("r1", "D")], reserved: [("Art", 1)])
  expect report_of(election) == `
    Nominees: 2 for 2 places
      A    Law
      D    Art
    Unranked: D is nominated, though no ballot has a usable preference for it.

    Ballots cast: 3
    Conflicts of interest declared: 1
    Quota to exceed: 1

    Stage 1. First preferences.
      A  3.000
      D  0.000
      Active 3 + retained 0 + exhausted 0 = 3

    Stage 2. A exceeds the quota and is nominated, passing on 2/3 of its votes.
      A  1.000  was 3.000  nominated
      D  0.000
      Active 0 + retained 1 + exhausted 2 = 3

    Stage 3. D is nominated, as there's a place for every proposal that's left.
      No votes move.
      Active 0 + retained 1 + exhausted 2 = 3

    `
}

test "unranked nominees are flagged in order, after the empty and unfilled places" {
  election = election_of(4, ["Z Art", "A Law", "B Law"], ["1 A"], reserved: [("Art", 2)])
  expect report_of(election) == `
    Nominees: 3 for 4 places
      A    Law
      Z    Art
      B    Law
    Left empty: 1 place, for want of proposals within the caps.
    Unfilled: 1 of 2 places reserved for the department Art. It has 1 proposal.
    Unranked: Z is nominated, though no ballot has a usable preference for it.
    Unranked: B is nominated, though no ballot has a usable preference for it.

    Ballots cast: 1
    Conflicts of interest declared: 0
    Quota to exceed: 1/4

    Stage 1. First preferences.
      Z  0.000
      A  1.000
      B  0.000
      Active 1 + retained 0 + exhausted 0 = 1

    Stage 2. A exceeds the quota and is nominated, passing on 3/4 of its votes.
      Z  0.000
      A  0.250  was 1.000  nominated  exactly 1/4
      B  0.000
      Active 0 + retained 1/4 + exhausted 3/4 = 1

    Stage 3. Z is nominated, as there's a place for every proposal that's left.
      No votes move.
      Active 0 + retained 1/4 + exhausted 3/4 = 1

    Stage 4. B is nominated, as there's a place for every proposal that's left.
      No votes move.
      Active 0 + retained 1/4 + exhausted 3/4 = 1

    `
}

test "a nominee with a usable preference isn't flagged, even if no vote reached it" {
  election = election_of(2, ["A Law", "C Art", "D Law"], ["1 A D", "2 C"], caps: [("Art", 0)])
  expect report_of(election) == `
    Nominees: 2 for 2 places
      A    Law
      D    Law

    Ballots cast: 3
    Conflicts of interest declared: 0
    Quota to exceed: 1

    Stage 1. First preferences.
      A  1.000
      C  2.000
      D  0.000
      Active 3 + retained 0 + exhausted 0 = 3

    Stage 2. Excluded by a cap: C.
      C: the department Art is at its cap.
      A  1.000
      C  0.000  was 2.000  out
      D  0.000
      Active 1 + retained 0 + exhausted 2 = 3

    Stage 3. A is nominated, as there's a place for every proposal that's left.
      No votes move.
      Active 0 + retained 1 + exhausted 2 = 3

    Stage 4. D is nominated, as there's a place for every proposal that's left.
      No votes move.
      Active 0 + retained 1 + exhausted 2 = 3

    `
}

test "an unranked nominee's id can't forge a line" {
  var election = election_of(2, ["A", "B"], ["1 A"])
  election.proposals[1].id = "B\nForged"
  expect report_of(election).contains("\nUnranked: B")
  expect not report_of(election).contains("\nForged")
}

test "no id can put a control character in the lines about withdrawals" {
  var election = election_of(2, ["A\u{1b}", "B\u{1b}", "C\u{1b}", "D\u{1b}"], ["1 A\u{1b} B\u{1b}"])
  election.withdrawn_after_count = ["A\u{1b}"]
  printed = report_of(election, with_alternates: true)
  expect printed.contains("\nRecount after A") and printed.contains("\nIf B")
  expect not printed.contains("\u{1b}")
}

test "an id with a comma is quoted in sentences, and a direction mark is left out" {
  ballots = ["2 Wu Both", "1 Both", "1 Lee", "1 Ng Wu"]
  plain = election_of(1, ["Lee Law", "Wu Law", "Both Law", "Ng Law"], ballots)
  election = with_ids(plain, name => match name {
    "Both" => "Lee, Wu"
    "Ng" => "Ng\u{200e}"
    else => name
  })

  expect report_of(election, with_alternates: true) == `
    Nominees: 1 for 1 place
      Wu    Law
    If Wu withdraws: replaced by "Lee, Wu".

    Ballots cast: 5
    Conflicts of interest declared: 0
    Quota to exceed: 2 1/2

    Stage 1. First preferences.
      Lee      1.000
      Wu       2.000
      Lee, Wu  1.000
      Ng       1.000
      Active 5 + retained 0 + exhausted 0 = 5

    Stage 2. Ng is eliminated.
      Its tie with "Lee, Wu" was settled by later preferences.
      Its tie with Lee was settled by the order of the list of proposals.
      Lee      1.000
      Wu       3.000  was 2.000
      Lee, Wu  1.000
      Ng       0.000  was 1.000  out
      Active 5 + retained 0 + exhausted 0 = 5

    Stage 3. Wu exceeds the quota and is nominated, passing on 1/6 of its votes.
      Lee      1.000
      Wu       2.500  was 3.000  nominated  exactly 2 1/2
      Lee, Wu  1.333  was 1.000             exactly 1 1/3
      Active 2 1/3 + retained 2 1/2 + exhausted 1/6 = 5

    `
}

test "a double quote in an id isn't escaped, and a department's name is never quoted" {
  plain = election_of(1, ["A Law", "B Tax"], ["2 A", "1 B"])
  var election = with_ids(plain, name => if name == "A" { `The "Big" Dig` } else { `Lee, "Wu"` })
  election.departments[1] = Group { name: "Law, Tax", cap: 0, reserved: 1 }
  election.proposals[1].department = "Law, Tax"
  expect report_of(election, with_alternates: true) == `
    Nominees: 1 for 1 place
      The "Big" Dig    Law
    Unfilled: 1 of 1 place reserved for the department Law, Tax. Its cap is 0.
    If The "Big" Dig withdraws: not replaced.

    Ballots cast: 3
    Conflicts of interest declared: 0
    Quota to exceed: 1 1/2

    Stage 1. First preferences.
      The "Big" Dig  2.000
      Lee, "Wu"      1.000
      Active 3 + retained 0 + exhausted 0 = 3

    Stage 2. Excluded by a cap: "Lee, "Wu"".
      "Lee, "Wu"": the department Law, Tax is at its cap.
      The "Big" Dig  2.000
      Lee, "Wu"      0.000  was 1.000  out
      Active 2 + retained 0 + exhausted 1 = 3

    Stage 3. The "Big" Dig exceeds the quota and is nominated, passing on 1/4 of its votes.
      The "Big" Dig  1.500  was 2.000  nominated  exactly 1 1/2
      Active 0 + retained 1 1/2 + exhausted 1 1/2 = 3

    `
}

test "every sentence quotes each id that has a comma, and nothing else is ever quoted" {
  seed = each(25_000..25_500)
  election = chaired_election(seed)

  // About half of the ids are put in brackets, so that they can be found in the report.
  renamed = with_ids(election, name => if Int(name.bytes[name.size - 1]) % 2 == seed % 2 {
    "<{name};x>"
  } else {
    name
  })

  with_semicolons = with_other_names(renamed, name => "{name}; y")
  expected = report_of(with_semicolons, with_alternates: true).lines().map(printed => {
    is_table_row = printed.trim().contains("  ")
    quoted: Text = if is_table_row {
      printed
    } else {
      printed.replace("<", "\"<").replace(">", ">\"")
    }

    quoted.replace(";", ",")
  })

  with_commas =
    with_other_names(with_ids(renamed, name => name.replace(";", ",")), name => "{name}, y")
  expect report_of(with_commas, with_alternates: true) == expected.join("\n") + "\n"
}

test "a direction mark in any name or title leaves the whole report as it was" {
  election = with_other_names(chaired_election(each(25_500..25_700)), name => name)
  mark = each("\u{200e}", "\u{200f}", "\u{61c}")
  marked = with_other_names(
    with_ids(election, name => with_marks(name, mark)),
    name => with_marks(name, mark),
  )
  expect report_of(marked, with_alternates: true) == report_of(election, with_alternates: true)
}

fn with_marks(name: Str, mark: Str) -> Text { "{mark}{name[..1]}{mark}{name[1..]}{mark}" }

test "the other characters that change the direction of text are still shown as U+FFFD" {
  election = with_ids(election_of(1, ["A"], ["1 A"]), name => "{name}\u{202e}\u{2066}")
  expect report_of(election).contains("\nStage 2. A\u{fffd}\u{fffd} exceeds")
}

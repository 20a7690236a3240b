// Compares every line of the printed report with what the model says it should be. Each figure is
// the model's, and each reason is found by trying every list. Only the spacing is left out.
import ./election { Conflict, Election }
import ./ledger { Standing }
import ./model {
  Model, Step, group_sizes, is_allowed, model_count, reserved_filled, usable_rankings,
}
import ./random_elections {
  chaired_election, crossed_election, full_size_election, random_election, seeds,
  short_ballot_election, with_withdrawals,
}
import ./ratio { Ratio, ratio }
import ./samples { report_of }

// Each of these is used twice: to compare reports with the model's, and to show that those same
// reports have every kind of line.
const full_size_seeds = seeds(1800, 2100)
const short_ballot_seeds = seeds(3000, 3200)
const withdrawal_seeds = seeds(15_000, 16_000)
const chaired_seeds = seeds(20_000, 21_000)

test "every figure and reason in the report is the model's" {
  expect_transcript(random_election(each(10_000..13_000)))
}

test "every figure and reason in a report on nineteen proposals is the model's" {
  expect_transcript(full_size_election(each(full_size_seeds)))
}

test "every figure and reason is the model's when the ballots are short" {
  expect_transcript(short_ballot_election(each(short_ballot_seeds)))
}

test "those reports give every kind of reason" {
  elections = full_size_seeds.map(seed => full_size_election(seed))
    + short_ballot_seeds.map(seed => short_ballot_election(seed))
  reports = elections.map(election => report_of(election)).join("")
  for words in [
    "Left empty",
    "Its cap is",
    "It has",
    "leave no room for more",
    "Unranked",
    ": the department",
    ": the career stage",
    "nominating it would leave a reserved place unfilled",
    "nominating it would leave a place empty",
    "eliminating it would leave a reserved place unfilled",
    "eliminating it would leave a place empty",
    "of its votes.\n  Its tie",
    "settled by the votes at stage",
    "settled by later preferences",
    "settled by the order",
    "later preferences.\n  Its tie",
    "there's a place for every proposal",
    "No votes move",
  ] {
    expect reports.contains(words)
  }
}

test "every figure and reason is the model's when proposals withdraw" {
  seed = each(withdrawal_seeds)
  expect_transcript(with_withdrawals(each(random_election(seed), crossed_election(seed)), seed))
}

test "every figure and reason is the model's when some of nineteen proposals withdraw" {
  seed = each(3200..3250)
  expect_transcript(
    with_withdrawals(each(full_size_election(seed), short_ballot_election(seed)), seed)
  )
}

test "those withdrawals have every kind of effect, and their recounts give every kind of reason" {
  elections = withdrawal_seeds.flat_map(seed => {
    [random_election(seed), crossed_election(seed)].map(it => with_withdrawals(it, seed))
  })

  reports = elections.map(election => report_of(election))
  lines = reports.flat_map(printed => printed.lines().map(line => "{line}"))
  for ending in [
    "before the count.", "not a nominee.", "not replaced.", "places: none", "exceed: 0",
  ] {
    expect lines.any(line => line.ends_with(ending))
  }

  expect lines.any(line => line.contains("replaced by") and line.count(",") > 1)
  recounts = reports.filter_map(printed => printed.cut_text("Recount after").1).join("")
  for action in ["nominating", "eliminating"] {
    for harm in ["unseat a nominee", "leave a reserved place unfilled", "leave a place empty"] {
      expect recounts.contains("{action} it would {harm}")
    }
  }

  expect recounts.contains("is at its cap")
}

test "every figure and reason is the model's when the chair has a casting vote" {
  expect_transcript(chaired_election(each(chaired_seeds)))
}

test "those casting votes settle every kind of tie, in first counts and in recounts" {
  reports = chaired_seeds.map(seed => report_of(chaired_election(seed)))
  first_counts = reports.map(printed => printed.cut_text("Recount after").0).join("")
  recounts = reports.filter_map(printed => printed.cut_text("Recount after").1).join("")
  for counts in [first_counts, recounts] {
    lines = counts.lines()
    var above = List<Text>()
    for at, line in lines {
      if line.ends_with("casting vote.") { above.push(lines[at - 1]) }
    }

    for words in ["exceeds the quota", "is eliminated", "is protected", "later preferences"] {
      expect above.any(line => line.contains(words))
    }

    expect counts.contains("casting vote.\n  Its tie")
  }
}

fn expect_transcript(election: Election) {
  printed = report_of(election).lines().map(line => squeezed(line))
  expected = transcript(election).map(line => squeezed(line))
  for at, line in expected { expect printed.get(at) == line }
  expect printed.size == expected.size
}

fn squeezed(line: Str) -> Text { line.words().list().join(" ") }

fn transcript(election: Election) -> List<Text> {
  var withdrawn = election.withdrawn_before_count.map(id => position(id))
  first = model_count(election, withdrawn)
  var nominees = first.nominees()
  var notices = withdrawn.map(it => "Withdrawn: P{it}, before the count.")
  var counts = [""] + basis_lines(election, first) + stage_lines(election, first)
  var has_nominee_left = false
  for id in election.withdrawn_after_count {
    withdrawn.push(position(id))
    if not nominees.has(position(id)) {
      notices.push("Withdrawn: {id}, not a nominee.")
      continue
    }

    has_nominee_left = true
    nominees.retain(it => it != position(id))
    if not remaining(election, withdrawn)
        .any(it => not nominees.has(it) and is_allowed(election, nominees + [it])) {
      notices.push("Withdrawn: {id}, not replaced.")
      continue
    }

    recount = model_count(election, withdrawn, nominees)
    counts += ["", "Recount after {id} withdrew"]
    counts.push(
      "Keeping their places: {if nominees.is_empty() { "none" } else { names(nominees) }}"
    )
    counts.push("Quota to exceed: {mixed(recount.quota)}")
    counts += stage_lines(election, recount)

    replacements = recount.nominees().filter(it => not nominees.has(it))
    notices.push("Withdrawn: {id}, replaced by {names(replacements)}.")
    nominees += replacements
  }

  if election.withdrawn_after_count.size >= 2 and has_nominee_left {
    notices.push(
      "Withdrawals after the count took effect in the order shown. "
        + "Another order may give other nominees."
    )
  }

  result_lines(election, nominees, withdrawn) + notices + counts
}

fn remaining(election: Election, withdrawn: [Int]) -> List<Int> {
  List<Int>.filled_by(election.proposals.size, at => at).filter(it => not withdrawn.has(it))
}

fn stage_lines(election: Election, model: Model) -> List<Text> {
  var lines = List<Text>()
  for at in 0..model.sheet.size {
    story: List<Text> = if at == 0 {
      ["First preferences."]
    } else {
      story_of(election, model, at - 1)
    }

    lines += ["", "Stage {at + 1}. {story[0]}"]
    lines.extend(story[1..])
    lines += figure_lines(election, model, at)
  }

  lines
}

fn result_lines(election: Election, nominees: [Int], withdrawn: [Int]) -> List<Text> {
  var lines: List<Text> = ["Nominees: {nominees.size} for {counted(election.places, "place")}"]
  for nominee in nominees {
    it = election.proposals[nominee]
    lines.push("{it.id} {it.title} {it.department} {it.career_stage else ""}")
  }

  if nominees.size < election.places {
    empty = counted(election.places - nominees.size, "place")
    lines.push("Left empty: {empty}, for want of proposals within the caps.")
  }

  applicants = group_sizes(election, remaining(election, withdrawn))
  for at, (group, won) in group_sizes(election, nominees) {
    if won >= group.reserved { continue }
    reason: Text = if group.cap == won {
      "Its cap is {won}."
    } else if applicants[at].1 == won {
      "It has {counted(won, "proposal")}."
    } else {
      "The other limits and the number of places leave no room for more."
    }

    lines.push(
      "Unfilled: {group.reserved - won} of {counted(group.reserved, "place")} reserved for the "
        + "{kind_of_group(election, at)} {group.name}. {reason}"
    )
  }

  for nominee in nominees {
    if not usable_rankings(election).any(ranking => ranking.has(nominee)) {
      lines.push(
        "Unranked: P{nominee} is nominated, though no ballot has a usable preference for it."
      )
    }
  }

  lines
}

fn basis_lines(election: Election, model: Model) -> List<Text> {
  pairs = election.reviewers.sum(
    reviewer => election.proposals.count(it => election.conflicts.has(Conflict {
      reviewer,
      proposal: it.id,
    }))
  )

  [
    "Ballots cast: {election.ballots.size}",
    "Conflicts of interest declared: {pairs}",
    "Quota to exceed: {mixed(model.quota)}",
  ]
}

// What happened after the stage at this position, and then the reasons for it.
fn story_of(election: Election, model: Model, at: Int) -> List<Text> {
  step = model.steps[at]
  possible = model.allowed.filter(list => fits(list, step.before))
  match step.action {
    :capped(proposals) => ["Excluded by a cap: {names(proposals)}."]
      + proposals.map(it => "P{it}: the {full_group(election, step, it)} is at its cap.")
    :hopeless(proposals) => ["Excluded to make room: {names(proposals)}."] + proposals.map(it => {
      harm = harm_of(election, possible, possible.filter(list => list.has(it)))
      "P{it}: nominating it would {harm}."
    })
    :won(winner) => {
      votes = model.sheet[at][winner]
      share = votes.minus(model.quota).over(votes).written()
      ["P{winner} exceeds the quota and is nominated, passing on {share} of its votes."]
        + tie_lines(model, at, winner, step.continuing)
    }
    :lost(loser) => {
      place = step.continuing.find(loser) else panic("it was continuing")
      protected = step.continuing[place + 1..].reversed().map(it => {
        harm = harm_of(election, possible, possible.filter(list => not list.has(it)))
        "P{it} is protected: eliminating it would {harm}."
      })

      ["P{loser} is eliminated."]
        + protected
        + tie_lines(model, at, loser, step.continuing[..place])
    }
    :unopposed(it) => ["P{it} is nominated, as there's a place for every proposal that's left."]
  }
}

// The list has every nominee, and no proposal that's out.
fn fits(list: [Int], standings: [Standing]) -> Bool {
  list.all(proposal => standings[proposal] is not :out)
    and list.count(proposal => standings[proposal] is :nominated)
      == standings.count(standing => standing is :nominated)
}

// What's lost if only some of the possible lists are left. Those are the ones that unseat nobody.
fn harm_of(election: Election, possible: [List<Int>], left: [List<Int>]) -> Str {
  if left.is_empty() { return "unseat a nominee" }
  if most_reserved(election, left) < most_reserved(election, possible) {
    return "leave a reserved place unfilled"
  }

  expect left.map(list => list.size).max() != possible.map(list => list.size).max()
  "leave a place empty"
}

fn most_reserved(election: Election, lists: [List<Int>]) -> Int {
  lists.map(list => reserved_filled(election, list)).max() else panic("some list is possible")
}

// The first group whose cap the proposal would break.
fn full_group(election: Election, step: Step, proposal: Int) -> Text {
  var list: List<Int> = [proposal]
  for other, standing in step.before {
    if standing is :nominated { list.push(other) }
  }

  for at, (group, size) in group_sizes(election, list) {
    if size > (group.cap else size) { return "{kind_of_group(election, at)} {group.name}" }
  }

  panic("a capped proposal would break a cap")
}

// Applies each rule for ties in turn, and names the rivals that it separates from the chosen one.
fn tie_lines(model: Model, at: Int, chosen: Int, candidates: [Int]) -> List<Text> {
  var level =
    candidates.filter(it => it != chosen and model.sheet[at][it] == model.sheet[at][chosen])
  var lines = List<Text>()
  for stage in reverse 0..at {
    votes = model.sheet[stage]
    lines += settle(edit level, "the votes at stage {stage + 1}", it => votes[it] != votes[chosen])
  }

  ranks = ranks_given(model, chosen)
  lines += settle(edit level, "later preferences", it => ranks_given(model, it) != ranks)

  // The whole tie has any protected proposals too, though they aren't candidates.
  tie = model.steps[at].continuing.filter(
    it => model.sheet[..=at].all(votes => votes[it] == votes[chosen])
      and ranks_given(model, it) == ranks
  )
  if not tie.any(it => model.chairs_conflicts.has(it)) {
    named = model.chairs_choices
    lines += settle(
      edit level,
      "the chair's casting vote",
      it => named.has(it) or named.has(chosen),
    )
  }

  lines + settle(edit level, "the order of the list of proposals", _ => true)
}

// Removes the rivals that this rule separates, and returns a line about them if there are any.
fn settle(edit level: List<Int>, rule: Str, separates: fn(Int) -> Bool) -> List<Text> {
  separated = level.filter(it => separates(it))
  level.retain(it => not separated.has(it))
  if separated.is_empty() { return [] }
  ["Its tie with {names(separated.sorted())} was settled by {rule}."]
}

fn ranks_given(model: Model, proposal: Int) -> List<Int> {
  model.rankings.filter_map(ranking => ranking.find(proposal)).map(rank => Int(rank)).sorted()
}

fn figure_lines(election: Election, model: Model, at: Int) -> List<Text> {
  standings = model.steps.get(at)?.before else model.standings
  now = model.sheet[at]
  was = model.sheet[max(at - 1, 0)]
  var rows = List<Text>(), active = ratio(0), retained = ratio(0)
  for proposal, votes in now {
    standing = standings[proposal]
    if standing is :continuing { active = active.plus(votes) }
    if standing is :nominated { retained = retained.plus(votes) }

    var row = "P{proposal} {rounded(votes)}"
    if was[proposal] != votes { row += " was {rounded(was[proposal])}" }
    if standing is :nominated { row += " nominated" }
    if standing is :out { row += " out" }
    if votes.bottom.to_int() != 1 { row += " exactly {mixed(votes)}" }
    if standing is not :out or was[proposal] != votes { rows.push(row) }
  }

  if at > 0 and was == now { rows = ["No votes move."] }
  cast = election.ballots.size
  exhausted = ratio(cast).minus(active).minus(retained)
  rows.push(
    "Active {mixed(active)} + retained {mixed(retained)} + exhausted {mixed(exhausted)} = {cast}"
  )

  rows
}

fn mixed(votes: Ratio) -> Text {
  var whole = 0, rest = copy votes
  while rest.minus(ratio(1)).top.sign() >= 0 {
    whole += 1
    rest = rest.minus(ratio(1))
  }

  if whole == 0 or rest == ratio(0) { votes.written() } else { "{whole} {rest.written()}" }
}

fn rounded(votes: Ratio) -> Text {
  thousandths = votes.top.mul_int(1000).div_rounded(votes.bottom, :half_even)?.to_int()
    else panic("there are few votes")
  "{thousandths / 1000}.{(thousandths % 1000).zero_pad(3)}"
}

// The random elections call each proposal P and its position.
fn names(proposals: [Int]) -> Text { proposals.map(proposal => "P{proposal}").join(", ") }

fn position(id: Str) -> Int { id[1..].to_int() else panic("it's P and a number") }

fn counted(number: Int, noun: Str) -> Text { "{number} {noun}{if number == 1 { "" } else { "s" }}" }

// `group_sizes` lists the departments first.
fn kind_of_group(election: Election, at: Int) -> Str {
  if at < election.departments.size { "department" } else { "career stage" }
}

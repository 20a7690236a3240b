// Publishes the nominees and the full count as text. It shows totals only, and names no reviewer.
import printf
import unicode
import ./count { Event, Outcome, Stage }
import ./election { Election, Position }
import ./fraction { Fraction }
import ./ledger { Tally }
import ./limits { Shortfall }
import ./lookahead { Harm }
import ./order { Choice, Tiebreak }
import ./withdrawal { Effect, Recount, Withdrawal }

// The outcome has to come from this election.
pub fn text(election: Election, outcome: Outcome) -> Text {
  var sections: List<Text> = [nominees(election, outcome), basis(election, outcome)]
  add_stages(edit sections, election, outcome.stages)
  for each in outcome.withdrawals {
    if each.effect is :replaced(recount) {
      sections.push(recount_heading(election, each.proposal, recount))
      add_stages(edit sections, election, recount.stages)
    }
  }

  sections.join("\n")
}

fn nominees(election: Election, outcome: Outcome) -> Text {
  rows = outcome.nominees.map(nominee => {
    proposal = election.proposals[nominee]
    row([proposal.id, proposal.title, proposal.department, proposal.career_stage else ""])
  })

  var section = line("Nominees: {outcome.nominees.size} for {places(election.places)}")
  section.add(unicode.format_table(rows, []))
  empty = election.places - outcome.nominees.size
  if empty > 0 {
    section.add(line("Left empty: {places(empty)}, for want of proposals within the caps."))
  }

  for shortfall in outcome.shortfalls { section.add(line(describe_shortfall(shortfall))) }
  for nominee in outcome.unranked { section.add(line(describe_unranked(id(election, nominee)))) }
  for each in outcome.withdrawals {
    section.add(
      line("Withdrawn: {id(election, each.proposal)}, {describe_effect(election, each.effect)}.")
    )
  }

  if order_may_matter(outcome.withdrawals) { section.add(line(order_notice)) }
  for each in outcome.alternates {
    section.add(
      line("If {id(election, each.nominee)} withdraws: {replaced_by(election, each.replacements)}.")
    )
  }

  section
}

const order_notice = "Withdrawals after the count took effect in the order shown. Another order may give other nominees."

// Even the turn of one that isn't a nominee can matter, since it may be in another's recount.
fn order_may_matter(withdrawals: [Withdrawal]) -> Bool {
  withdrawals.count(each => each.effect is not :before_count) >= 2
    and withdrawals.any(each => each.effect is :not_replaced | :replaced(_))
}

fn describe_effect(election: Election, effect: Effect) -> Text {
  match effect {
    :before_count => "before the count"
    :not_a_nominee => "not a nominee"
    :not_replaced => replaced_by(election, [])
    :replaced(recount) => replaced_by(election, recount.replacements)
  }
}

fn replaced_by(election: Election, replacements: [Position]) -> Text {
  if replacements.is_empty() { "not replaced" } else { "replaced by {ids(election, replacements)}" }
}

fn describe_shortfall(shortfall: Shortfall) -> Text {
  group = shortfall.group
  reason = if group.cap == shortfall.nominees {
    "Its cap is {shortfall.nominees}."
  } else if shortfall.proposals == shortfall.nominees {
    "It has {shortfall.proposals.with_noun("proposal", "proposals")}."
  } else {
    "The other limits and the number of places leave no room for more."
  }

  "Unfilled: {group.reserved - shortfall.nominees} of {places(group.reserved)} reserved for the "
    + "{shortfall.grouping.noun} {group.name}. {reason}"
}

fn describe_unranked(nominee: Str) -> Text {
  "Unranked: {nominee} is nominated, though no ballot has a usable preference for it."
}

// The number of preferences removed is left out, since it could give a conflicted reviewer away.
fn basis(election: Election, outcome: Outcome) -> Text {
  line("Ballots cast: {election.ballots.size}")
    + line("Conflicts of interest declared: {Set.of(election.conflicts).size}")
    + quota_line(outcome.quota)
}

fn recount_heading(election: Election, withdrawn: Position, recount: Recount) -> Text {
  keeping: Text = if recount.keeping.is_empty() { "none" } else { ids(election, recount.keeping) }
  line("Recount after {id(election, withdrawn)} withdrew")
    + line("Keeping their places: {keeping}")
    + quota_line(recount.quota)
}

fn quota_line(quota: Fraction) -> Text { line("Quota to exceed: {quota.mixed()}") }

fn add_stages(edit sections: List<Text>, election: Election, stages: [Stage]) {
  for at in 0..stages.size { sections.push(stage_section(election, stages, at)) }
}

fn stage_section(election: Election, stages: [Stage], at: Size) -> Text {
  stage = stages[at]
  var section = line("Stage {at + 1}. {describe_event(election, stage.event)}")
  for note in notes(election, stage.event) { section.add(line("  {note}")) }

  previous = stages.get(at - 1)
  if previous is some(before) and has_same_votes(before.tally, stage.tally) {
    section.add(line("  No votes move."))
  } else {
    section.add(votes_table(election, stage, previous?.tally))
  }

  tally = stage.tally
  section + line(
    "  Active {tally.in_votes(tally.active).mixed()}"
      + " + retained {tally.in_votes(tally.retained).mixed()}"
      + " + exhausted {tally.in_votes(tally.exhausted).mixed()} = {election.ballots.size}"
  )
}

fn has_same_votes(a: Tally, b: Tally) -> Bool { a.per_vote == b.per_vote and a.held == b.held }

// Returns one sentence that says what happened.
fn describe_event(election: Election, event: Event) -> Text {
  match event {
    :first_preferences => "First preferences."
    :exceeded_quota(choice, share) => "{id(election, choice.proposal)} exceeds the quota and is nominated, passing on {share} of its votes."
    :unopposed(proposal) =>
      "{id(election, proposal)} is nominated, as there's a place for every proposal that's left."
    :capped(capped) => "Excluded by a cap: {ids(election, capped.map(each => each.proposal))}."
    :blocked(blocked) =>
      "Excluded to make room: {ids(election, blocked.map(each => each.proposal))}."
    :eliminated(choice, _) => "{id(election, choice.proposal)} is eliminated."
  }
}

// Returns the reasons behind an event, a sentence for each.
fn notes(election: Election, event: Event) -> List<Text> {
  match event {
    :first_preferences | :unopposed(_) => []
    :exceeded_quota(choice, _) => tie_notes(election, choice)
    :capped(capped) => capped.map(
      each => "{id(election, each.proposal)}: the {each.by.grouping.noun} {each.by.group.name} is at its cap."
    )
    :blocked(blocked) => blocked.map(
      each => "{id(election, each.proposal)}: nominating it would {consequence(each.harm)}."
    )
    :eliminated(choice, protected) => protected.map(
      each => "{id(election, each.proposal)} is protected: eliminating it would {consequence(each.harm)}."
    ) + tie_notes(election, choice)
  }
}

table consequence(harm: Harm) -> Str {
  :costs_reserved_place => "leave a reserved place unfilled"
  :leaves_place_empty   => "leave a place empty"
  :unseats_nominee      => "unseat a nominee"
}

fn tie_notes(election: Election, choice: Choice) -> List<Text> {
  choice.ties.map(
    tie => "Its tie with {ids(election, tie.rivals)} was settled by {rule(tie.settled_by)}."
  )
}

fn rule(tiebreak: Tiebreak) -> Text {
  match tiebreak {
    :earlier_stage(number) => "the votes at stage {number}"
    :later_preferences => "later preferences"
    :casting_vote => "the chair's casting vote"
    :list_order => "the order of the list of proposals"
  }
}

// A proposal that's out has a row only at the stage when its votes leave.
fn votes_table(election: Election, stage: Stage, before: read Tally?) -> Text {
  var rows = List<List<Text>>()
  for proposal, standing in stage.standings {
    votes = stage.tally.votes(proposal)
    was = (before else stage.tally).votes(proposal)
    if standing is :out and was == votes { continue }
    change: Text = if was == votes { "" } else { "was {was.to_three_places()}" }
    status = if standing is :continuing { "" } else { standing.name }
    exact: Text = if votes.is_whole() { "" } else { "exactly {votes.mixed()}" }
    rows.push(row([
      election.proposals[proposal].id,
      votes.to_three_places(),
      change,
      status,
      exact,
    ]))
  }

  unicode.format_table(rows, [:left, :left, :right])
}

// An empty first cell indents the row.
fn row(cells: [Str]) -> List<Text> { [""] + cells.map(cell => "{cell}") }

// A name can't add a line to the report, or send commands to a terminal. The three direction marks
// are left out, as `unicode.format_table` leaves them out of the tables.
fn line(words: Str) -> Text {
  unmarked = words.replace("\u{200e}", "").replace("\u{200f}", "").replace("\u{61c}", "")
  printf.replace_control_chars(unmarked) + "\n"
}

// Names a proposal in a sentence, where an id with a comma would read as two unless it's quoted.
fn id(election: Election, proposal: Position) -> Text {
  name = election.proposals[proposal].id
  if name.contains(",") { "\"{name}\"" } else { name }
}

fn ids(election: Election, proposals: [Position]) -> Text {
  proposals.map(proposal => id(election, proposal)).join(", ")
}

fn places(number: Int) -> Text { number.with_noun("place", "places") }

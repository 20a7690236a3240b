// Fills a funder's few nomination places from a committee's ranked ballots, by single transferable
// vote, with caps, reserved places and conflicts of interest. This is all that other programs see.
pub module

import ./src/count
import ./src/election as input
import ./src/fraction
import ./src/ledger
import ./src/limits
import ./src/lookahead
import ./src/order
import ./src/report
import ./src/withdrawal

// Returns the nominees, those of them that are unranked, the unfilled reserved places, every stage
// of the count and what came of each withdrawal. With `with_alternates`, it also says who would
// replace each nominee. `count.run` has the claims that are proved of it.
pub fn run(election: Election, with_alternates: Bool = false) -> Outcome fails Refusal {
  count.run(election, with_alternates)
}

// Writes the nominees and the full count. The outcome has to come from this election.
pub fn report_text(election: Election, outcome: Outcome) -> Text { report.text(election, outcome) }

// What the grants office supplies.
pub type Election = input.Election
pub type Group = input.Group
pub type Proposal = input.Proposal
pub type Conflict = input.Conflict
pub type Ballot = input.Ballot
pub type Name = input.Name
pub type Places = input.Places
pub type Limit = input.Limit

// Why it can't be counted.
pub type Refusal = input.Refusal
pub type Subject = input.Subject

// The result.
pub type Outcome = count.Outcome
pub type Position = input.Position
pub type Shortfall = limits.Shortfall
pub type Grouping = input.Grouping

// What came of each withdrawal, and what would come of the next.
pub type Withdrawal = withdrawal.Withdrawal
pub type Effect = withdrawal.Effect
pub type Recount = withdrawal.Recount
pub type Alternate = withdrawal.Alternate

// The votes at each stage.
pub type Stage = count.Stage
pub type Standing = ledger.Standing
pub type Tally = ledger.Tally
pub type Parcel = ledger.Parcel
pub type Fraction = fraction.Fraction

// What happened at each stage, and why.
pub type Event = count.Event
pub type Choice = order.Choice
pub type Tie = order.Tie
pub type Tiebreak = order.Tiebreak
pub type Capped = count.Capped
pub type FullGroup = limits.FullGroup
pub type Harmful = count.Harmful
pub type Harm = lookahead.Harm

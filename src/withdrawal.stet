// What happens when a proposal pulls out. A nominee is replaced by a recount, in which the other
// nominees keep their places.
import ./ballots { Ranking }
import ./count { Stage, count_votes }
import ./election { Election, Position }
import ./fraction { Fraction }
import ./limits

pub data Withdrawal { proposal: Position, effect: Effect }

pub type Effect =
  | before_count  // It was struck from every ballot.
  | not_a_nominee
  | not_replaced  // No remaining proposal fits beside the other nominees.
  | replaced(Recount)

pub data Recount {
  keeping: List<Position>,       // the other nominees, in their order
  replacements: List<Position>,  // in the order that they were nominated
  quota: Fraction,
  stages: List<Stage>,
}

// Who would come in if this nominee withdrew next. The list is empty if nobody would.
pub data Alternate { nominee: Position, replacements: List<Position> }

// The proposals that this withdrawal brings in, if any.
pub fn Withdrawal.replacements(self) -> List<Position> {
  if @effect is :replaced(recount) { recount.replacements } else { [] }
}

// Works out what happens if the proposal withdraws after the count, and after the `earlier` ones.
pub fn withdraw(
  election: Election,
  rankings: [Ranking],
  earlier: [Position],
  nominees: [Position],
  proposal: Position,
) -> Withdrawal {
  if not nominees.has(proposal) { return Withdrawal { proposal, effect: :not_a_nominee } }

  withdrawn = earlier + [proposal]
  keeping = nominees.filter(nominee => nominee != proposal)
  if not can_replace(election, withdrawn, keeping) {
    return Withdrawal { proposal, effect: :not_replaced }
  }

  recount = count_votes(election, rankings, withdrawn, keeping)
  replacements = recount.nominees.filter(nominee => not keeping.has(nominee))
  Withdrawal {
    proposal,
    effect: :replaced(Recount {
      keeping,
      replacements,
      quota: recount.quota,
      stages: recount.stages,
    }),
  }
}

// Tries each nominee's withdrawal on its own.
pub fn alternates_for(
  election: Election,
  rankings: [Ranking],
  withdrawn: [Position],
  nominees: [Position],
) -> List<Alternate> {
  nominees.map(nominee => Alternate {
    nominee,
    replacements: withdraw(election, rankings, withdrawn, nominees, nominee).replacements(),
  })
}

// A place has just come free, so only the caps can keep a remaining proposal out.
fn can_replace(election: Election, withdrawn: [Position], keeping: [Position]) -> Bool {
  for proposal in 0..election.proposals.size {
    if withdrawn.has(proposal) or keeping.has(proposal) { continue }
    if limits.full_group(election, keeping, proposal) is none { return true }
  }

  false
}

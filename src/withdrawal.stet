// What happens when a proposal pulls out. A nominee is replaced by a recount, in which the other
// nominees keep their places.
import ./audit { can_stand, holds_up, newcomers, nominated_in }
import ./ballots { Ranking, are_free_of_conflict, has_ids }
import ./count { Stage, count_votes }
import ./election { Election, Position }
import ./fraction { Fraction }
import ./limits { within_caps }

pub data Withdrawal { proposal: Position, effect: Effect }

pub type Effect =
  | before_count  // It was struck from every ballot.
  | not_a_nominee
  | not_replaced  // No remaining proposal fits beside the other nominees.
  | replaced(Recount)

pub data Recount {
  keeping: List<Position>,       // the other nominees, in their order
  replacements: List<Position>,  // in the order that they were nominated
  quota: Fraction,
  stages: List<Stage>,
}

// Who would come in if this nominee withdrew next. The list is empty if nobody would.
pub data Alternate { nominee: Position, replacements: List<Position> }

// How things stand once every withdrawal has taken effect.
pub data FinalList {
  nominees: List<Position>,
  withdrawn: List<Position>,
  withdrawals: List<Withdrawal>,
}

pub spec fn proposals_of(withdrawals: [Withdrawal]) -> [Position] {
  withdrawals.map(each => each.proposal)
}

pub spec fn brought_in(withdrawal: Withdrawal) -> [Position] {
  if withdrawal.effect is :replaced(recount) { recount.replacements } else { [] }
}

pub spec fn has_withdrawn(election: Election, at: Int) -> Bool {
  election.proposals.get(at) is some(proposal)
    and (election.withdrawn_before_count + election.withdrawn_after_count).has(proposal.id)
}

// The withdrawals are the election's, with those before the count first.
pub spec fn are_as_listed(election: Election, withdrawals: [Withdrawal]) -> Bool {
  ids = election.withdrawn_before_count + election.withdrawn_after_count
  withdrawals.size == ids.size and every turn, each in withdrawals {
    election.proposals.get(each.proposal) is some(proposal) and proposal.id == ids[turn]
  }
}

// No two proposals share an id, so the withdrawals' positions name just those that withdrew.
pub proof fn names_the_withdrawn(election: Election, withdrawals: [Withdrawal]) {
  require election.is_sound(), are_as_listed(election, withdrawals)
  claim every at in 0..election.proposals.size {
    has_withdrawn(election, at) == withdrawals.any(each => each.proposal == at)
  }
}

// Each withdrawal takes its proposal off the list, and adds any replacements at the end.
pub spec fn nominees_after(first: [Position], withdrawals: [Withdrawal]) -> [Position] {
  claim if withdrawals.all(each => each.effect is :before_count and not first.has(each.proposal)) {
    result == first
  }

  last = withdrawals.last() else return first
  nominees_after(first, withdrawals[..withdrawals.size - 1])
      .filter(nominee => nominee != last.proposal)
    + brought_in(last)
}

// Each withdrawal after the count acts on the list that the earlier ones left.
pub spec fn take_turns(
  election: Election,
  rankings: [Ranking],
  first: [Position],
  withdrawals: [Withdrawal],
) -> Bool {
  every turn, each in withdrawals {
    earlier = withdrawals[..turn]
    if turn < election.withdrawn_before_count.size {
      each.effect is :before_count
    } else {
      has_due_effect(
        election,
        rankings,
        proposals_of(earlier),
        nominees_after(first, earlier),
        each,
      )
    }
  }
}

// There's a recount just when a nominee withdraws and a remaining proposal fits beside the others.
// It holds up as any count does, and nominates all of those others.
spec fn has_due_effect(
  election: Election,
  rankings: [Ranking],
  earlier: [Position],
  nominees: [Position],
  withdrawal: Withdrawal,
) -> Bool {
  opaque
  was_nominee = nominees.has(withdrawal.proposal)
  withdrawn = earlier + [withdrawal.proposal]
  others = nominees.filter(nominee => nominee != withdrawal.proposal)
  match withdrawal.effect {
    :before_count => false
    :not_a_nominee => not was_nominee
    :not_replaced => was_nominee and not any_fits(election, withdrawn, others)
    :replaced(recount) => was_nominee
      and any_fits(election, withdrawn, others)
      and holds_up(election, rankings, withdrawn, recount.quota, recount.stages)
      and recount.keeping == others
      and (every other in others { nominated_in(recount.stages).has(other) })
      and recount.replacements == newcomers(nominated_in(recount.stages), others)
  }
}

spec fn any_fits(election: Election, withdrawn: [Position], others: [Position]) -> Bool {
  any proposal in 0..election.proposals.size {
    not withdrawn.has(proposal)
      and not others.has(proposal)
      and within_caps(election, others + [proposal])
  }
}

// The proposals that this withdrawal brings in, if any.
pub fn Withdrawal.replacements(self) -> List<Position> {
  claim result == brought_in(self)

  if @effect is :replaced(recount) { recount.replacements } else { [] }
}

// Takes a validated election's withdrawals one at a time. `before` has those that withdrew before
// the count, and `first` has that count's nominees.
pub fn play_out(
  election: Election,
  rankings: [Ranking],
  before: [Position],
  first: [Position],
) -> FinalList {
  proved require has_ids(election, before, election.withdrawn_before_count)
  proved require are_free_of_conflict(election, rankings), can_stand(election, before, first)
  claim are_as_listed(election, result.withdrawals)
  claim result.withdrawn == proposals_of(result.withdrawals)
  claim identical(proposals_of(result.withdrawals[..before.size]), before)
  claim take_turns(election, rankings, first, result.withdrawals)
  claim result.nominees == nominees_after(first, result.withdrawals)
  claim can_stand(election, result.withdrawn, result.nominees)

  // A nominee loses its place only by withdrawing.
  claim every nominee in first + result.withdrawals.flat_map(each => brought_in(each)) {
    result.nominees.has(nominee) or result.withdrawn.has(nominee)
  }

  var nominees = copy first, withdrawn = copy before
  var withdrawals = before.map(proposal => Withdrawal { proposal, effect: :before_count })
  for at, id in election.withdrawn_after_count {
    invariant withdrawn == proposals_of(withdrawals)
    invariant withdrawals.size == before.size + at and withdrawn[..before.size] == before
    invariant every turn, each in withdrawals {
      election.proposals.get(each.proposal) is some(proposal)
        and proposal.id == (election.withdrawn_before_count + election.withdrawn_after_count)[turn]
    }

    invariant can_stand(election, withdrawn, nominees)
    invariant nominees == nominees_after(first, withdrawals)

    // Each proposal that has had a place still has it, unless it has withdrawn.
    invariant every nominee in first + withdrawals.flat_map(each => brought_in(each)) {
      nominees.has(nominee) or withdrawn.has(nominee)
    }

    proposal = election.position_of(id)
    next = withdraw(election, rankings, withdrawn, nominees, proposal)
    nominees = nominees.filter(nominee => nominee != proposal) + next.replacements()
    withdrawn.push(proposal)
    withdrawals.push(next)
  }

  FinalList { nominees, withdrawn, withdrawals }
}

// Works out what happens if the proposal withdraws after the count, and after the `earlier` ones.
fn withdraw(
  election: Election,
  rankings: [Ranking],
  earlier: [Position],
  nominees: [Position],
  proposal: Position,
) -> Withdrawal {
  proved require are_free_of_conflict(election, rankings), can_stand(election, earlier, nominees)
  claim result.proposal == proposal
    and has_due_effect(election, rankings, earlier, nominees, result)
  claim can_stand(
    election,
    earlier + [proposal],
    nominees.filter(nominee => nominee != proposal) + brought_in(result),
  )

  if not nominees.has(proposal) { return Withdrawal { proposal, effect: :not_a_nominee } }

  withdrawn = earlier + [proposal]
  keeping = nominees.filter(nominee => nominee != proposal)
  if not can_replace(election, withdrawn, keeping) {
    return Withdrawal { proposal, effect: :not_replaced }
  }

  recount = count_votes(election, rankings, withdrawn, keeping)
  replacements = recount.nominees.filter(nominee => not keeping.has(nominee))
  Withdrawal {
    proposal,
    effect: :replaced(Recount {
      keeping,
      replacements,
      quota: recount.quota,
      stages: recount.stages,
    }),
  }
}

// Tries each nominee's withdrawal on its own.
pub fn alternates_for(
  election: Election,
  rankings: [Ranking],
  withdrawn: [Position],
  nominees: [Position],
) -> List<Alternate> {
  proved require are_free_of_conflict(election, rankings), can_stand(election, withdrawn, nominees)
  claim result.map(each => each.nominee) == nominees
  claim every each in result {
    can_stand(
      election,
      withdrawn + [each.nominee],
      nominees.filter(nominee => nominee != each.nominee) + each.replacements,
    )
  }

  nominees.map(nominee => Alternate {
    nominee,
    replacements: withdraw(election, rankings, withdrawn, nominees, nominee).replacements(),
  })
}

// A place has just come free, so only the caps can keep a remaining proposal out.
fn can_replace(election: Election, withdrawn: [Position], keeping: [Position]) -> Bool {
  claim if within_caps(election, keeping) { result == any_fits(election, withdrawn, keeping) }

  for proposal in 0..election.proposals.size {
    if withdrawn.has(proposal) or keeping.has(proposal) { continue }
    if limits.full_group(election, keeping, proposal) is none { return true }
  }

  false
}

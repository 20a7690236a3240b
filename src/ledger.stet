// Keeps track of where every part of every ballot is. It moves votes, but decides nothing.
//
// Amounts are whole numbers of a unit, and `per_vote` units make one vote. When a surplus needs a
// finer unit, every amount is scaled to it, so nothing is ever rounded.
import big { Nat }
import ./ballots { Ranking }
import ./election { Position }
import ./fraction { Fraction }

pub type Standing = continuing | nominated | out

// A ballot, or a part of one. If it has no holder, it's exhausted.
pub data Parcel { ballot: Size, holder: Position?, amount: Nat }

pub type Ledger {
  pub readonly rankings: List<Ranking>,
  pub readonly standings: List<Standing>,
  pub readonly per_vote: Nat,
  pub readonly parcels: List<Parcel>,
}
  claim @per_vote.value() > 0
  claim total(@parcels) == @rankings.size * @per_vote.value()
  claim follow_rankings(@parcels, @rankings)
  claim one_vote_each(@parcels, @rankings.size, @per_vote.value())
  claim are_in_play(@parcels, @standings)
  claim go_to_best_choices(@parcels, @rankings, @standings)

// The votes at one moment, in units.
pub type Tally {
  pub readonly per_vote: Nat,
  pub readonly held: List<Nat>,  // by each proposal
  pub readonly active: Nat,      // held by continuing proposals
  pub readonly retained: Nat,    // held by nominees
  pub readonly exhausted: Nat,   // with no continuing proposal left to go to
  pub readonly parcels: ProofOnly<List<Parcel>>,
}
  claim @per_vote.value() > 0
  claim every proposal, amount in @held { amount.value() == held_by(@parcels, proposal) }
  claim @held.sum(amount => amount.value()) == @active.value() + @retained.value()

spec fn total(parcels: [Parcel]) -> Int { parcels.sum(parcel => parcel.amount.value()) }

pub spec fn held_by(parcels: [Parcel], proposal: Int) -> Int {
  parcels.sum(parcel => {
    if parcel.holder is some(holder) and holder == proposal { parcel.amount.value() } else { 0 }
  })
}

spec fn cast_by(parcels: [Parcel], ballot: Int) -> Int {
  parcels.sum(parcel => if parcel.ballot == ballot { parcel.amount.value() } else { 0 })
}

// The parts of each ballot add up to one vote, so none of it can pass as another reviewer's.
pub spec fn one_vote_each(parcels: [Parcel], ballots: Int, per_vote: Int) -> Bool {
  every ballot in 0..ballots { cast_by(parcels, ballot) == per_vote }
}

// Each parcel is exhausted, or is with a proposal that its ballot ranks.
pub spec fn follow_rankings(parcels: [Parcel], rankings: [Ranking]) -> Bool {
  every parcel in parcels {
    parcel.ballot < rankings.size
      and if parcel.holder is some(holder) { rankings[parcel.ballot].has(holder) }
  }
}

pub spec fn Tally.accounts_for(self, ballots: Int) -> Bool {
  @active.value() + @retained.value() + @exhausted.value() == ballots * @per_vote.value()
}

// What's held by the proposals that have this standing.
spec fn held_with(held: [Nat], standings: [Standing], standing: Standing) -> Int {
  range_list(0, held.size).sum(proposal => {
    if standings.get(proposal) == standing and held.get(proposal) is some(amount) {
      amount.value()
    } else {
      0
    }
  })
}

// The active votes are the continuing proposals', the retained ones are the nominees', and a
// proposal that's out has none.
pub spec fn Tally.is_split_by(self, standings: [Standing]) -> Bool {
  @held.size == standings.size
    and @active.value() == held_with(@held, standings, :continuing)
    and @retained.value() == held_with(@held, standings, :nominated)
    and every proposal, standing in standings {
      standing is not :out or @held[proposal].value() == 0
    }
}

// No parcel is left with a proposal that's out.
spec fn are_in_play(parcels: [Parcel], standings: [Standing]) -> Bool {
  every parcel in parcels {
    if parcel.holder is some(holder) { holder < standings.size and standings[holder] is not :out }
  }
}

// Unless a nominee retains it, each parcel is with the best choice on its ballot that's still
// continuing. It's exhausted only if there's none.
pub spec fn go_to_best_choices(
  parcels: [Parcel],
  rankings: [Ranking],
  standings: [Standing],
) -> Bool {
  every parcel in parcels {
    rankings.get(parcel.ballot) is some(ranking)
      and ((parcel.holder is some(holder) and standings.get(holder) == :nominated)
        or parcel.holder == ranking.first_where(proposal => standings.get(proposal) == :continuing))
  }
}

// An amount in units is exactly this many votes.
spec fn is_worth(amount: Int, per_vote: Int, votes: Fraction) -> Bool {
  amount * votes.denominator.value() == votes.numerator.value() * per_vote
}

// Passing on this share of the proposal's parcels would leave it exactly these votes.
pub spec fn would_leave(
  parcels: [Parcel],
  per_vote: Nat,
  proposal: Int,
  share: Fraction,
  votes: Fraction,
) -> Bool {
  whole = share.denominator.value()
  kept = held_by(parcels, proposal) * (whole - share.numerator.value())
  is_worth(kept, per_vote.value() * whole, votes)
}

pub spec fn Tally.gives_more(self, proposal: Int, votes: Fraction) -> Bool {
  @held.get(proposal) is some(amount)
    and amount.value() * votes.denominator.value() > votes.numerator.value() * @per_vote.value()
}

pub spec fn Tally.gives_exactly(self, proposal: Int, votes: Fraction) -> Bool {
  @held.get(proposal) is some(amount) and is_worth(amount.value(), @per_vote.value(), votes)
}

// The proposal is a nominee, and has exactly these votes.
pub spec fn Ledger.retains(self, proposal: Int, votes: Fraction) -> Bool {
  @standings.get(proposal) == :nominated
    and is_worth(held_by(@parcels, proposal), @per_vote.value(), votes)
}

// Gives each ballot to its first preference.
pub fn Ledger.new(take rankings: List<Ranking>, proposal_count: Size) -> Ledger {
  proved require every ranking in rankings {
    every proposal in ranking { proposal < proposal_count }
  }

  claim result.rankings == old rankings

  var parcels = List<Parcel>()
  for ballot, ranking in rankings {
    invariant every other in 0..rankings.size {
      cast_by(parcels, other) == if other < ballot { 1 } else { 0 }
    }

    parcels.push(Parcel { ballot, holder: ranking.first(), amount: Nat.from_u64(1) })
  }

  standings = List.filled(proposal_count, Standing.continuing)
  Ledger { rankings, standings, per_vote: Nat.from_u64(1), parcels }
}

// The nominee keeps all of its votes, until `pass_on_surplus` is called.
pub fn Ledger.nominate(edit self, proposal: Position) { @standings[proposal] = :nominated }

// Takes the proposals out of the count together, and passes on all that they hold.
pub fn Ledger.exclude(edit self, proposals: [Position]) {
  claim @standings.size == (old @standings).size
  claim every proposal, standing in @standings {
    standing == if proposals.has(proposal) { :out } else { (old @standings)[proposal] }
  }

  claim @per_vote == old @per_vote
  claim every proposal, standing in @standings {
    if standing is :nominated {
      held_by(@parcels, proposal) == held_by(old @parcels, proposal)
    }
  }

  for proposal in proposals { @standings[proposal] = :out }
  for edit parcel in @parcels {
    if parcel.holder is some(holder) and @standings[holder] is :out {
      parcel.holder = next_choice(@rankings[parcel.ballot], @standings)
    }
  }
}

// Passes on the same share of each parcel that the nominee holds, and leaves it the rest.
pub fn Ledger.pass_on_surplus(edit self, nominee: Position, share: Fraction) {
  spec whole = share.denominator.value()
  claim @per_vote.value() == (old @per_vote).value() * whole
  claim every proposal, standing in @standings {
    if standing is :nominated {
      held_by(@parcels, proposal)
        == held_by(old @parcels, proposal)
          * if proposal == nominee { whole - share.numerator.value() } else { whole }
    }
  }

  kept = share.denominator.checked_sub(share.numerator) else panic("a share is at most the whole")

  var parcels = List<Parcel>()
  for at, parcel in @parcels {
    invariant total(parcels) == total(@parcels[..at]) * share.denominator.value()
    invariant every ballot in 0..@rankings.size {
      cast_by(parcels, ballot) == cast_by(@parcels[..at], ballot) * share.denominator.value()
    }

    invariant every proposal, standing in @standings {
      if standing is :nominated {
        held_by(parcels, proposal)
          == held_by(@parcels[..at], proposal)
            * if proposal == nominee { kept.value() } else { whole }
      }
    }

    if parcel.holder == nominee {
      parcels.push(Parcel { ..parcel, amount: parcel.amount.mul(kept) })
      parcels.push(Parcel {
        ballot: parcel.ballot,
        holder: next_choice(@rankings[parcel.ballot], @standings),
        amount: parcel.amount.mul(share.numerator),
      })
    } else {
      parcels.push(Parcel { ..parcel, amount: parcel.amount.mul(share.denominator) })
    }
  }

  @parcels = parcels
  @per_vote = @per_vote.mul(share.denominator)
}

// No proposal returns to the count, so those that a parcel has already passed are skipped again.
fn next_choice(ranking: [Position], standings: [Standing]) -> Position? {
  ranking.first_where(proposal => standings[proposal] is :continuing)
}

pub fn Ledger.tally(self) -> Tally {
  claim result.accounts_for(@rankings.size)
  claim result.parcels == @parcels and result.per_vote == @per_vote
  claim result.is_split_by(@standings)
  claim go_to_best_choices(result.parcels, @rankings, @standings)
  claim follow_rankings(result.parcels, @rankings)
  claim one_vote_each(result.parcels, @rankings.size, result.per_vote.value())

  var held = List.filled(@standings.size, Nat.zero())
  var active = Nat.zero(), retained = Nat.zero(), exhausted = Nat.zero()
  for at, parcel in @parcels {
    invariant active.value() + retained.value() + exhausted.value() == total(@parcels[..at])
    invariant held.size == @standings.size
    invariant active.value() == held_with(held, @standings, :continuing)
    invariant retained.value() == held_with(held, @standings, :nominated)
    invariant every proposal, standing in @standings {
      standing is not :out or held[proposal].value() == 0
    }

    if parcel.holder is some(holder) {
      held[holder] = held[holder].add(parcel.amount)
      match @standings[holder] {
        :continuing => active = active.add(parcel.amount)
        :nominated => retained = retained.add(parcel.amount)
        :out => panic("an excluded proposal has passed on its votes")
      }
    } else {
      exhausted = exhausted.add(parcel.amount)
    }
  }

  Tally { per_vote: @per_vote, held, active, retained, exhausted, parcels: proof_only(@parcels) }
}

// Converts one of this tally's amounts from units to votes.
pub fn Tally.in_votes(self, amount: Nat) -> Fraction {
  claim is_worth(amount.value(), @per_vote.value(), result)

  Fraction(amount, @per_vote)
}

pub fn Tally.votes(self, proposal: Position) -> Fraction {
  claim @gives_exactly(proposal, result)

  @in_votes(@held[proposal])
}

// Returns the share of the proposal's votes that's above the quota, or none if it has no surplus.
pub fn Tally.surplus_share(self, proposal: Position, quota: Fraction) -> Fraction? {
  claim (result is not none) == @gives_more(proposal, quota)
  claim if result is some(share) { would_leave(@parcels, @per_vote, proposal, share, quota) }

  votes = @held[proposal].mul(quota.denominator)
  surplus = try votes.checked_sub(quota.numerator.mul(@per_vote))
  if surplus.is_zero() { none } else { Fraction(surplus, votes) }
}

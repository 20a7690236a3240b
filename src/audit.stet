// What has to be true of a published count. These are the terms in which `count.run` and
// `count.count_votes` claim that of each count, and none of them runs. The terms for withdrawals
// are in withdrawal.stet.
import ./ballots { Ranking, is_free_of_conflict }
import ./count { Event, Stage }
import ./election { Election, Position }
import ./fraction { Fraction }
import ./ledger { Standing, Tally, go_to_best_choices, one_vote_each }
import ./limits { shuts_out, within_caps }

// All that's proved of one count of these rankings, with the withdrawn proposals struck out.
pub spec fn holds_up(
  election: Election,
  rankings: [Ranking],
  withdrawn: [Position],
  quota: Fraction,
  stages: [Stage],
) -> Bool {
  opaque
  nominees = nominated_in(stages)

  // The stages are the whole count, and the last one shows the nominees.
  is_unbroken(stages, election.proposals.size, withdrawn)
    and stages.size <= election.proposals.size + 1
    and stages.last() is some(last)
    and shows_nominees(last.standings, nominees)
    // No vote is lost, made up or misplaced.
    and (every stage in stages {
      stage.tally.accounts_for(election.ballots.size)
        and stage.tally.is_split_by(stage.standings)
        and respects_conflicts(election, stage.tally)
        and one_vote_each(stage.tally.parcels, election.ballots.size, stage.tally.per_vote.value())
        and go_to_best_choices(stage.tally.parcels, rankings, stage.standings)
    })
    // A winner keeps the Droop quota, and no more.
    and winners_keep_quota(stages, quota)
    and is_droop_quota(quota, rankings, withdrawn, nominees.size)
    // The limits are kept, and a cap is blamed only if it's full.
    and can_stand(election, withdrawn, nominees)
    and every stage in stages { blames_full_groups(election, nominees, stage.event) }
}

// No part of any ballot is with a proposal that its reviewer has a conflict with.
pub spec fn respects_conflicts(election: Election, tally: Tally) -> Bool {
  every parcel in tally.parcels {
    parcel.ballot < election.ballots.size
      and if parcel.holder is some(holder) {
        is_free_of_conflict(election, election.ballots[parcel.ballot], holder)
      }
  }
}

// A proposal that's said to be excluded by a cap has no room beside these nominees.
pub spec fn blames_full_groups(election: Election, nominees: [Position], event: Event) -> Bool {
  if event is :capped(capped) {
    every each in capped { shuts_out(election, nominees, each.by, each.proposal) }
  }
}

// These are different proposals, none has withdrawn, and they're within the caps and the places.
pub spec fn can_stand(election: Election, withdrawn: [Position], nominees: [Position]) -> Bool {
  nominees.all_distinct(nominee => nominee)
    and (every nominee in nominees {
      nominee < election.proposals.size and not withdrawn.has(nominee)
    })
    and within_caps(election, nominees)
    and nominees.size <= election.places
}

// The nominees that aren't among those who keep their places, in order.
pub spec fn newcomers(nominees: [Position], keeping: [Position]) -> [Position] {
  nominees.filter(nominee => not keeping.has(nominee))
}

// If the kept places and the newcomers are no more than the nominees, every kept one is among them.
pub proof fn fills_kept_places(
  election: Election,
  withdrawn: [Position],
  keeping: [Position],
  nominees: [Position],
) {
  require can_stand(election, withdrawn, keeping), nominees.all_distinct(nominee => nominee)
  require keeping.size + newcomers(nominees, keeping).size <= nominees.size
  claim every kept in keeping { nominees.has(kept) }
  claim (keeping + newcomers(nominees, keeping)).all_distinct(nominee => nominee)

  pigeonhole(nominees, nominee => nominee, keeping + newcomers(nominees, keeping))
}

// The proposals that these stages nominate, in order.
pub spec fn nominated_in(stages: [Stage]) -> [Position] {
  stages.filter_map(stage => stage.event.nominee())
}

// The nominees are different proposals, and are just those that are shown as nominated.
pub spec fn shows_nominees(standings: [Standing], nominees: [Position]) -> Bool {
  nominees.all_distinct(nominee => nominee)
    and (every nominee in nominees { standings.get(nominee) == :nominated })
    and every proposal, standing in standings {
      standing is not :nominated or nominees.has(proposal)
    }
}

// The count begins with the withdrawn proposals out and all the others continuing, and each later
// stage follows from the one before.
pub spec fn is_unbroken(stages: [Stage], proposals: Int, withdrawn: [Position]) -> Bool {
  stages.size > 0
    and is_start(stages[0].event, stages[0].standings, proposals, withdrawn)
    and every at in 1..stages.size {
      is_open(stages[at].event, stages[at - 1].standings)
        and takes_effect(stages[at].event, stages[at - 1].standings, stages[at].standings)
    }
}

pub spec fn is_start(
  event: Event,
  standings: [Standing],
  proposals: Int,
  withdrawn: [Position],
) -> Bool {
  event is :first_preferences
    and standings.size == proposals
    and every proposal, standing in standings {
      standing == if withdrawn.has(proposal) { :out } else { :continuing }
    }
}

// The event decides at least one proposal's fate, and none that has been decided already.
pub spec fn is_open(event: Event, standings: [Standing]) -> Bool {
  match event {
    :first_preferences => false
    :exceeded_quota(choice, _) | :eliminated(choice, _) =>
      standings.get(choice.proposal) == :continuing
    :unopposed(nominee) => standings.get(nominee) == :continuing
    :capped(capped) =>
      capped.size > 0 and capped.all(each => standings.get(each.proposal) == :continuing)
    :blocked(blocked) =>
      blocked.size > 0 and blocked.all(each => standings.get(each.proposal) == :continuing)
  }
}

// The standings change as the event says, and in no other way.
pub spec fn takes_effect(event: Event, before: [Standing], after: [Standing]) -> Bool {
  after.size == before.size and every proposal, standing in after {
    standing == (verdict(event, proposal) else before[proposal])
  }
}

pub spec fn undecided(standings: [Standing]) -> Int {
  standings.count(standing => standing is :continuing)
}

// Each stage leaves fewer proposals continuing, so the stages can't go on forever.
pub proof fn makes_progress(event: Event, before: [Standing], after: [Standing]) {
  require is_open(event, before), takes_effect(event, before, after)
  claim undecided(after) < undecided(before)
}

// The standing that the event gives this proposal, if the event is about it.
spec fn verdict(event: Event, proposal: Int) -> Standing? {
  match event {
    :exceeded_quota(choice, _) if choice.proposal == proposal => :nominated
    :unopposed(nominee) if nominee == proposal => :nominated
    :capped(capped) if capped.any(each => each.proposal == proposal) => :out
    :blocked(blocked) if blocked.any(each => each.proposal == proposal) => :out
    :eliminated(choice, _) if choice.proposal == proposal => :out
    else => none
  }
}

// The quota is the ballots that still have a preference, divided by one more than the places
// filled.
pub spec fn is_droop_quota(
  quota: Fraction,
  rankings: [Ranking],
  withdrawn: [Position],
  filled: Int,
) -> Bool {
  quota.numerator.value() * (filled + 1)
    == rankings.count(ranking => ranking.any(proposal => not withdrawn.has(proposal)))
      * quota.denominator.value()
}

// A proposal that's nominated for exceeding the quota did exceed it, and has exactly the quota from
// then on.
pub spec fn winners_keep_quota(stages: [Stage], quota: Fraction) -> Bool {
  every at, stage in stages {
    if stage.event is :exceeded_quota(choice, _) {
      at > 0
        and stages[at - 1].tally.gives_more(choice.proposal, quota)
        and every later in at..stages.size {
          stages[later].tally.gives_exactly(choice.proposal, quota)
        }
    }
  }
}

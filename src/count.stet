// The library's entry point: `count.run` takes an election, and returns the nominees with every
// stage of the count.
import ./ballots { is_free_of_conflict }
import ./election { Election, Position, Refusal }
import ./fraction { Fraction }
import ./ledger { Ledger, Standing, Tally }
import ./order { Choice, Order }

pub data Outcome {
  nominees: List<Position>,  // in the order that they were nominated
  fillable_places: Size,
  quota: Fraction,
  removed_preferences: Int,  // for conflicts of interest
  stages: List<Stage>,
}

// What happened, and how things stood afterward.
pub data Stage { event: Event, standings: List<Standing>, tally: Tally }

pub type Event =
  | first_preferences
  | exceeded_quota(Choice, surplus_share: Fraction)
  | unopposed(Position)  // No more proposals were continuing than there were places left.
  | eliminated(Choice)

// No part of any ballot is with a proposal that its reviewer has a conflict with.
pub spec fn respects_conflicts(election: Election, tally: Tally) -> Bool {
  every parcel in tally.parcels {
    parcel.ballot < election.ballots.size
      and if parcel.holder is some(holder) {
        is_free_of_conflict(election, election.ballots[parcel.ballot], holder)
      }
  }
}

// Fails with a Refusal if the election can't be counted.
pub fn run(election: Election) -> Outcome {
  claim if succeeds {
    every stage in result.stages { stage.tally.accounts_for(election.ballots.size) }
  }

  claim if succeeds {
    every stage in result.stages { respects_conflicts(election, stage.tally) }
  }

  election.validate()
  rankings = ballots.without_conflicts(election)
  usable_ballots = rankings.count(ranking => not ranking.is_empty())
  if usable_ballots == 0 { fail Refusal.no_preferences }

  places = min(election.places, election.proposals.size)
  quota = Fraction.of(usable_ballots, places + 1)
  var ledger = Ledger(rankings, election.proposals.size)
  var order = Order(rankings, election.proposals.size)
  var nominees = List<Position>(), stages = List<Stage>()
  var event = Event.first_preferences
  loop {
    stage = Stage { event, standings: copy ledger.standings, tally: ledger.tally() }
    order.add_stage(stage.tally.held)
    stages.push(stage)
    if nominees.size == places { break }

    event = next_event(stage, order, quota, places - nominees.size)
    apply(edit ledger, event)
    if event.nominee() is some(nominee) { nominees.push(nominee) }
  }

  removed_preferences =
    election.ballots.sum(ballot => ballot.ranking.size) - rankings.sum(ranking => ranking.size)
  Outcome { nominees, fillable_places: places, quota, removed_preferences, stages }
}

fn next_event(stage: Stage, order: Order, quota: Fraction, places_left: Int) -> Event {
  continuing = order.strongest_first.filter(proposal => stage.standings[proposal] is :continuing)
  leader = order.first_of(continuing)
  if stage.tally.surplus_share(leader.proposal, quota) is some(share) {
    return :exceeded_quota(leader, share)
  }

  if continuing.size == places_left { return :unopposed(leader.proposal) }
  :eliminated(order.first_of(continuing.reversed()))
}

fn apply(edit ledger: Ledger, event: Event) {
  match event {
    :first_preferences => {}
    :exceeded_quota(choice, share) => {
      ledger.nominate(choice.proposal)
      ledger.pass_on_surplus(choice.proposal, share)
    }
    :unopposed(proposal) => ledger.nominate(proposal)
    :eliminated(choice) => ledger.exclude([choice.proposal])
  }
}

pub fn Event.nominee(self) -> Position? {
  match self {
    :exceeded_quota(choice, _) => choice.proposal
    :unopposed(proposal) => proposal
    :first_preferences | :eliminated(_) => none
  }
}

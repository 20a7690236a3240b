// The count itself: `run` takes an election, and returns the nominees with every stage.
import ./audit {
  blames_full_groups, can_stand, holds_up, is_open, is_start, is_unbroken, makes_progress,
  newcomers, nominated_in, respects_conflicts, shows_nominees, takes_effect, undecided,
  winners_keep_quota,
}
import ./ballots { Ranking, are_free_of_conflict, has_usable_preference, is_ranked }
import ./election { Election, Position }
import ./fraction { Fraction }
import ./ledger { Ledger, Standing, Tally, go_to_best_choices, one_vote_each, would_leave }
import ./limits { FullGroup, Shortfall, lists_shortfalls, within_caps }
import ./lookahead { Harm, Lookahead }
import ./order { Choice, Order }
import ./withdrawal {
  Alternate, Withdrawal, alternates_for, are_as_listed, brought_in, has_withdrawn, nominees_after,
  proposals_of, take_turns,
}

// The first three fields describe the list after every withdrawal. The quota and the stages are the
// first count's.
pub data Outcome {
  nominees: List<Position>,     // in the order that they were nominated
  shortfalls: List<Shortfall>,  // the reserved places that couldn't be filled
  unranked: List<Position>,     // the nominees that no ballot has a usable preference for
  quota: Fraction,
  removed_preferences: Int,  // for conflicts of interest, and not to be published
  stages: List<Stage>,
  withdrawals: List<Withdrawal> = [],  // in the order listed, with those before the count first
  alternates: List<Alternate> = [],    // one for each nominee, if they were asked for
}

// What happened, and how things stood afterward.
pub data Stage { event: Event, standings: List<Standing>, tally: Tally }

pub type Event =
  | first_preferences
  | exceeded_quota(Choice, surplus_share: Fraction)
  | unopposed(Position)  // No more proposals were continuing than there were places left.
  | capped(List<Capped>)
  | blocked(List<Harmful>)  // Nominating any of these would do harm, so they're excluded.
  | eliminated(Choice, protected: List<Harmful>)  // Weaker ones stay, if excluding them would.

pub data Capped { proposal: Position, by: FullGroup }
pub data Harmful { proposal: Position, harm: Harm }

// Fails with a Refusal if the election can't be counted. Alternates take a recount for each
// nominee.
pub fn run(election: Election, with_alternates: Bool = false) -> Outcome {
  // An election is refused just when it's faulty, or has no usable preference.
  claim succeeds == (election.is_sound() and has_usable_preference(election))

  // Each withdrawal is given once, in the order listed.
  claim if succeeds { are_as_listed(election, result.withdrawals) }

  // The first count is whole and honest, and each later withdrawal has the effect that it should.
  claim if succeeds and ballots.without_conflicts(election) returns usable {
    holds_up(
      election,
      usable,
      proposals_of(result.withdrawals[..election.withdrawn_before_count.size]),
      result.quota,
      result.stages,
    ) and take_turns(election, usable, nominated_in(result.stages), result.withdrawals)
  }

  claim if succeeds {
    result.nominees == nominees_after(nominated_in(result.stages), result.withdrawals)
  }

  // A nominee loses its place only by withdrawing, and no withdrawn proposal has one.
  claim if succeeds {
    every nominee in nominated_in(result.stages)
        + result.withdrawals.flat_map(each => brought_in(each)) {
      result.nominees.has(nominee) or has_withdrawn(election, nominee)
    }
  }

  claim if succeeds {
    every nominee in result.nominees { not has_withdrawn(election, nominee) }
  }

  // Each nominee has an alternate if they're asked for, and it could stand beside the others.
  claim if succeeds {
    result.alternates.map(each => each.nominee)
      == if with_alternates { result.nominees } else { [] }
  }

  claim if succeeds {
    every each in result.alternates {
      can_stand(
        election,
        proposals_of(result.withdrawals) + [each.nominee],
        result.nominees.filter(nominee => nominee != each.nominee) + each.replacements,
      )
    }
  }

  // The limits are kept, or reported.
  claim if succeeds {
    can_stand(election, proposals_of(result.withdrawals), result.nominees)
  }

  claim if succeeds {
    lists_shortfalls(election, result.nominees, result.shortfalls)
  }

  // A nominee is flagged just when no reviewer who's free to vote for it ranked it.
  claim if succeeds {
    result.unranked == result.nominees.filter(nominee => not is_ranked(election, nominee))
  }

  election.validate()
  rankings = ballots.without_conflicts(election)
  struck = election.withdrawn_before_count.map(id => election.position_of(id))
  proof ballots.keeps_usable(election, rankings, struck)
  ballots.insist_on_preference(rankings, struck)

  first = count_votes(election, rankings, struck, [])
  final = withdrawal.play_out(election, rankings, struck, first.nominees)
  alternates = if with_alternates {
    alternates_for(election, rankings, final.withdrawn, final.nominees)
  } else {
    []
  }

  proof withdrawal.names_the_withdrawn(election, final.withdrawals)
  proof ballots.keeps_ranked(election, rankings)
  Outcome {
    nominees: final.nominees,
    shortfalls: limits.shortfalls(election, final.nominees),
    unranked: ballots.unranked_among(final.nominees, rankings),
    quota: first.quota,
    removed_preferences: ballots.removed_preferences(election, rankings),
    stages: first.stages,
    withdrawals: final.withdrawals,
    alternates,
  }
}

pub data Count { nominees: List<Position>, quota: Fraction, stages: List<Stage> }

// Counts the rankings of a validated election, from first preferences until the places are filled.
// The withdrawn proposals are out from the start. Those in `keeping` gather votes like any other,
// but are sure of their places.
pub fn count_votes(
  election: Election,
  rankings: [Ranking],
  withdrawn: [Position],
  keeping: [Position],
) -> Count {
  proved require are_free_of_conflict(election, rankings)
  proved require can_stand(election, withdrawn, keeping)
  claim holds_up(election, rankings, withdrawn, result.quota, result.stages)
  claim result.nominees == nominated_in(result.stages)

  // All of those that keep their places are nominated, and the others fit beside them.
  claim every kept in keeping { result.nominees.has(kept) }
  claim can_stand(election, withdrawn, keeping + newcomers(result.nominees, keeping))

  var ledger = Ledger(rankings, election.proposals.size)
  ledger.exclude(withdrawn)

  // Later preferences have to move up, since they settle ties.
  remaining = ballots.without_withdrawn(rankings, withdrawn)
  usable_ballots = remaining.count(ranking => not ranking.is_empty())
  var order = Order(
    remaining,
    ballots.casting_ranking(election),
    ballots.chairs_conflicts(election),
    election.proposals.size,
  )
  lookahead = Lookahead(election, withdrawn, keeping)
  places = lookahead.places
  prove keeping.size <= places <= election.places
  rules = Rules { election, lookahead, quota: Fraction.of(usable_ballots, places + 1) }

  var nominees = List<Position>(), stages = List<Stage>()
  var event = Event.first_preferences
  loop {
    // Every pass adds a stage, so this also bounds the loop.
    invariant stages.size + undecided(ledger.standings) <= election.proposals.size
    invariant ledger.standings.size == election.proposals.size
    invariant ledger.rankings == rankings
    invariant every proposal, standing in ledger.standings {
      if withdrawn.has(proposal) { standing is :out }
    }

    invariant within_caps(election, nominees)
    invariant within_caps(election, keeping + newcomers(nominees, keeping))
    invariant keeping.size + newcomers(nominees, keeping).size <= places
    invariant every stage in stages { stage.tally.accounts_for(election.ballots.size) }
    invariant every stage in stages { stage.tally.is_split_by(stage.standings) }
    invariant every stage in stages {
      one_vote_each(stage.tally.parcels, election.ballots.size, stage.tally.per_vote.value())
    }

    invariant every stage in stages { respects_conflicts(election, stage.tally) }
    invariant every stage in stages {
      go_to_best_choices(stage.tally.parcels, rankings, stage.standings)
    }

    invariant winners_keep_quota(stages, rules.quota)
    invariant every stage in stages {
      if stage.event is :exceeded_quota(choice, _) { ledger.retains(choice.proposal, rules.quota) }
    }

    invariant if event is :exceeded_quota(choice, _) {
      ledger.retains(choice.proposal, rules.quota)
        and stages.last() is some(last)
        and last.tally.gives_more(choice.proposal, rules.quota)
    }

    invariant every stage in stages { blames_full_groups(election, nominees, stage.event) }
    invariant blames_full_groups(election, nominees, event)
    invariant shows_nominees(ledger.standings, nominees)
    invariant if stages.last() is some(last) {
      is_unbroken(stages, election.proposals.size, withdrawn)
        and is_open(event, last.standings)
        and takes_effect(event, last.standings, ledger.standings)
    } else {
      is_start(event, ledger.standings, election.proposals.size, withdrawn)
    }

    invariant nominees
      == stages.filter_map(stage => stage.event.nominee())
        + if event.nominee() is some(nominee) { [nominee] } else { [] }

    stage = Stage { event, standings: copy ledger.standings, tally: ledger.tally() }
    order.add_stage(stage.tally.held, stage.standings)
    stages.push(stage)
    if nominees.size == places { break }

    event = rules.next_event(stage, order, nominees)
    apply(edit ledger, event)
    proof makes_progress(event, stage.standings, ledger.standings)
    if event.nominee() is some(nominee) { nominees.push(nominee) }
  }

  proof audit.fills_kept_places(election, withdrawn, keeping, nominees)
  prove nominees == nominated_in(stages)
  prove can_stand(election, withdrawn, nominees)
  prove audit.is_droop_quota(rules.quota, rankings, withdrawn, nominees.size)
  Count { nominees, quota: rules.quota, stages }
}

// What stays the same throughout a count.
type Rules { election: read Election, lookahead: Lookahead, quota: Fraction }

// Each event takes a proposal out of the running, and keeps a best list of nominees possible.
fn Rules.next_event(self, stage: Stage, order: Order, nominees: [Position]) -> Event {
  claim is_open(result, stage.standings)
  claim blames_full_groups(@election, nominees, result)
  claim if result is :exceeded_quota(choice, share) {
    stage.tally.gives_more(choice.proposal, @quota)
      and would_leave(stage.tally.parcels, stage.tally.per_vote, choice.proposal, share, @quota)
  }

  claim if result.nominee() is some(nominee) and within_caps(@election, nominees) {
    within_caps(@election, nominees + [nominee])
  }

  claim if result.nominee() is some(nominee) and not @lookahead.keeping.has(nominee) {
    @lookahead.has_room(nominees, nominee)
  }

  continuing = order.strongest_first(stage.standings)
  capped = continuing.filter_map(proposal => {
    Capped { proposal, by: try limits.full_group(@election, nominees, proposal) }
  })

  if not capped.is_empty() { return :capped(capped) }

  blocked = harmful_among(continuing, @lookahead.harms(nominees, continuing, :nominated))
  if not blocked.is_empty() { return :blocked(blocked) }

  leader = order.first_of(continuing)
  if stage.tally.surplus_share(leader.proposal, @quota) is some(share) {
    return :exceeded_quota(leader, share)
  }

  if nominees.size + continuing.size == @lookahead.places { return :unopposed(leader.proposal) }
  elimination(continuing.reversed(), order, @lookahead.harms(nominees, continuing, :out))
}

// Eliminates the weakest proposal that isn't needed.
fn elimination(weakest_first: [Position], order: Order, harms: [Harm?]) -> Event {
  at = weakest_first.find_where(proposal => harms[proposal] is none)
    else panic("more proposals are continuing than the places need")
  :eliminated(order.first_of(weakest_first[at..]), harmful_among(weakest_first[..at], harms))
}

fn harmful_among(proposals: [Position], harms: [Harm?]) -> List<Harmful> {
  proposals.filter_map(proposal => Harmful { proposal, harm: try harms[proposal] })
}

fn apply(edit ledger: Ledger, event: Event) {
  // An earlier nominee keeps its votes, and a new one keeps what its surplus leaves.
  claim every votes: Fraction {
    every proposal in 0..ledger.standings.size {
      if is_open(event, old ledger.standings) and (old ledger).retains(proposal, votes) {
        ledger.retains(proposal, votes)
      }
    }
  }

  claim every votes: Fraction {
    if event is :exceeded_quota(choice, share)
        and would_leave(old ledger.parcels, old ledger.per_vote, choice.proposal, share, votes) {
      ledger.retains(choice.proposal, votes)
    }
  }

  claim takes_effect(event, old ledger.standings, ledger.standings)
  claim ledger.rankings == old ledger.rankings

  match event {
    :first_preferences => {}
    :exceeded_quota(choice, share) => {
      ledger.nominate(choice.proposal)
      ledger.pass_on_surplus(choice.proposal, share)
    }
    :unopposed(proposal) => ledger.nominate(proposal)
    :capped(capped) => ledger.exclude(capped.map(each => each.proposal))
    :blocked(blocked) => ledger.exclude(blocked.map(each => each.proposal))
    :eliminated(choice, _) => ledger.exclude([choice.proposal])
  }
}

pub fn Event.nominee(self) -> Position? {
  match self {
    :exceeded_quota(choice, _) => choice.proposal
    :unopposed(proposal) => proposal
    :first_preferences | :capped(_) | :blocked(_) | :eliminated(_, _) => none
  }
}

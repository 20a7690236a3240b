// Turns the ballots as they were cast into the rankings that are counted.
import ./election { Ballot, Conflict, Election, Name, Position, Refusal }

// Proposals, best first.
pub type Ranking = List<Position>

// The reviewer who cast this ballot declared no conflict with this proposal.
pub spec fn is_free_of_conflict(election: Election, ballot: Ballot, proposal: Int) -> Bool {
  0 <= proposal < election.proposals.size and every conflict in election.conflicts {
    conflict.reviewer != ballot.reviewer or conflict.proposal != election.proposals[proposal].id
  }
}

// There's a ranking for each ballot, and none has a proposal that its reviewer has a conflict with.
pub spec fn are_free_of_conflict(election: Election, rankings: [Ranking]) -> Bool {
  rankings.size == election.ballots.size and every at, ranking in rankings {
    every proposal in ranking {
      is_free_of_conflict(election, election.ballots[at], proposal)
    }
  }
}

// Some reviewer who's free to vote for this proposal ranked it.
pub spec fn is_ranked(election: Election, proposal: Int) -> Bool {
  any ballot in election.ballots {
    is_free_of_conflict(election, ballot, proposal)
      and ballot.ranking.has(election.proposals[proposal].id)
  }
}

spec fn has_conflict(election: Election, reviewer: Name, id: Name) -> Bool {
  any conflict in election.conflicts { conflict.reviewer == reviewer and conflict.proposal == id }
}

// All of the ids that the reviewer has no conflict with, in the order that they were written.
spec fn usable(election: Election, reviewer: Name, ids: [Name]) -> [Name] {
  ids.filter(id => not has_conflict(election, reviewer, id))
}

// Some reviewer ranked a proposal that they may vote for, and that didn't withdraw before the
// count.
pub spec fn has_usable_preference(election: Election) -> Bool {
  any ballot in election.ballots {
    any id in usable(election, ballot.reviewer, ballot.ranking) {
      not election.withdrawn_before_count.has(id)
    }
  }
}

// The ranking has the proposals with these ids, in the same order.
pub spec fn has_ids(election: Election, ranking: [Position], ids: [Name]) -> Bool {
  ranking.size == ids.size and every rank, proposal in ranking {
    proposal < election.proposals.size and election.proposals[proposal].id == ids[rank]
  }
}

// Each ranking is its ballot with the conflicts struck out, and with nothing else changed.
spec fn match_ballots(election: Election, rankings: [Ranking]) -> Bool {
  every at, ranking in rankings {
    election.ballots.get(at) is some(ballot)
      and has_ids(election, ranking, usable(election, ballot.reviewer, ballot.ranking))
  }
}

// Returns a ranking for each ballot of a validated election. A preference for a proposal that the
// reviewer has a conflict with is removed, and the later ones move up.
pub fn without_conflicts(election: Election) -> List<Ranking> {
  claim match_ballots(election, result)
  claim are_free_of_conflict(election, result)

  var positions = Map<Text, Position>()
  for position, proposal in election.proposals {
    invariant every id, at in positions { at < position and election.proposals[at].id == id }

    positions[proposal.id] = position
  }

  conflicts = Set.of(election.conflicts)

  var rankings = List<Ranking>()
  for ballot in election.ballots {
    var ranking = Ranking()
    for rank, id in ballot.ranking {
      invariant has_ids(
        election,
        ranking,
        usable(election, ballot.reviewer, ballot.ranking[..rank]),
      )

      position = positions.get(id) else panic("a validated ballot ranks only declared proposals")
      conflict = Conflict { reviewer: ballot.reviewer, proposal: election.proposals[position].id }
      if not conflicts.has(conflict) { ranking.push(position) }
    }

    rankings.push(ranking)
  }

  rankings
}

// How many preferences `without_conflicts` removed, to leave these rankings.
pub fn removed_preferences(election: Election, rankings: [Ranking]) -> Int {
  election.ballots.sum(ballot => ballot.ranking.size) - rankings.sum(ranking => ranking.size)
}

// Refuses the election unless some ranking has a proposal that hasn't withdrawn.
pub fn insist_on_preference(rankings: [Ranking], withdrawn: [Position]) {
  if rankings.all(ranking => ranking.all(proposal => withdrawn.has(proposal))) {
    fail Refusal.no_preferences
  }
}

// Returns the casting vote of a validated election, or an empty ranking if it has none. The chair's
// conflicts are removed, as any reviewer's are. That changes no tie, since the chair stands aside
// from any that has one. But it means that the count never learns whether the chair ranked a
// conflict, so no slip in the rules for ties could give that away.
pub fn casting_ranking(election: Election) -> Ranking {
  claim if election.casting_vote is some(cast) {
    has_ids(election, result, usable(election, cast.reviewer, cast.ranking))
      and every proposal in result { is_free_of_conflict(election, cast, proposal) }
  } else {
    result.size == 0
  }

  vote = election.casting_vote else return []
  conflicts = Set.of(election.conflicts)
  vote.ranking
    .filter(id => not conflicts.has(Conflict { reviewer: vote.reviewer, proposal: id }))
    .map(id => election.position_of(id))
}

// Returns the proposals that the chair of a validated election has a conflict with, whether or not
// the casting vote ranks them.
pub fn chairs_conflicts(election: Election) -> List<Position> {
  claim if election.is_sound() {
    every proposal in 0..election.proposals.size {
      result.has(proposal)
        == (election.casting_vote is some(cast)
          and not is_free_of_conflict(election, cast, proposal))
    }
  }

  vote = election.casting_vote else return []
  election.conflicts
    .filter(conflict => conflict.reviewer == vote.reviewer)
    .map(conflict => election.position_of(conflict.proposal))
}

// Strikes these proposals out of every ranking, so that later preferences move up.
pub fn without_withdrawn(rankings: [Ranking], withdrawn: [Position]) -> List<Ranking> {
  claim result.count(ranking => ranking.size > 0)
    == rankings.count(ranking => ranking.any(proposal => not withdrawn.has(proposal)))

  struck = Set.of(withdrawn)
  rankings.map(ranking => ranking.filter(proposal => not struck.has(proposal)))
}

// Returns those of the proposals that are in no ranking, in the same order.
pub fn unranked_among(proposals: [Position], rankings: [Ranking]) -> List<Position> {
  proposals.filter(proposal => not rankings.any(ranking => ranking.has(proposal)))
}

// A proposal is left in some ranking just when a reviewer who's free to vote for it ranked it.
pub proof fn keeps_ranked(election: Election, rankings: [Ranking]) {
  require election.is_sound(), rankings.size == election.ballots.size
  require match_ballots(election, rankings)
  claim every proposal in 0..election.proposals.size {
    is_ranked(election, proposal) == rankings.any(ranking => ranking.has(proposal))
  }

  prove election.proposals.all_distinct(proposal => proposal.id)
  prove every at, ballot in election.ballots {
    every proposal in 0..election.proposals.size {
      rankings[at].has(proposal)
        == (is_free_of_conflict(election, ballot, proposal)
          and ballot.ranking.has(election.proposals[proposal].id))
    }
  }
}

// A usable preference is left just when some ranking has a proposal that hasn't withdrawn.
pub proof fn keeps_usable(election: Election, rankings: [Ranking], withdrawn: [Position]) {
  require election.is_sound(), rankings.size == election.ballots.size
  require match_ballots(election, rankings)
  require has_ids(election, withdrawn, election.withdrawn_before_count)
  claim has_usable_preference(election)
    == rankings.any(ranking => ranking.any(proposal => not withdrawn.has(proposal)))

  prove election.proposals.all_distinct(proposal => proposal.id)
  prove every proposal in 0..election.proposals.size {
    withdrawn.has(proposal) == election.withdrawn_before_count.has(election.proposals[proposal].id)
  }
}

// The same rankings are counted whether or not a reviewer ranks a conflict, and wherever they do.
pub proof fn hides_conflicted_preferences(a: Election, b: Election) {
  require a.is_sound(), a.proposals == b.proposals, a.conflicts == b.conflicts
  require a.ballots.size == b.ballots.size
  require every at, ballot in a.ballots {
    usable(a, ballot.reviewer, ballot.ranking)
      == usable(b, b.ballots[at].reviewer, b.ballots[at].ranking)
  }

  claim if without_conflicts(a) returns first and without_conflicts(b) returns second {
    first == second
  }

  if without_conflicts(a) returns first and without_conflicts(b) returns second {
    prove a.proposals.all_distinct(proposal => proposal.id)
    prove every at, ranking in first {
      ranking.size == second[at].size
        and every rank, proposal in ranking { proposal == second[at][rank] }
    }
  }
}

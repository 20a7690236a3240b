// Turns the ballots as they were cast into the rankings that are counted.
import ./election { Ballot, Conflict, Election, Position }

// Proposals, best first.
pub type Ranking = List<Position>

// The reviewer who cast this ballot declared no conflict with this proposal.
pub spec fn is_free_of_conflict(election: Election, ballot: Ballot, proposal: Int) -> Bool {
  0 <= proposal < election.proposals.size and every conflict in election.conflicts {
    conflict.reviewer != ballot.reviewer or conflict.proposal != election.proposals[proposal].id
  }
}

// Returns a ranking for each ballot of a validated election. A preference for a proposal that the
// reviewer has a conflict with is removed, and the later ones move up.
pub fn without_conflicts(election: Election) -> List<Ranking> {
  claim result.size == election.ballots.size
  claim every at, ranking in result {
    every proposal in ranking {
      is_free_of_conflict(election, election.ballots[at], proposal)
    }
  }

  var positions = Map<Text, Position>()
  for position, proposal in election.proposals { positions[proposal.id] = position }
  conflicts = Set.of(election.conflicts)

  var rankings = List<Ranking>()
  for ballot in election.ballots {
    var ranking = Ranking()
    for id in ballot.ranking {
      position = positions.get(id) else panic("a validated ballot ranks only declared proposals")
      conflict = Conflict { reviewer: ballot.reviewer, proposal: election.proposals[position].id }
      if not conflicts.has(conflict) { ranking.push(position) }
    }

    rankings.push(ranking)
  }

  rankings
}

// Short ways to write an election in a test.
import ./election { Ballot, Conflict, Election, Group, Limit, Places, Proposal }

// Each proposal is "ID", "ID DEPARTMENT" or "ID DEPARTMENT STAGE", and its groups have no limits
// unless `caps` or `reserved` names them.
// Each ballot is a number of copies and a ranking, as in "3 A B". The reviewers are r1, r2 and so
// on, in the order of their ballots.
pub fn election_of(
  places: Places,
  proposals: [Str],
  ballots: [Str],
  conflicts: [(Str, Str)] = [],
  caps: [(Str, Limit)] = [],
  reserved: [(Str, Limit)] = [],
) -> Election {
  var election = Election {
    places,
    departments: [],
    proposals: [],
    reviewers: [],
    conflicts: conflicts.map(((reviewer, proposal)) => Conflict { reviewer, proposal }),
    ballots: [],
  }

  for line in proposals {
    words = line.words().list()
    var proposal = Proposal { id: words[0], department: words.get(1) else "general" }
    election.departments.push_unique(group_of(proposal.department, caps, reserved))
    if words.get(2) is some(stage) {
      proposal.career_stage = stage
      election.career_stages.push_unique(group_of(stage, caps, reserved))
    }

    election.proposals.push(proposal)
  }

  for line in ballots {
    words = line.words().list()
    copies = words[0].to_int() else panic("a ballot begins with its number of copies")
    for _ in 0..copies {
      reviewer = "r{election.ballots.size + 1}"
      election.reviewers.push(reviewer)
      election.ballots.push(Ballot { reviewer, ranking: words[1..].map(id => "{id}") })
    }
  }

  election
}

fn group_of(name: Str, caps: [(Str, Limit)], reserved: [(Str, Limit)]) -> Group {
  var group = Group { name }
  for (capped, cap) in caps {
    if capped == name { group.cap = cap }
  }

  for (favored, places) in reserved {
    if favored == name { group.reserved = places }
  }

  group
}

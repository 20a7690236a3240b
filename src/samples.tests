// Short ways to write an election in a test, to change it, and to get its report.
import ./count
import ./election { Ballot, Conflict, Election, Group, Limit, Name, Places, Proposal }
import ./report

const example_json: [u8] = embed "../examples/nineteen-teams.json"

pub fn nineteen_teams() -> Election { Election.from_json(example_json) }

// Each proposal is "ID", "ID DEPARTMENT" or "ID DEPARTMENT STAGE", and its groups have no limits
// unless `caps` or `reserved` names them.
// Each ballot is a number of copies and a ranking, as in "3 A B". The reviewers are r1, r2 and so
// on, in the order of their ballots.
pub fn election_of(
  places: Places,
  proposals: [Str],
  ballots: [Str],
  conflicts: [(Str, Str)] = [],
  caps: [(Str, Limit)] = [],
  reserved: [(Str, Limit)] = [],
) -> Election {
  var election = Election {
    places,
    departments: [],
    proposals: [],
    reviewers: [],
    conflicts: conflicts.map(((reviewer, proposal)) => Conflict { reviewer, proposal }),
    ballots: [],
  }

  for line in proposals {
    words = line.words().list()
    var proposal = Proposal { id: words[0], department: words.get(1) else "general" }
    election.departments.push_unique(group_of(proposal.department, caps, reserved))
    if words.get(2) is some(stage) {
      proposal.career_stage = stage
      election.career_stages.push_unique(group_of(stage, caps, reserved))
    }

    election.proposals.push(proposal)
  }

  for line in ballots {
    words = line.words().list()
    copies = words[0].to_int() else panic("a ballot begins with its number of copies")
    for _ in 0..copies {
      reviewer = "r{election.ballots.size + 1}"
      election.reviewers.push(reviewer)
      election.ballots.push(Ballot { reviewer, ranking: words[1..].map(id => "{id}") })
    }
  }

  election
}

fn group_of(name: Str, caps: [(Str, Limit)], reserved: [(Str, Limit)]) -> Group {
  var group = Group { name }
  for (capped, cap) in caps {
    if capped == name { group.cap = cap }
  }

  for (favored, places) in reserved {
    if favored == name { group.reserved = places }
  }

  group
}

pub fn withdrawing(election: Election, before: [Name] = [], after: [Name] = []) -> Election {
  Election { ..election, withdrawn_before_count: copy before, withdrawn_after_count: copy after }
}

// Gives the chair a casting vote, which is written as "B A".
pub fn casting(election: Election, ranking: Str, chair: Name = "Ann") -> Election {
  var changed = copy election
  changed.reviewers.push_unique(chair)
  changed.casting_vote = Ballot { reviewer: chair, ranking: ranking.words().map(id => "{id}") }
  changed
}

// Renames the proposals, wherever they're named.
pub fn with_ids(election: Election, rename: fn(Str) -> Text) -> Election {
  var changed = copy election
  for edit proposal in changed.proposals { proposal.id = rename(proposal.id) }
  for edit conflict in changed.conflicts { conflict.proposal = rename(conflict.proposal) }
  for edit name in changed.withdrawn_before_count { name = rename(name) }
  for edit name in changed.withdrawn_after_count { name = rename(name) }
  for edit ballot in changed.ballots { ballot.ranking = ballot.ranking.map(name => rename(name)) }
  if edit changed.casting_vote is some(vote) {
    vote.ranking = vote.ranking.map(name => rename(name))
  }

  changed
}

// Renames the departments and the career stages, and retitles the proposals.
pub fn with_other_names(election: Election, rename: fn(Str) -> Text) -> Election {
  var changed = copy election
  for edit group in changed.departments { group.name = rename(group.name) }
  for edit group in changed.career_stages { group.name = rename(group.name) }
  for edit proposal in changed.proposals {
    proposal.title = rename("Title")
    proposal.department = rename(proposal.department)
    if proposal.career_stage is some(stage) { proposal.career_stage = rename(stage) }
  }

  changed
}

pub fn report_of(election: Election, with_alternates: Bool = false) -> Text {
  report.text(election, count.run(election, with_alternates))
}

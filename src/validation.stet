// The checks that an election has to pass before it's counted, and the reasons for refusing one.
//
// Everything that's named has to be declared, and spelled the same each time. Otherwise a slip of
// the pen could hide a conflict, dodge a cap or give a reviewer a second ballot.
part of election

import ./appearance { appearance }

pub table Subject | noun: Str {
  department      | "department"
  career_stage    | "career stage"
  proposal        | "proposal"
  reviewer        | "reviewer"
}

// Why an election can't be counted.
pub type Refusal =
  | declared_twice(subject: Subject, name: Text)
  | undeclared(subject: Subject, name: Text, named_by: Text)
  | no_career_stage(proposal: Text)
  | voted_twice(reviewer: Text)
  | ranked_twice(reviewer: Text, proposal: Text)
  | withdrawn_twice(proposal: Text)
  | casting_vote_ranks_twice(proposal: Text)
  | no_preferences

pub Refusal is Shown {
  fn text(self) -> Text {
    match self {
      :declared_twice(subject, name) => "the {subject.noun} \"{name}\" is declared twice"
      :undeclared(subject, name, named_by) =>
        "{named_by} names the {subject.noun} \"{name}\", which isn't declared"
      :no_career_stage(proposal) => "the proposal \"{proposal}\" has no career stage"
      :voted_twice(reviewer) => "\"{reviewer}\" has more than one ballot"
      :ranked_twice(reviewer, proposal) => "\"{reviewer}\" ranks \"{proposal}\" more than once"
      :withdrawn_twice(proposal) => "the proposal \"{proposal}\" is withdrawn twice"
      :casting_vote_ranks_twice(proposal) => "the casting vote ranks \"{proposal}\" more than once"
      :no_preferences => "no ballot ranks a proposal that its reviewer may vote for"
    }
  }
}

spec fn are_distinct(names: [Name]) -> Bool { names.all_distinct(name => appearance(name)) }

spec fn Election.declares_names_once(self) -> Bool {
  are_distinct(@departments.map(group => group.name))
    and are_distinct(@career_stages.map(group => group.name))
    and are_distinct(@proposals.map(proposal => proposal.id))
    and are_distinct(@reviewers)
}

spec fn Election.has_proposal(self, id: Name) -> Bool {
  @proposals.any(proposal => proposal.id == id)
}

// The proposal is in declared groups, so it can't dodge their caps.
spec fn Election.admits_proposal(self, proposal: Proposal) -> Bool {
  @departments.any(group => group.name == proposal.department)
    and if proposal.career_stage is some(stage) {
      @career_stages.any(group => group.name == stage)
    } else {
      @career_stages.size == 0
    }
}

spec fn Election.admits_ballot(self, ballot: Ballot) -> Bool {
  @reviewers.has(ballot.reviewer)
    and ballot.ranking.all_distinct(id => id)
    and every id in ballot.ranking { @has_proposal(id) }
}

// Every name is declared once and spelled as it was declared, no reviewer votes twice, and no
// proposal withdraws twice.
pub spec fn Election.is_sound(self) -> Bool {
  @declares_names_once()
    and (every proposal in @proposals { @admits_proposal(proposal) })
    and (every conflict in @conflicts {
      @reviewers.has(conflict.reviewer) and @has_proposal(conflict.proposal)
    })
    and (every ballot in @ballots { @admits_ballot(ballot) })
    and @ballots.all_distinct(ballot => ballot.reviewer)
    and (@withdrawn_before_count + @withdrawn_after_count).all_distinct(id => id)
    and (every id in @withdrawn_before_count + @withdrawn_after_count { @has_proposal(id) })
    and if @casting_vote is some(vote) { @admits_ballot(vote) }
}

// Checks each part of the election in turn, and fails with the first Refusal that it finds.
pub fn Election.validate(self) fails Refusal {
  claim succeeds == @is_sound()

  departments = declare(:department, @departments.map(group => group.name))
  career_stages = declare(:career_stage, @career_stages.map(group => group.name))
  proposals = declare(:proposal, @proposals.map(proposal => proposal.id))
  reviewers = declare(:reviewer, @reviewers)

  prove @declares_names_once()
  prove every id: Name { proposals.names.has(id) == @has_proposal(id) }

  check_proposals(@proposals, departments, career_stages)
  check_conflicts(@conflicts, reviewers, proposals)
  check_ballots(@ballots, reviewers, proposals)
  check_withdrawals(@withdrawn_before_count + @withdrawn_after_count, proposals)
  if @casting_vote is some(vote) { check_casting_vote(vote, reviewers, proposals) }
}

fn check_proposals(proposals: [Proposal], departments: Declared, career_stages: Declared) {
  claim succeeds == every proposal in proposals {
    departments.names.has(proposal.department)
      and if proposal.career_stage is some(stage) {
        career_stages.names.has(stage)
      } else {
        career_stages.names.size == 0
      }
  }

  for proposal in proposals {
    named_by = "the proposal \"{proposal.id}\""
    departments.insist_on(proposal.department, named_by)
    if proposal.career_stage is some(stage) {
      career_stages.insist_on(stage, named_by)
    } else if not career_stages.names.is_empty() {
      fail Refusal.no_career_stage(proposal.id)
    }
  }
}

fn check_conflicts(conflicts: [Conflict], reviewers: Declared, proposals: Declared) {
  claim succeeds == every conflict in conflicts {
    reviewers.names.has(conflict.reviewer) and proposals.names.has(conflict.proposal)
  }

  for conflict in conflicts {
    reviewers.insist_on(conflict.reviewer, "a conflict")
    proposals.insist_on(conflict.proposal, "a conflict")
  }
}

fn check_ballots(ballots: [Ballot], reviewers: Declared, proposals: Declared) {
  claim succeeds
    == (ballots.all_distinct(ballot => ballot.reviewer) and every ballot in ballots {
      reviewers.names.has(ballot.reviewer) and proposals.has_each_once(ballot.ranking)
    })

  var voters = Set<Text>()
  for at, ballot in ballots {
    invariant every earlier in 0..at { voters.has(ballots[earlier].reviewer) }
    invariant every voter in voters {
      any earlier in 0..at { ballots[earlier].reviewer == voter }
    }

    reviewers.insist_on(ballot.reviewer, "a ballot")
    if not voters.add(ballot.reviewer) { fail Refusal.voted_twice(ballot.reviewer) }
    proposals.insist_on_each_once(
      ballot.ranking,
      "the ballot of \"{ballot.reviewer}\"",
      id => :ranked_twice(ballot.reviewer, id),
    )
  }
}

fn check_withdrawals(ids: [Name], proposals: Declared) {
  proposals.insist_on_each_once(ids, "a withdrawal", id => :withdrawn_twice(id))
}

fn check_casting_vote(vote: Ballot, reviewers: Declared, proposals: Declared) {
  reviewers.insist_on(vote.reviewer, "the casting vote")
  proposals.insist_on_each_once(
    vote.ranking,
    "the casting vote",
    id => :casting_vote_ranks_twice(id),
  )
}

type Declared { subject: Subject, names: Set<Text> }

// Names with the same appearance count as one name declared twice.
fn declare(subject: Subject, names: [Name]) -> Declared {
  claim succeeds == are_distinct(names)
  claim if succeeds { (result.names.size == 0) == (names.size == 0) }
  claim if succeeds {
    every name: Text { result.names.has(name) == names.any(each => each == name) }
  }

  var keys = Set<Text>(), spellings = Set<Text>()
  for at, name in names {
    invariant every key in keys {
      any earlier in 0..at { appearance(names[earlier]) == key }
    }

    invariant every earlier in 0..at { keys.has(appearance(names[earlier])) }

    if not keys.add(appearance(name)) { fail Refusal.declared_twice(subject, name) }
    spellings.add(name)
  }

  Declared { subject, names: spellings }
}

fn Declared.insist_on(self, name: Str, named_by: Str) {
  if not @names.has(name) { fail Refusal.undeclared(@subject, name, named_by) }
}

// Fails at the first name that isn't declared, or with `twice` at the first that's repeated.
fn Declared.insist_on_each_once(self, names: [Name], named_by: Str, twice: fn(Name) -> Refusal) {
  claim succeeds == @has_each_once(names)

  var seen = Set<Text>()
  for at, name in names {
    invariant names[..at].all_distinct(earlier => earlier)
    invariant every earlier in 0..at { seen.has(names[earlier]) and @names.has(names[earlier]) }
    invariant every each in seen {
      any earlier in 0..at { names[earlier] == each }
    }

    @insist_on(name, named_by)
    if not seen.add(name) { fail twice(name) }
  }
}

spec fn Declared.has_each_once(self, names: [Name]) -> Bool {
  names.all_distinct(name => name) and every name in names { @names.has(name) }
}

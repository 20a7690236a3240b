// What the grants office supplies. validation.stet has the checks that it has to pass.
part validation

import json { Json }

pub type Name = Text where not it.is_blank(), "can't be blank"
pub type Places = Int where it >= 1
pub type Limit = Int where it >= 0

pub data Election {
  places: Places,
  departments: List<Group>,
  career_stages: List<Group> = [],
  proposals: List<Proposal>,  // A tie that nothing else settles goes to the earlier one.
  reviewers: List<Name>,
  conflicts: List<Conflict>,
  ballots: List<Ballot>,
  withdrawn_before_count: List<Name> = [],  // proposals' ids, which ballots and conflicts may name
  withdrawn_after_count: List<Name> = [],  // the same, in the order that they take effect
  casting_vote: Ballot? = none,  // the chair's, which only settles ties that the ballots can't
}

// A department or a career stage. It gets at most `cap` places, and at least `reserved` if it can.
pub data Group { name: Name, cap: Limit? = none, reserved: Limit = 0 }

pub data Proposal { id: Name, title: Text = "", department: Name, career_stage: Name? = none }
pub data Conflict { reviewer: Name, proposal: Name }

// The ranking has proposals' ids, best first. It needn't have them all.
pub data Ballot { reviewer: Name, ranking: List<Name> }

pub Election is Json

// Reads an election from JSON. An unknown field is refused, since it may be a misspelled limit.
pub fn Election.from_json(source: [u8]) -> Election fails json.Error {
  json.decode_strict<Election>(source)
}

// A proposal's position in `Election.proposals`.
pub type Position = Size

// The election has to declare a proposal with this id.
pub fn Election.position_of(self, id: Str) -> Position {
  claim result < @proposals.size and @proposals[result].id == id

  @proposals.find_where(proposal => proposal.id == id) else panic("a validated id is declared")
}

pub fn Election.withdraws(self, id: Name) -> Bool {
  @withdrawn_before_count.has(id) or @withdrawn_after_count.has(id)
}

// The two ways that proposals are grouped. A proposal is in at most one group of each.
pub table Grouping | noun: Str {
  department       | "department"
  career_stage     | "career stage"
}

pub fn Election.groups(self, grouping: Grouping) -> [Group] {
  match grouping {
    :department => @departments
    :career_stage => @career_stages
  }
}

pub fn Proposal.is_in(self, grouping: Grouping, group: Group) -> Bool {
  match grouping {
    :department => @department == group.name
    :career_stage => @career_stage is some(stage) and stage == group.name
  }
}

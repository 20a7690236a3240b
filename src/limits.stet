// Compares the nominees so far with the caps and the reserved places.
import ./election { Election, Group, Grouping, Position, Proposal }

pub data FullGroup { grouping: Grouping, group: Group }

// A group that has fewer nominees than it has reserved places. `proposals` leaves out withdrawn
// ones.
pub data Shortfall { grouping: Grouping, group: Group, nominees: Int, proposals: Int }

// How many of the nominees are in the group. The rules below share no helper with the code.
spec fn places_won(
  election: Election,
  nominees: [Position],
  grouping: Grouping,
  group: Group,
) -> Int {
  nominees.count(
    nominee => election.proposals.get(nominee) is some(proposal)
      and belongs(proposal, grouping, group)
  )
}

spec fn belongs(proposal: Proposal, grouping: Grouping, group: Group) -> Bool {
  match grouping {
    :department => proposal.department == group.name
    :career_stage => proposal.career_stage is some(stage) and stage == group.name
  }
}

spec fn is_declared(election: Election, grouping: Grouping, group: Group) -> Bool {
  match grouping {
    :department => election.departments.has(group)
    :career_stage => election.career_stages.has(group)
  }
}

pub spec fn within_caps(election: Election, nominees: [Position]) -> Bool {
  (every group in election.departments {
    if group.cap is some(cap) { places_won(election, nominees, :department, group) <= cap }
  })
    and every group in election.career_stages {
      if group.cap is some(cap) { places_won(election, nominees, :career_stage, group) <= cap }
    }
}

// Every group that's short of its reserved places is listed, with its true counts, and no other is.
pub spec fn lists_shortfalls(election: Election, nominees: [Position], list: [Shortfall]) -> Bool {
  (every group in election.departments {
    places_won(election, nominees, :department, group) >= group.reserved
      or any item in list { item.grouping is :department and item.group == group }
  })
    and (every group in election.career_stages {
      places_won(election, nominees, :career_stage, group) >= group.reserved
        or any item in list { item.grouping is :career_stage and item.group == group }
    })
    and every item in list {
      is_declared(election, item.grouping, item.group)
        and item.nominees == places_won(election, nominees, item.grouping, item.group)
        and item.nominees < item.group.reserved
        and item.proposals == election.proposals.count(
          proposal => belongs(proposal, item.grouping, item.group)
            and not election.withdrawn_before_count.has(proposal.id)
            and not election.withdrawn_after_count.has(proposal.id)
        )
    }
}

// The group is one of the proposal's, and these nominees have reached its cap.
pub spec fn shuts_out(election: Election, nominees: [Position], full: FullGroup, at: Int) -> Bool {
  is_declared(election, full.grouping, full.group)
    and election.proposals.get(at) is some(proposal)
    and belongs(proposal, full.grouping, full.group)
    and full.group.cap is some(cap)
    and places_won(election, nominees, full.grouping, full.group) >= cap
}

// Returns a group of this proposal's that has reached its cap, if there's one.
pub fn full_group(election: Election, nominees: [Position], proposal: Position) -> FullGroup? {
  claim if result is some(full) { shuts_out(election, nominees, full, proposal) }
  claim if result is none and within_caps(election, nominees) {
    within_caps(election, nominees + [proposal])
  }

  full_in(election, nominees, proposal, :department)
    else full_in(election, nominees, proposal, :career_stage)
}

fn full_in(
  election: Election,
  nominees: [Position],
  proposal: Position,
  grouping: Grouping,
) -> FullGroup? {
  group = try election.groups(grouping).first_where(group => {
    group.cap is some(cap)
      and election.proposals[proposal].is_in(grouping, group)
      and members(election, nominees, grouping, group) >= cap
  })

  FullGroup { grouping, group }
}

fn members(election: Election, nominees: [Position], grouping: Grouping, group: Group) -> Int {
  nominees.count(nominee => election.proposals[nominee].is_in(grouping, group))
}

// Lists the groups whose reserved places these nominees don't fill.
pub fn shortfalls(election: Election, nominees: [Position]) -> List<Shortfall> {
  claim lists_shortfalls(election, nominees, result)

  shortfalls_in(election, nominees, :department) + shortfalls_in(election, nominees, :career_stage)
}

fn shortfalls_in(election: Election, nominees: [Position], grouping: Grouping) -> List<Shortfall> {
  var found = List<Shortfall>()
  for group in election.groups(grouping) {
    filled = members(election, nominees, grouping, group)
    if filled < group.reserved {
      proposals = election.proposals.count(
        proposal => proposal.is_in(grouping, group) and not election.withdraws(proposal.id)
      )
      found.push(Shortfall { grouping, group, nominees: filled, proposals })
    }
  }

  found
}

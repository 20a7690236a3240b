// Looks ahead to the lists of nominees that the count could still end with, so that it never takes
// a step that costs a reserved place or leaves a place empty.
//
// Checking one limit at a time isn't enough, since departments and career stages cross: the only
// early-career proposal left may need its department's last place. So the best list is found as a
// flow of places, from a source through a department, a proposal and a career stage to a sink.
// A cap limits what flows through a group, and only what exceeds its reserved places has a cost.
// The cheapest of the largest flows then fills the most places and the most reserved ones at once.
import graph { Network }
import ./election { Election, Group, Position }
import ./ledger { Standing }

// What nominating or excluding a proposal would do to every list that's still possible. Only a
// recount can unseat a nominee, and the count sees to that one without looking ahead.
pub type Harm = costs_reserved_place | leaves_place_empty | unseats_nominee

// How many places a list fills, and how many reserved ones.
pub data Filled { places: Size, reserved: Int }

// The limits treat all proposals from one department at one career stage alike.
data Cell { department: Size, career_stage: Size }  // These are positions in `groups`.
data Occupancy { nominated: Int = 0, continuing: Int = 0 }

pub type Lookahead {
  pub readonly places: Size,  // as many of the funder's as the proposals and the caps can fill
  groups: List<Group>,        // the departments, and then the career stages
  cells: List<Cell>,
  cell_of: List<Size>,  // for each proposal
  network: Network,  // Each group has a reserved edge and an open one, and then each cell has one.
}

// Each group's node is its position. The source and the sink come after those.
fn source(groups: [Group]) -> Size { groups.size }
fn sink(groups: [Group]) -> Size { groups.size + 1 }

// The election has to be validated. `start` has the standings that the count begins with, but shows
// any proposals that keep their places as nominated.
pub fn Lookahead.new(election: Election, start: [Standing]) -> Lookahead {
  claim result.places <= election.places
  claim result.places >= min(election.places, start.count(standing => standing is :nominated))

  // An election without career stages has its proposals flow through one that has no limits.
  groups = election.departments + election.career_stages + [Group { name: "any career stage" }]

  var cells = List<Cell>(), cell_of = List<Size>()
  for proposal in election.proposals {
    stage = if proposal.career_stage is some(name) {
      position_of(election.career_stages, name)
    } else {
      election.career_stages.size
    }

    cell = Cell {
      department: position_of(election.departments, proposal.department),
      career_stage: election.departments.size + stage,
    }

    cells.push_unique(cell)
    cell_of.push(cells.find(cell) else panic("the cell was just added"))
  }

  var edges = List<(Int, Int)>()
  for group in 0..groups.size {
    is_department = group < election.departments.size
    edge: (Int, Int) = if is_department { (source(groups), group) } else { (group, sink(groups)) }
    edges.grow_by(2, edge)
  }

  for cell in cells { edges.push((cell.department, cell.career_stage)) }
  network = Network.from_edges(groups.size + 2, edges) else panic("every edge joins two nodes")

  // With a place for every proposal, only the caps keep any off the list.
  unlimited = Lookahead { places: cell_of.size, groups, cells, cell_of, network }
  most = unlimited.best(start).places
  Lookahead { ..unlimited, places: min(election.places, most) }
}

fn position_of(groups: [Group], name: Str) -> Size {
  groups.find_where(group => group.name == name) else panic("a validated proposal's groups exist")
}

// What the best list fills, of those that have every nominee and no proposal that's out.
fn Lookahead.best(self, standings: [Standing]) -> Filled { @best_from(@occupancy(standings)) }

// Returns, for each continuing proposal, the harm of giving it the new standing. A harmless change
// has none, and so does a proposal that isn't continuing. To ask about nominating, first exclude
// every proposal that's in a full group.
pub fn Lookahead.harms(self, standings: [Standing], new_standing: Standing) -> List<Harm?> {
  require new_standing is not :continuing

  now = @occupancy(standings)
  best = @best_from(now)
  by_cell = List<Harm?>.filled_by(@cells.size, cell => {
    if now[cell].continuing == 0 { return none }
    var changed = copy now
    changed[cell].continuing -= 1
    if new_standing is :nominated { changed[cell].nominated += 1 }
    harm_between(best, @best_from(changed))
  })

  List<Harm?>.filled_by(standings.size, proposal => {
    if standings[proposal] is :continuing { by_cell[@cell_of[proposal]] } else { none }
  })
}

fn harm_between(before: Filled, after: Filled) -> Harm? {
  if after.reserved < before.reserved { return :costs_reserved_place }
  if after.places < before.places { :leaves_place_empty } else { none }
}

fn Lookahead.occupancy(self, standings: [Standing]) -> List<Occupancy> {
  claim result.sum(cell => cell.nominated) == standings.count(standing => standing is :nominated)

  var cells = List.filled(@cells.size, Occupancy {})
  for proposal, standing in standings {
    edit cell = cells[@cell_of[proposal]]
    match standing {
      :continuing => cell.continuing += 1
      :nominated => cell.nominated += 1
      :out => {}
    }
  }

  cells
}

// Only the places that the nominees haven't taken flow through the network.
fn Lookahead.best_from(self, occupancy: [Occupancy]) -> Filled {
  claim result.places >= occupancy.sum(cell => cell.nominated)

  var taken = List.filled(@groups.size, 0)
  for at, cell in @cells {
    taken[cell.department] += occupancy[at].nominated
    taken[cell.career_stage] += occupancy[at].nominated
  }

  var capacities = List<u32>(), costs = List<u32>()
  for at, group in @groups {
    room = min(group.cap else @places, @places) - taken[at]
    still_reserved = (group.reserved - taken[at]).clamp(0, room)
    capacities.extend([u32(still_reserved), u32(room - still_reserved)])
    costs.extend([0, 1])
  }

  for cell in occupancy {
    capacities.push(u32(cell.continuing))
    costs.push(0)
  }

  nominated = occupancy.sum(cell => cell.nominated)
  flow =
    @network.min_cost_flow(source(@groups), sink(@groups), capacities, costs, @places - nominated)

  var reserved = 0
  for at, group in @groups {
    reserved += min(group.reserved, taken[at]) + flow.edge_flows[2 * at]
  }

  Filled { places: nominated + Size(flow.total), reserved }
}

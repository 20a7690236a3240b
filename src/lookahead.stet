// Looks ahead to the lists of nominees that the count could still end with, so that it never takes
// a step that costs a reserved place or leaves a place empty.
//
// Checking one limit at a time isn't enough, since departments and career stages cross: the only
// early-career proposal left may need its department's last place. So the best list is found as a
// flow of places, from a source through a department, a proposal and a career stage to a sink.
// A cap limits what flows through a group, and only what exceeds its reserved places has a cost.
// The cheapest of the largest flows then fills the most places and the most reserved ones at once.
//
// In a recount, some nominees keep their places. They're *seated* from the start, as any other
// proposal is once it's nominated, and a list is only possible if it has all that are seated.
// `Lookahead.would_unseat` is the rule that protects them.
import graph { Network }
import ./audit { newcomers }
import ./election { Election, Group, Position }
import ./ledger { Standing }
import ./limits { within_caps }

// What nominating or excluding a proposal would do to every list that's still possible. Only a
// recount can unseat a nominee.
pub type Harm = costs_reserved_place | leaves_place_empty | unseats_nominee

// How many places a list fills, and how many reserved ones.
pub data Filled { places: Size, reserved: Int }

// The limits treat all proposals from one department at one career stage alike.
data Cell { department: Size, career_stage: Size }  // These are positions in `groups`.
data Occupancy { seated: Int = 0, continuing: Int = 0 }

pub type Lookahead {
  pub readonly places: Size,  // as many of the funder's as the proposals and the caps can fill
  pub readonly election: read Election,
  pub readonly keeping: [Position],  // the nominees that keep their places
  groups: List<Group>,               // the departments, and then the career stages
  cells: List<Cell>,
  cell_of: List<Size>,  // for each proposal
  is_kept: List<Bool>,  // for each proposal, so that `keeping` needn't be searched
  network: Network,  // Each group has a reserved edge and an open one, and then each cell has one.
}
  claim every proposal, is_kept in @is_kept { is_kept == @keeping.has(proposal) }

// Each group's node is its position. The source and the sink come after those.
fn source(groups: [Group]) -> Size { groups.size }
fn sink(groups: [Group]) -> Size { groups.size + 1 }

// The election has to be validated.
pub fn Lookahead.new(election: Election, withdrawn: [Position], keeping: [Position]) -> Lookahead {
  claim result.election == election and result.keeping == keeping
  claim min(election.places, keeping.size) <= result.places <= election.places

  // An election without career stages has its proposals flow through one that has no limits.
  groups = election.departments + election.career_stages + [Group { name: "any career stage" }]

  var cells = List<Cell>(), cell_of = List<Size>()
  for proposal in election.proposals {
    stage = if proposal.career_stage is some(name) {
      position_of(election.career_stages, name)
    } else {
      election.career_stages.size
    }

    cell = Cell {
      department: position_of(election.departments, proposal.department),
      career_stage: election.departments.size + stage,
    }

    cells.push_unique(cell)
    cell_of.push(cells.find(cell) else panic("the cell was just added"))
  }

  var edges = List<(Int, Int)>()
  for group in 0..groups.size {
    is_department = group < election.departments.size
    edge: (Int, Int) = if is_department { (source(groups), group) } else { (group, sink(groups)) }
    edges.grow_by(2, edge)
  }

  for cell in cells { edges.push((cell.department, cell.career_stage)) }
  network = Network.from_edges(groups.size + 2, edges) else panic("every edge joins two nodes")

  is_kept = List.filled_by(cell_of.size, at => keeping.has(at))
  continuing = List<Position>.filled_by(cell_of.size, at => at).filter(at => not withdrawn.has(at))

  // With a place for every proposal, only the caps keep any off the list.
  unlimited = Lookahead {
    places: cell_of.size,
    election,
    keeping,
    groups,
    cells,
    cell_of,
    is_kept,
    network,
  }

  most = unlimited.best(unlimited.occupancy(keeping, continuing)).places
  Lookahead { ..unlimited, places: min(election.places, most) }
}

fn position_of(groups: [Group], name: Str) -> Size {
  groups.find_where(group => group.name == name) else panic("a validated proposal's groups exist")
}

// Returns, for each proposal, the harm of giving it the new standing. A harmless change has none,
// and so does a proposal that isn't continuing. To ask about nominating, first exclude every
// proposal whose group the nominees have filled.
pub fn Lookahead.harms(
  self,
  nominees: [Position],
  continuing: [Position],
  new_standing: Standing,
) -> List<Harm?> {
  require new_standing is not :continuing

  // Nominating a proposal is only harmless if it keeps its place, or fits beside those that do.
  claim every proposal in continuing {
    if new_standing is :nominated and result[proposal] is none and not @keeping.has(proposal) {
      @has_room(nominees, proposal)
    }
  }

  seated = @keeping + nominees.filter(nominee => not @keeping.has(nominee))
  now = @occupancy(seated, continuing)
  best = @best(now)
  var harms = List<Harm?>.filled(@cell_of.size, none)
  var by_cell = List<Filled?>.filled(@cells.size, none)  // the best after the change, once known
  for proposal in continuing {
    harms[proposal] = if @would_unseat(seated, proposal, new_standing) {
      :unseats_nominee
    } else if @is_kept[proposal] {
      none  // It keeps its place, so every possible list has it already.
    } else {
      cell = @cell_of[proposal]
      after = by_cell[cell] else @best(with_change(now, cell, new_standing))
      by_cell[cell] = after
      harm_between(best, after)
    }
  }

  harms
}

// A nominee that keeps its place can't be excluded, and no other proposal can be nominated unless
// it fits beside all that are seated.
fn Lookahead.would_unseat(
  self,
  seated: [Position],
  proposal: Position,
  new_standing: Standing,
) -> Bool {
  if @is_kept[proposal] { return new_standing is :out }
  new_standing is :nominated
    and (seated.size >= @places or limits.full_group(@election, seated, proposal) is not none)
}

// The proposal fits beside the nominees and those that keep their places.
pub spec fn Lookahead.has_room(self, nominees: [Position], proposal: Position) -> Bool {
  seated = @keeping + newcomers(nominees, @keeping)
  seated.size < @places
    and if within_caps(@election, seated) { within_caps(@election, seated + [proposal]) }
}

fn harm_between(before: Filled, after: Filled) -> Harm? {
  if after.reserved < before.reserved { return :costs_reserved_place }
  if after.places < before.places { :leaves_place_empty } else { none }
}

fn Lookahead.occupancy(self, seated: [Position], continuing: [Position]) -> List<Occupancy> {
  claim result.sum(cell => cell.seated) == seated.size

  var cells = List.filled(@cells.size, Occupancy {})
  for proposal in seated { cells[@cell_of[proposal]].seated += 1 }
  for proposal in continuing {
    if not @is_kept[proposal] { cells[@cell_of[proposal]].continuing += 1 }
  }

  cells
}

// The occupancy once one of this cell's continuing proposals has the new standing.
fn with_change(now: [Occupancy], cell: Size, new_standing: Standing) -> List<Occupancy> {
  var changed = copy now
  changed[cell].continuing -= 1
  if new_standing is :nominated { changed[cell].seated += 1 }
  changed
}

// What the best possible list fills. Only the places that aren't taken flow through the network.
fn Lookahead.best(self, occupancy: [Occupancy]) -> Filled {
  claim result.places >= occupancy.sum(cell => cell.seated)

  var taken = List.filled(@groups.size, 0)
  for at, cell in @cells {
    taken[cell.department] += occupancy[at].seated
    taken[cell.career_stage] += occupancy[at].seated
  }

  var capacities = List<u32>(), costs = List<u32>()
  for at, group in @groups {
    room = min(group.cap else @places, @places) - taken[at]
    still_reserved = (group.reserved - taken[at]).clamp(0, room)
    capacities.extend([u32(still_reserved), u32(room - still_reserved)])
    costs.extend([0, 1])
  }

  for cell in occupancy {
    capacities.push(u32(cell.continuing))
    costs.push(0)
  }

  seated = occupancy.sum(cell => cell.seated)
  flow = @network.min_cost_flow(source(@groups), sink(@groups), capacities, costs, @places - seated)

  var reserved = 0
  for at, group in @groups {
    reserved += min(group.reserved, taken[at]) + flow.edge_flows[2 * at]
  }

  Filled { places: seated + Size(flow.total), reserved }
}

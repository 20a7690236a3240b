// Puts the proposals in order of strength, and says how a tie between them was settled.
//
// More votes come first. A tie goes to the proposal that was ahead at the latest stage where they
// differed, then to the one with more second preferences, third preferences and so on, then to the
// one that the casting vote prefers, and last to the one that's listed first.
import big { Nat }
import ./ballots { Ranking }
import ./election { Position }

// Stages are numbered from 1.
pub type Tiebreak = earlier_stage(Int) | later_preferences | casting_vote | list_order

// `settled_by` is the rule that separated the chosen proposal from each of these rivals.
pub data Tie { rivals: List<Position>, settled_by: Tiebreak }

// The ties are in the order that their rules were applied.
pub data Choice { proposal: Position, ties: List<Tie> = [] }

pub type Order {
  pub readonly strongest_first: List<Position>,
  preferences: List<List<Int>>,   // how many ballots rank each proposal first, second and so on
  casting_ranks: List<Int>,       // each proposal's, with all that are left out equal last
  history: List<List<Nat>> = [],  // what each proposal held at each stage
}

pub fn Order.new(rankings: [Ranking], casting_vote: [Position], proposal_count: Size) -> Order {
  depth = rankings.map(ranking => ranking.size).max() else 0
  var preferences = List.filled(proposal_count, List.filled(depth, 0))
  for ranking in rankings {
    for rank, proposal in ranking { preferences[proposal][rank] += 1 }
  }

  casting_ranks = List<Int>.filled_by(
    proposal_count,
    proposal => casting_vote.find(proposal) else casting_vote.size,
  )

  // The sorts are stable, so later preferences outrank the casting vote, which outranks the list.
  var strongest_first = List<Position>()
  for proposal in 0..proposal_count { strongest_first.push(proposal) }
  strongest_first.sort_with((a, b) => casting_ranks[a] < casting_ranks[b])
  strongest_first.sort_with((a, b) => preferences[a] > preferences[b])
  Order { strongest_first, preferences, casting_ranks }
}

// The sort is stable, so proposals that are level keep their order from the stage before.
pub fn Order.add_stage(edit self, held: [Nat]) {
  @strongest_first.sort_with((a, b) => held[a].compare(held[b]) > 0)
  @history.push(copy held)
}

// Chooses the first of the candidates, which are in this order or in its reverse.
pub fn Order.first_of(self, candidates: [Position]) -> Choice {
  require not candidates.is_empty()

  proposal = candidates[0]
  latest = @history.last() else panic("a choice follows a stage")
  rivals = candidates[1..].filter(rival => latest[rival] == latest[proposal])

  // The farther away a rival is in the order, the earlier the rule that separates it.
  by_rule = rivals.reversed().group_by(rival => @tiebreak(proposal, rival))
  ties = by_rule.map((settled_by, separated) => Tie { rivals: separated.sorted(), settled_by })
  Choice { proposal, ties }
}

fn Order.tiebreak(self, a: Position, b: Position) -> Tiebreak {
  if @history.find_last_where(held => held[a] != held[b]) is some(at) {
    return :earlier_stage(at + 1)
  }

  if @preferences[a] != @preferences[b] { return :later_preferences }
  if @casting_ranks[a] != @casting_ranks[b] { :casting_vote } else { :list_order }
}

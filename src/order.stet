// Puts the proposals in order of strength, and says how a tie between them was settled.
//
// More votes come first. A tie goes to the proposal that was ahead at the latest stage where they
// differed, then to the one with more second preferences, third preferences and so on, then to the
// one that the casting vote prefers, and last to the one that's listed first.
import big { Nat }
import ./ballots { Ranking }
import ./election { Position }

// Stages are numbered from 1.
pub type Tiebreak = earlier_stage(Int) | later_preferences | casting_vote | list_order

// `settled_by` is the rule that separated the chosen proposal from each of these rivals.
pub data Tie { rivals: List<Position>, settled_by: Tiebreak }

// The ties are in the order that their rules were applied.
pub data Choice { proposal: Position, ties: List<Tie> = [] }

pub type Order {
  pub readonly strongest_first: List<Position>,
  preferences: List<List<Int>>,   // how many ballots rank each proposal first, second and so on
  casting_ranks: List<Int>,       // each proposal's, with all that are left out equal last
  history: List<List<Nat>> = [],  // what each proposal held at each stage
}
  claim every proposal in @strongest_first { proposal < @preferences.size }

  // No rule ever overrules one that comes before it.
  claim every later, b in @strongest_first {
    every earlier in 0..later { @is_stronger(@strongest_first[earlier], b) }
  }

// The first rule that separates the two proposals favors `a`.
spec fn Order.is_stronger(self, a: Int, b: Int) -> Bool {
  if lead(@history, a, b) != 0 { return lead(@history, a, b) > 0 }
  if min(a, b) < 0 or max(a, b) >= min(@preferences.size, @casting_ranks.size) { return false }
  if @preferences[a] != @preferences[b] { return @preferences[a] > @preferences[b] }
  if @casting_ranks[a] != @casting_ranks[b] { return @casting_ranks[a] < @casting_ranks[b] }
  a < b
}

// How far `a` was ahead of `b` at the latest stage where they differed, or 0 if they never did.
spec fn lead(history: [List<Nat>], a: Int, b: Int) -> Int {
  held = history.last() else return 0
  ahead = amount(held, a) - amount(held, b)
  if ahead != 0 { ahead } else { lead(history[..history.size - 1], a, b) }
}

spec fn amount(held: [Nat], proposal: Int) -> Int {
  if held.get(proposal) is some(units) { units.value() } else { 0 }
}

pub fn Order.new(rankings: [Ranking], casting_vote: [Position], proposal_count: Size) -> Order {
  // The casting vote prefers `a` just when it ranks `a`, and doesn't rank `b` as high.
  claim every a, rank_of_a in result.casting_ranks {
    every b, rank_of_b in result.casting_ranks {
      (rank_of_a < rank_of_b)
        == (casting_vote.find(a) is some(at) and not casting_vote[..at + 1].has(b))
    }
  }

  depth = rankings.map(ranking => ranking.size).max() else 0
  var preferences = List.filled(proposal_count, List.filled(depth, 0))
  for ranking in rankings {
    for rank, proposal in ranking { preferences[proposal][rank] += 1 }
  }

  casting_ranks = List<Int>.filled_by(
    proposal_count,
    proposal => casting_vote.find(proposal) else casting_vote.size,
  )

  // The sorts are stable, so later preferences outrank the casting vote, which outranks the list.
  var strongest_first = List<Position>()
  for proposal in 0..proposal_count {
    invariant strongest_first.size == proposal and every at, each in strongest_first { each == at }

    strongest_first.push(proposal)
  }

  strongest_first.sort_with((a, b) => casting_ranks[a] < casting_ranks[b])
  prove every each in strongest_first { each < proposal_count }
  prove is_strict_weak_order(strongest_first, (a, b) => preferences[a] > preferences[b])
  strongest_first.sort_with((a, b) => preferences[a] > preferences[b])
  Order { strongest_first, preferences, casting_ranks }
}

// The sort is stable, so proposals that are level keep their order from the stage before.
pub fn Order.add_stage(edit self, held: [Nat]) {
  require held.size == @preferences.size

  @strongest_first.sort_with((a, b) => held[a].compare(held[b]) > 0)
  @history.push(copy held)
}

// Chooses the first of the candidates, which are in this order or in its reverse.
pub fn Order.first_of(self, candidates: [Position]) -> Choice {
  require not candidates.is_empty()

  proposal = candidates[0]
  latest = @history.last() else panic("a choice follows a stage")
  rivals = candidates[1..].filter(rival => latest[rival] == latest[proposal])

  // The farther away a rival is in the order, the earlier the rule that separates it.
  by_rule = rivals.reversed().group_by(rival => @tiebreak(proposal, rival))
  ties = by_rule.map((settled_by, separated) => Tie { rivals: separated.sorted(), settled_by })
  Choice { proposal, ties }
}

fn Order.tiebreak(self, a: Position, b: Position) -> Tiebreak {
  if @history.find_last_where(held => held[a] != held[b]) is some(at) {
    return :earlier_stage(at + 1)
  }

  if @preferences[a] != @preferences[b] { return :later_preferences }
  if @casting_ranks[a] != @casting_ranks[b] { :casting_vote } else { :list_order }
}

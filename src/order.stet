// Puts the proposals in order of strength, and says how a tie between them was settled.
//
// More votes come first. A tie goes to the proposal that was ahead at the latest stage where they
// differed, then to the one with more second preferences, third preferences and so on, then to the
// one that the casting vote prefers, and last to the one that's listed first. The chair stands
// aside from a tie while any proposal in it that they have a conflict with is continuing.
import big { Nat }
import ./ballots { Ranking }
import ./election { Position }
import ./ledger { Standing }

// Stages are numbered from 1.
pub type Tiebreak = earlier_stage(Int) | later_preferences | casting_vote | list_order

// `settled_by` is the rule that separated the chosen proposal from each of these rivals.
pub data Tie { rivals: List<Position>, settled_by: Tiebreak }

// The ties are in the order that their rules were applied.
pub data Choice { proposal: Position, ties: List<Tie> = [] }

pub type Order {
  pub readonly strongest_first: List<Position> = [],
  preferences: List<List<Int>>,   // how many ballots rank each proposal first, second and so on
  history: List<List<Int>> = [],  // at each stage, how many proposals had fewer votes than each
  levels: List<Int>,              // how many the ballots put below each, so a tie shares one level
  casting_ranks: List<Int>,       // each proposal's, with all that are left out equal last
  conflicts: List<Position>,      // the chair's, less any that are nominated or out
  ranks_in_force: List<Int>,      // the casting ranks, but all equal where the chair stands aside
}
  claim @levels.size == @preferences.size == @casting_ranks.size == @ranks_in_force.size
  claim every proposal in @strongest_first { proposal < @levels.size }
  claim every proposal in @conflicts { proposal < @levels.size }
  claim every a, level_of_a in @levels {
    every b, level_of_b in @levels { (level_of_a > level_of_b) == @ballots_favor(a, b) }
  }

  claim every proposal, rank in @ranks_in_force {
    rank == if @is_tied_with_conflict(proposal) { 0 } else { @casting_ranks[proposal] }
  }

  // No rule ever overrules one that comes before it.
  claim every later, b in @strongest_first {
    every earlier in 0..later { @is_stronger(@strongest_first[earlier], b) }
  }

// The first rule that separates the two proposals favors `a`.
spec fn Order.is_stronger(self, a: Int, b: Int) -> Bool {
  if not @are_tied(a, b) { return @ballots_favor(a, b) }
  if min(a, b) < 0 or max(a, b) >= @casting_ranks.size { return false }
  if @is_tied_with_conflict(a) or @casting_ranks[a] == @casting_ranks[b] { return a < b }
  @casting_ranks[a] < @casting_ranks[b]
}

// The votes, an earlier stage or later preferences put `a` above `b`.
spec fn Order.ballots_favor(self, a: Int, b: Int) -> Bool {
  if lead(@history, a, b) != 0 { return lead(@history, a, b) > 0 }
  0 <= min(a, b) and max(a, b) < @preferences.size and @preferences[a] > @preferences[b]
}

spec fn Order.are_tied(self, a: Int, b: Int) -> Bool {
  not @ballots_favor(a, b) and not @ballots_favor(b, a)
}

// The proposal's tie has a continuing conflict of the chair's, which may be the proposal itself.
spec fn Order.is_tied_with_conflict(self, proposal: Int) -> Bool {
  any conflict in @conflicts { @are_tied(proposal, conflict) }
}

// How many levels `a` was ahead of `b` at the latest stage where they differed, or 0 if they never
// did.
spec fn lead(history: [List<Int>], a: Int, b: Int) -> Int {
  by_votes = history.last() else return 0
  ahead = (by_votes.get(a) else 0) - (by_votes.get(b) else 0)
  if ahead != 0 { ahead } else { lead(history[..history.size - 1], a, b) }
}

// A proposal has a higher level just when it holds more votes.
spec fn are_levels_of(levels: [Int], held: [Nat]) -> Bool {
  levels.size == held.size and every a, votes_of_a in held {
    every b, votes_of_b in held {
      (levels[a] > levels[b]) == (votes_of_a.value() > votes_of_b.value())
    }
  }
}

pub fn Order.new(
  rankings: [Ranking],
  casting_vote: [Position],
  chairs_conflicts: [Position],
  proposal_count: Size,
) -> Order {
  claim result.conflicts == chairs_conflicts

  // The casting vote prefers `a` just when it ranks `a`, and doesn't rank `b` as high.
  claim every a, rank_of_a in result.casting_ranks {
    every b, rank_of_b in result.casting_ranks {
      (rank_of_a < rank_of_b)
        == (casting_vote.find(a) is some(at) and not casting_vote[..at + 1].has(b))
    }
  }

  depth = rankings.map(ranking => ranking.size).max() else 0
  var preferences = List.filled(proposal_count, List.filled(depth, 0))
  for ranking in rankings {
    for rank, proposal in ranking { preferences[proposal][rank] += 1 }
  }

  casting_ranks = List<Int>.filled_by(
    proposal_count,
    proposal => casting_vote.find(proposal) else casting_vote.size,
  )

  levels = levels_of(preferences)
  ranks_in_force = standing_aside(casting_ranks, levels, chairs_conflicts)
  Order { preferences, levels, casting_ranks, conflicts: copy chairs_conflicts, ranks_in_force }
}

pub fn Order.add_stage(edit self, held: [Nat], standings: [Standing]) {
  require held.size == @preferences.size, standings.size == held.size
  claim @conflicts == (old @conflicts).filter(proposal => standings[proposal] is :continuing)
  claim @history.last() is some(latest)
    and @history == old @history + [latest]
    and are_levels_of(latest, held)

  // Proposals with equal votes keep their order from the stage before.
  by_votes = levels_of_votes(held)
  @levels =
    levels_of(List.filled_by(held.size, proposal => (by_votes[proposal], @levels[proposal])))
  @history.push(by_votes)
  prove every a, level_of_a in @levels {
    every b, level_of_b in @levels { (level_of_a > level_of_b) == @ballots_favor(a, b) }
  }

  @conflicts.retain(proposal => standings[proposal] is :continuing)
  @ranks_in_force = standing_aside(@casting_ranks, @levels, @conflicts)
  prove every proposal, rank in @ranks_in_force {
    rank == if @is_tied_with_conflict(proposal) { 0 } else { @casting_ranks[proposal] }
  }

  // The sorts are stable, so the ballots outrank the casting vote, which outranks the list.
  var sorted = List<Position>.filled_by(held.size, proposal => proposal)
  prove every at, each in sorted { each == at }
  sorted.sort_with((a, b) => @ranks_in_force[a] < @ranks_in_force[b])
  prove every each in sorted { each < held.size }
  sorted.sort_with((a, b) => @levels[a] > @levels[b])
  @strongest_first = sorted
}

// Ranks all of a tie's proposals equally if any of them is among the conflicts.
fn standing_aside(ranks: [Int], levels: [Int], conflicts: [Position]) -> List<Int> {
  claim result.size == ranks.size
  claim every proposal, rank in result {
    is_conflicted = conflicts.any(conflict => levels.get(conflict) == levels.get(proposal))
    rank == if is_conflicted { 0 } else { ranks[proposal] }
  }

  conflicted = Set.of(conflicts.map(conflict => levels[conflict]))
  List.filled_by(ranks.size, at => if conflicted.has(levels[at]) { 0 } else { ranks[at] })
}

// For each key, returns how many are smaller.
fn levels_of<K: Ordered + Copy>(keys: [K]) -> List<Int> {
  claim result.size == keys.size
  claim every a, key_of_a in keys {
    every b, key_of_b in keys { (result[a] > result[b]) == (key_of_a > key_of_b) }
  }

  sorted = keys.sorted()
  prove every key in keys { sorted.is_partitioned(other => other < key) }
  levels = keys.map(key => sorted.partition_point(other => other < key))
  prove every a, level in levels {
    every at, other in sorted { (at < level) == (other < keys[a]) }
  }

  prove every a, level in levels { level < sorted.size and not (sorted[level] < keys[a]) }
  levels
}

// The same for amounts of votes, which have no `<`.
fn levels_of_votes(held: [Nat]) -> List<Int> {
  claim are_levels_of(result, held)

  var sorted = copy held
  sorted.sort_with((a, b) => a.compare(b) < 0)
  levels = held.map(votes => sorted.partition_point(other => other.compare(votes) < 0))
  prove every a, level in levels {
    every at, other in sorted { (at < level) == (other.value() < held[a].value()) }
  }

  prove every a, level in levels {
    level < sorted.size and sorted[level].value() >= held[a].value()
  }

  levels
}

// Chooses the first of the candidates, which are in this order or in its reverse.
pub fn Order.first_of(self, candidates: [Position]) -> Choice {
  require not candidates.is_empty()

  proposal = candidates[0]
  latest = @history.last() else panic("a choice follows a stage")
  rivals = candidates[1..].filter(rival => latest[rival] == latest[proposal])

  // The farther away a rival is in the order, the earlier the rule that separates it.
  by_rule = rivals.reversed().group_by(rival => @tiebreak(proposal, rival))
  ties = by_rule.map((settled_by, separated) => Tie { rivals: separated.sorted(), settled_by })
  Choice { proposal, ties }
}

fn Order.tiebreak(self, a: Position, b: Position) -> Tiebreak {
  // The casting vote is never the reason in a tie that has a conflict of the chair's.
  claim if result is :casting_vote { @are_tied(a, b) and not @is_tied_with_conflict(a) }

  if @levels[a] != @levels[b] {
    at = @history.find_last_where(stage => stage[a] != stage[b]) else return :later_preferences
    return :earlier_stage(at + 1)
  }

  if @ranks_in_force[a] != @ranks_in_force[b] { :casting_vote } else { :list_order }
}

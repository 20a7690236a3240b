// Puts the proposals in order of strength, and says how a tie between them was settled.
//
// The first of these rules that separates two proposals says which is the stronger:
//
// 1. It has more votes.
// 2. It had more votes at the latest stage where they differed.
// 3. It has more second preferences, or else more third preferences, and so on.
// 4. The casting vote prefers it. The chair stands aside from a tie while any proposal in it that
//    they have a conflict with is continuing.
// 5. It's listed first.
import big { Nat }
import ./ballots { Ranking }
import ./election { Position }
import ./ledger { Standing }

// Stages are numbered from 1.
pub type Tiebreak = earlier_stage(Int) | later_preferences | casting_vote | list_order

// `settled_by` is the rule that separated the chosen proposal from each of these rivals.
pub data Tie { rivals: List<Position>, settled_by: Tiebreak }

// The ties are in the order that their rules were applied.
pub data Choice { proposal: Position, ties: List<Tie> = [] }

// For each proposal, how many are below it by some measure. So equal proposals share a level.
type Levels = List<Int>

pub type Order {
  by_votes: List<Levels> = [],       // at each stage, by that stage's votes alone
  by_ballots: Levels,                // by rules 1 to 3 together, so a tie shares one level
  casting_ranks: List<Int>,          // each proposal's, with all that are left out equal last
  chairs_conflicts: List<Position>,  // less any that are nominated or out
  stands_aside: List<Bool>,          // whether the chair does, from each proposal's tie

  // How many ballots rank each proposal first, second and so on. Only the claims need it.
  preferences: ProofOnly<List<List<Int>>>,
}
  claim @by_ballots.size == @preferences.size == @casting_ranks.size == @stands_aside.size
  claim every proposal in @chairs_conflicts { proposal < @by_ballots.size }
  claim every a, level_of_a in @by_ballots {
    every b, level_of_b in @by_ballots { (level_of_a > level_of_b) == @ballots_favor(a, b) }
  }

  claim every proposal, is_aside in @stands_aside { is_aside == @is_tied_with_conflict(proposal) }

pub fn Order.new(
  rankings: [Ranking],
  casting_vote: [Position],
  chairs_conflicts: [Position],
  proposal_count: Size,
) -> Order {
  claim result.chairs_conflicts == chairs_conflicts

  // The casting vote prefers `a` just when it ranks `a`, and doesn't rank `b` as high.
  claim every a, rank_of_a in result.casting_ranks {
    every b, rank_of_b in result.casting_ranks {
      (rank_of_a < rank_of_b)
        == (casting_vote.find(a) is some(at) and not casting_vote[..at + 1].has(b))
    }
  }

  depth = rankings.map(ranking => ranking.size).max() else 0
  var preferences = List.filled(proposal_count, List.filled(depth, 0))
  for ranking in rankings {
    for rank, proposal in ranking { preferences[proposal][rank] += 1 }
  }

  casting_ranks = List<Int>.filled_by(
    proposal_count,
    proposal => casting_vote.find(proposal) else casting_vote.size,
  )

  // With no stage yet, the ballots can only speak by rule 3.
  by_ballots = levels_of(preferences, (a, b) => a < b)
  stands_aside = tied_with(chairs_conflicts, by_ballots)
  Order {
    by_ballots,
    casting_ranks,
    chairs_conflicts: copy chairs_conflicts,
    stands_aside,
    preferences: proof_only(preferences),
  }
}

pub fn Order.add_stage(edit self, held: [Nat], standings: [Standing]) {
  require held.size == @by_ballots.size, standings.size == held.size
  claim @chairs_conflicts
    == (old @chairs_conflicts).filter(proposal => standings[proposal] is :continuing)
  claim @by_votes.last() is some(latest)
    and @by_votes == old @by_votes + [latest]
    and are_levels_of(latest, held)

  // The new votes are rule 1. Where they're equal, the stage before has applied rules 2 and 3.
  latest = levels_of(held, (a, b) => a.compare(b) < 0)
  keys = List.filled_by(held.size, proposal => (latest[proposal], @by_ballots[proposal]))
  @by_ballots = levels_of(keys, (a, b) => a < b)
  @by_votes.push(latest)
  prove every a, level_of_a in @by_ballots {
    every b, level_of_b in @by_ballots { (level_of_a > level_of_b) == @ballots_favor(a, b) }
  }

  @chairs_conflicts.retain(proposal => standings[proposal] is :continuing)
  @stands_aside = tied_with(@chairs_conflicts, @by_ballots)
}

// Returns the proposals that are continuing.
pub fn Order.strongest_first(self, standings: [Standing]) -> List<Position> {
  claim every proposal in result {
    proposal < @by_ballots.size and standings.get(proposal) == :continuing
  }

  claim every proposal in 0..@by_ballots.size {
    if standings.get(proposal) == :continuing { result.has(proposal) }
  }

  // No rule ever overrules one that comes before it.
  claim every later, b in result {
    every earlier in 0..later { @is_stronger(result[earlier], b) }
  }

  var sorted = List<Position>.filled_by(@by_ballots.size, proposal => proposal)
  sorted.retain(proposal => standings[proposal] is :continuing)
  sorted.sort_with((a, b) => @goes_before(a, b))

  // These steps keep the proof quick.
  prove sorted.all_distinct(proposal => proposal)
  prove every later, b in sorted {
    every earlier in 0..later { @goes_before(sorted[earlier], b) }
  }

  sorted
}

fn Order.goes_before(self, a: Position, b: Position) -> Bool {
  claim result == @is_stronger(a, b)

  if @by_ballots[a] != @by_ballots[b] { return @by_ballots[a] > @by_ballots[b] }     // rules 1 to 3
  if @casting_vote_separates(a, b) { return @casting_ranks[a] < @casting_ranks[b] }  // rule 4
  a < b                                                                              // rule 5
}

// The two proposals have to be in one tie.
fn Order.casting_vote_separates(self, a: Position, b: Position) -> Bool {
  @casting_ranks[a] != @casting_ranks[b] and not @stands_aside[a]
}

// Chooses the first of the candidates, which are in this order or in its reverse.
pub fn Order.first_of(self, candidates: [Position]) -> Choice {
  require not candidates.is_empty()

  proposal = candidates[0]
  latest = @by_votes.last() else panic("a choice follows a stage")
  rivals = candidates[1..].filter(rival => latest[rival] == latest[proposal])

  // The farther away a rival is in the order, the earlier the rule that separates it.
  by_rule = rivals.reversed().group_by(rival => @tiebreak(proposal, rival))
  ties = by_rule.map((settled_by, separated) => Tie { rivals: separated.sorted(), settled_by })
  Choice { proposal, ties }
}

// Returns the rule that separates two proposals that have equal votes.
fn Order.tiebreak(self, a: Position, b: Position) -> Tiebreak {
  // The casting vote is never the reason in a tie that has a conflict of the chair's.
  claim if result is :casting_vote { @are_tied(a, b) and not @is_tied_with_conflict(a) }

  if @by_ballots[a] != @by_ballots[b] {
    at = @by_votes.find_last_where(stage => stage[a] != stage[b]) else return :later_preferences
    return :earlier_stage(at + 1)
  }

  if @casting_vote_separates(a, b) { :casting_vote } else { :list_order }
}

// For each proposal, returns whether it shares its level with any of the conflicts.
fn tied_with(conflicts: [Position], levels: Levels) -> List<Bool> {
  claim result.size == levels.size
  claim every proposal, is_tied in result {
    is_tied == conflicts.any(conflict => levels.get(conflict) == levels.get(proposal))
  }

  conflicted = Set.of(conflicts.map(conflict => levels[conflict]))
  levels.map(level => conflicted.has(level))
}

// For each key, returns how many are below it.
fn levels_of<K: Copy>(keys: [K], is_below: fn(K, K) -> Bool) -> Levels {
  proved require is_strict_weak_order(keys, is_below)
  claim result.size == keys.size
  claim every a, key_of_a in keys {
    every b, key_of_b in keys { (result[a] > result[b]) == is_below(key_of_b, key_of_a) }
  }

  var sorted = copy keys
  sorted.sort_with(is_below)
  prove every key in keys { sorted.is_partitioned(other => is_below(other, key)) }
  levels = keys.map(key => sorted.partition_point(other => is_below(other, key)))

  prove every a, level in levels { level < sorted.size and not is_below(sorted[level], keys[a]) }
  levels
}

// The rest are the terms of the claims above, and none of them runs.

// The first rule that separates the two proposals favors `a`.
spec fn Order.is_stronger(self, a: Int, b: Int) -> Bool {
  if not @are_tied(a, b) { return @ballots_favor(a, b) }
  if min(a, b) < 0 or max(a, b) >= @casting_ranks.size { return false }
  if @is_tied_with_conflict(a) or @casting_ranks[a] == @casting_ranks[b] { return a < b }
  @casting_ranks[a] < @casting_ranks[b]
}

// The votes, an earlier stage or later preferences put `a` above `b`.
spec fn Order.ballots_favor(self, a: Int, b: Int) -> Bool {
  if lead(@by_votes, a, b) != 0 { return lead(@by_votes, a, b) > 0 }
  0 <= min(a, b) and max(a, b) < @preferences.size and @preferences[a] > @preferences[b]
}

spec fn Order.are_tied(self, a: Int, b: Int) -> Bool {
  not @ballots_favor(a, b) and not @ballots_favor(b, a)
}

// The proposal's tie has a continuing conflict of the chair's, which may be the proposal itself.
spec fn Order.is_tied_with_conflict(self, proposal: Int) -> Bool {
  any conflict in @chairs_conflicts { @are_tied(proposal, conflict) }
}

// How many levels `a` was ahead of `b` at the latest stage where they differed, or 0 if they never
// did.
spec fn lead(stages: [Levels], a: Int, b: Int) -> Int {
  by_votes = stages.last() else return 0
  ahead = (by_votes.get(a) else 0) - (by_votes.get(b) else 0)
  if ahead != 0 { ahead } else { lead(stages[..stages.size - 1], a, b) }
}

// A proposal has a higher level just when it holds more votes.
spec fn are_levels_of(levels: [Int], held: [Nat]) -> Bool {
  levels.size == held.size and every a, votes_of_a in held {
    every b, votes_of_b in held {
      (levels[a] > levels[b]) == (votes_of_a.value() > votes_of_b.value())
    }
  }
}

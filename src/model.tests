// Compares the count with a slow and obvious one, on random elections. The model gives each ballot
// one weight, tries every list of nominees, and calls none of the library's code.
import random
import ./ballots
import ./count { Stage }
import ./election { Conflict, Election, Group, Position }
import ./ledger { Standing }
import ./random_elections {
  full_size_election, full_size_model_seeds, random_election, small_model_seeds,
}
import ./ratio { Ratio, ratio }
import ./samples { nineteen_teams }

pub fn subsets(size: Int) -> List<List<Int>> {
  var all: List<List<Int>> = [[]]
  for item in 0..size { all += all.map(subset => subset + [item]) }
  all
}

// Each group, with how many of the list's proposals are in it.
pub fn group_sizes(election: Election, list: [Int]) -> List<(Group, Int)> {
  chosen = list.map(at => election.proposals[at])
  election.departments.map(group => (group, chosen.count(it => it.department == group.name)))
    + election.career_stages.map(
      group => (group, chosen.count(it => it.career_stage == group.name))
    )
}

pub fn is_allowed(election: Election, list: [Int]) -> Bool {
  list.size <= election.places
    and group_sizes(election, list).all(((group, size)) => size <= (group.cap else size))
}

pub fn reserved_filled(election: Election, list: [Int]) -> Int {
  group_sizes(election, list).sum(((group, size)) => min(size, group.reserved))
}

// Adding to a list that isn't allowed never mends it, so only the allowed ones are extended.
pub fn allowed_lists(election: Election) -> List<List<Int>> {
  var all: List<List<Int>> = [[]]
  for proposal in 0..election.proposals.size {
    all += all.map(list => list + [proposal]).filter(list => is_allowed(election, list))
  }

  all
}

test "the model misses no allowed list" {
  election = random_election(each(0..300))
  expect allowed_lists(election)
    == subsets(election.proposals.size).filter(list => is_allowed(election, list))
}

pub fn usable_rankings(election: Election) -> List<List<Int>> {
  election.ballots.map(
    ballot => ballot.ranking
      .filter(id => not election.conflicts.has(Conflict {
        reviewer: ballot.reviewer,
        proposal: id,
      }))
      .map(id => Int(election.proposals.find_where(it => it.id == id) else panic("it's declared")))
  )
}

// What the casting vote ranks, best first, less the chair's conflicts.
pub fn chairs_choices(election: Election) -> List<Int> {
  vote = election.casting_vote else return []
  usable_rankings(Election { ..election, ballots: [vote] })[0]
}

// The proposals that the chair has a conflict with, whether or not the casting vote ranks them.
pub fn chairs_conflicts(election: Election) -> List<Int> {
  vote = election.casting_vote else return []
  List<Int>
    .filled_by(election.proposals.size, at => at)
    .filter(at => election.conflicts.has(Conflict {
      reviewer: vote.reviewer,
      proposal: election.proposals[at].id,
    }))
}

// What the model did to reach a stage, and what it had to choose from.
pub data Step {
  action: Action,
  before: List<Standing>,
  continuing: List<Int>,  // strongest first
}

pub type Action = capped(List<Int>) | hopeless(List<Int>) | won(Int) | lost(Int) | unopposed(Int)

pub data Model {
  rankings: List<List<Int>>,
  chairs_choices: List<Int>,
  chairs_conflicts: List<Int>,
  weights: List<Ratio>,
  standings: List<Standing>,
  kept: List<Ratio>,
  allowed: List<List<Int>>,  // the lists of nominees that were possible at the start
  lists: List<List<Int>>,    // the best lists of nominees that are still possible
  quota: Ratio,
  sheet: List<List<Ratio>> = [],
  steps: List<Step> = [],
}

fn Model.holder(self, ballot: Int) -> Int? {
  @rankings[ballot].first_where(proposal => @standings[proposal] is :continuing)
}

fn Model.with_standing(self, standing: Standing) -> List<Int> {
  var found = List<Int>()
  for proposal, each in @standings {
    if each == standing { found.push(proposal) }
  }

  found
}

fn Model.add_stage(edit self) {
  var votes = @kept
  for ballot, weight in @weights {
    if @holder(ballot) is some(holder) { votes[holder] = votes[holder].plus(weight) }
  }

  @sheet.push(votes)
}

// Whether the ballots put `a` above `b`, or none if they can't separate the two.
fn Model.ballots_favor(self, a: Int, b: Int) -> Bool? {
  for votes in reverse @sheet {
    if votes[a] != votes[b] { return votes[a].is_above(votes[b]) }
  }

  for rank in 0..@standings.size {
    lead = @rankings.count(it => it.get(rank) == a) - @rankings.count(it => it.get(rank) == b)
    if lead != 0 { return lead > 0 }
  }

  none
}

fn Model.is_stronger(self, a: Int, b: Int) -> Bool {
  if @ballots_favor(a, b) is some(verdict) { return verdict }

  tie = @with_standing(:continuing).filter(it => @ballots_favor(a, it) is none)
  if tie.any(it => @chairs_conflicts.has(it)) { return a < b }
  if @chairs_choices.first_where(it => it == a or it == b) is some(first) { return first == a }
  a < b
}

fn Model.exclude(edit self, proposals: [Int]) {
  for proposal in proposals { @standings[proposal] = :out }
  @lists.retain(list => not list.any(proposal => proposals.has(proposal)))
}

fn Model.nominate(edit self, proposal: Int, kept: Ratio) {
  votes = @sheet[@sheet.size - 1][proposal]
  for ballot in 0..@weights.size {
    if @holder(ballot) == proposal and votes != ratio(0) {
      @weights[ballot] = @weights[ballot].times(votes.minus(kept).over(votes))
    }
  }

  @standings[proposal] = :nominated
  @kept[proposal] = kept
  @lists.retain(list => list.has(proposal))
}

// The allowed lists that have no withdrawn proposal, and every one that keeps its place.
fn lists_keeping(election: Election, withdrawn: [Int], keeping: [Int]) -> List<List<Int>> {
  allowed_lists(election)
    .filter(list => keeping.all(it => list.has(it)) and not withdrawn.any(it => list.has(it)))
}

pub fn model_count(election: Election, withdrawn: [Int] = [], keeping: [Int] = []) -> Model {
  rankings = usable_rankings(election).map(ranking => ranking.filter(it => not withdrawn.has(it)))
  allowed = lists_keeping(election, withdrawn, keeping)
  best = allowed.map(list => (reserved_filled(election, list), list.size)).max()
    else panic("the kept nominees alone are allowed")
  places = best.1
  quota = ratio(rankings.count(ranking => ranking.size > 0), places + 1)
  var model = Model {
    weights: List.filled(rankings.size, ratio(1)),
    rankings,
    chairs_choices: chairs_choices(election),
    chairs_conflicts: chairs_conflicts(election),
    standings: List.filled(election.proposals.size, Standing.continuing),
    kept: List.filled(election.proposals.size, ratio(0)),
    allowed,
    lists: allowed.filter(list => (reserved_filled(election, list), list.size) == best),
    quota,
  }

  model.exclude(withdrawn)
  loop {
    model.add_stage()
    nominees = model.with_standing(:nominated)
    if nominees.size == places { return model }

    var continuing = model.with_standing(:continuing)
    continuing.sort_with((a, b) => model.is_stronger(a, b))
    capped = continuing.filter(proposal => not is_allowed(election, nominees + [proposal]))
    hopeless = continuing.filter(proposal => not model.lists.any(list => list.has(proposal)))
    spare = continuing.filter(proposal => not model.lists.all(list => list.has(proposal)))
    votes = model.sheet[model.sheet.size - 1][continuing[0]]
    action: Action = if capped.size > 0 {
      :capped(capped)
    } else if hopeless.size > 0 {
      :hopeless(hopeless)
    } else if votes.is_above(quota) {
      :won(continuing[0])
    } else if spare.last() is some(weakest) {
      :lost(weakest)
    } else {
      :unopposed(continuing[0])
    }

    model.steps.push(Step { action, before: model.standings, continuing })
    match action {
      :capped(proposals) | :hopeless(proposals) => model.exclude(proposals)
      :won(proposal) => model.nominate(proposal, quota)
      :lost(proposal) => model.exclude([proposal])
      :unopposed(proposal) => model.nominate(proposal, votes)
    }
  }
}

// The proposals that the count nominated, in order.
pub fn Model.nominees(self) -> List<Int> {
  @steps.filter_map(step => match step.action {
    :won(proposal) | :unopposed(proposal) => proposal
    :capped(_) | :hopeless(_) | :lost(_) => none
  })
}

test "every stage of the count agrees with the model" {
  expect_agreement(random_election(each(small_model_seeds)))
}

test "every stage of a count of nineteen proposals agrees with the model" {
  expect_agreement(full_size_election(each(full_size_model_seeds)))
}

test "every stage of the example agrees with the model" { expect_agreement(nineteen_teams()) }

fn expect_agreement(election: Election) {
  outcome = count.run(election)
  expect_stages(election, outcome.stages, outcome.nominees, model_count(election))
}

test "every stage agrees with the model, whichever proposals withdraw or keep their places" {
  seed = each(13_000..15_000)
  election = random_election(seed)
  var rng = random.new(seed)
  withdrawn = List<Int>.filled_by(election.proposals.size, at => at).filter(_ => rng.chance(0.2))
  lists = lists_keeping(election, withdrawn, [])
  keeping = lists[rng.below(lists.size)].filter(_ => rng.chance(0.7))

  recount = count.count_votes(
    election,
    ballots.without_conflicts(election),
    withdrawn.map(it => Position(it)),
    keeping.map(it => Position(it)),
  )

  expect keeping.all(it => recount.nominees.has(Position(it)))
  expect_stages(
    election,
    recount.stages,
    recount.nominees,
    model_count(election, withdrawn, keeping),
  )
}

fn expect_stages(election: Election, stages: [Stage], nominees: [Position], model: Model) {
  expect stages.map(stage => stage.tally.held.map(it => "{stage.tally.in_votes(it)}"))
    == model.sheet.map(votes => votes.map(it => it.written()))
  expect stages.last()?.standings == model.standings
  expect nominees.map(nominee => Int(nominee)).sorted() == model.with_standing(:nominated)

  for at, stage in stages {
    var active = ratio(0), retained = ratio(0)
    for proposal, votes in model.sheet[at] {
      if stage.standings[proposal] is :nominated {
        retained = retained.plus(votes)
      } else {
        active = active.plus(votes)
      }
    }

    exhausted = ratio(election.ballots.size).minus(active).minus(retained)
    tally = stage.tally
    expect [tally.active, tally.retained, tally.exhausted].map(it => "{tally.in_votes(it)}")
      == [active, retained, exhausted].map(it => it.written())
  }
}

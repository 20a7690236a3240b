// Compares the count with a slow and obvious one, on random elections. The model gives each ballot
// one weight, tries every list of nominees, and calls none of the library's code.
import big { Integer }
import random
import ./ballots
import ./count { Stage }
import ./election { Ballot, Conflict, Election, Group, Name, Position, Proposal }
import ./ledger { Standing }
import ./lookahead { Harm }
import ./samples { nineteen_teams }

// Up to seven proposals, and crowded enough that ties and limits often matter.
pub fn random_election(seed: Int, has_limits: Bool = true) -> Election {
  var rng = random.new(seed)
  departments = random_groups(edit rng, "department", rng.below(3) + 1, has_limits)
  career_stages = random_groups(edit rng, "stage", rng.below(4), has_limits)

  var proposals = List<Proposal>()
  for number in 0..=rng.below(7) {
    department = departments[rng.below(departments.size)].name
    career_stage = rng.choice(career_stages)?.name
    proposals.push(Proposal { id: "P{number}", department, career_stage })
  }

  // The first ballot has a usable preference, so that the election isn't refused.
  var ballots: List<Ballot> = [
    Ballot { reviewer: "chair", ranking: [proposals[rng.below(proposals.size)].id] },
  ]
  var conflicts = List<Conflict>(), ids = proposals.map(proposal => proposal.id)
  for number in 0..rng.below(14) {
    reviewer = "r{number}"
    if rng.chance(0.6) { rng.shuffle(edit ids) }
    ballots.push(Ballot { reviewer, ranking: copy ids[..rng.below(ids.size + 1)] })
    for id in ids {
      if rng.chance(0.15) { conflicts.push(Conflict { reviewer, proposal: id }) }
    }
  }

  reviewers = ballots.map(ballot => ballot.reviewer)
  places = rng.below(4) + 1
  Election { places, departments, career_stages, proposals, reviewers, conflicts, ballots }
}

// The size of the real job: nineteen proposals, most often for four places. Some groups are small
// and often every group is capped, since otherwise so many proposals would meet any limits easily.
pub fn full_size_election(seed: Int, has_limits: Bool = true) -> Election {
  var rng = random.new(seed)
  cap_chance = [0.3, 0.7, 1.0][rng.below(3)]
  departments = random_groups(edit rng, "department", rng.below(6) + 3, has_limits, cap_chance)
  career_stages =
    random_groups(edit rng, "stage", [0, 3, 3, 4, 5][rng.below(5)], has_limits, cap_chance)

  var proposals = List<Proposal>()
  for number in 0..19 {
    department = skewed_choice(edit rng, departments) else panic("there are departments")
    career_stage = skewed_choice(edit rng, career_stages)
    proposals.push(Proposal { id: "P{number}", title: "Title {number}", department, career_stage })
  }

  // Reviewers come in blocs, which agree on their favorites but not on the order of them.
  var ballots = List<Ballot>(), conflicts = List<Conflict>()
  var ids = proposals.map(proposal => proposal.id)
  for number in 0..rng.below(20) + 6 {
    reviewer = "r{number}"
    if number == 0 or rng.chance(0.3) { rng.shuffle(edit ids) }
    favorites = rng.below(4) + 1
    rng.shuffle(edit ids[..favorites])
    rng.shuffle(edit ids[4..])
    ballots.push(Ballot { reviewer, ranking: copy ids[..rng.below(ids.size + 1)] })
    for id in ids {
      if rng.chance(0.05) { conflicts.push(Conflict { reviewer, proposal: id }) }
    }
  }

  reviewers = ballots.map(ballot => ballot.reviewer)
  places = [3, 4, 4, 4, 5][rng.below(5)]
  Election { places, departments, career_stages, proposals, reviewers, conflicts, ballots }
}

// Nineteen proposals again, but nobody ranks more than five, so some are on no ballot.
pub fn short_ballot_election(seed: Int) -> Election {
  var election = full_size_election(seed)
  for edit ballot in election.ballots { ballot.ranking.truncate(5) }
  election
}

// Eight proposals for three places, from three departments and three career stages that are all
// capped at one. So a withdrawal often leaves a place empty, which a later recount may fill.
pub fn crossed_election(seed: Int) -> Election {
  var rng = random.new(seed), election = random_election(seed)
  election.places = 3
  election.departments = random_groups(edit rng, "department", 3, true)
  election.career_stages = random_groups(edit rng, "stage", 3, true)
  for edit group in election.departments { group.cap = 1 }
  for edit group in election.career_stages { group.cap = 1 }
  election.proposals = List.filled_by(8, number => Proposal {
    id: "P{number}",
    department: "department {rng.below(3)}",
    career_stage: "stage {rng.below(3)}",
  })

  election
}

// A few proposals withdraw before the count, and up to four after it. Those are most often nominees
// of the first count, and otherwise any others, which may have become replacements by then.
pub fn with_withdrawals(election: Election, seed: Int) -> Election {
  var changed = copy election, rng = random.new(seed)
  spared = usable_rankings(election).flat_map(ranking => ranking).first()  // so it isn't refused
  for at, proposal in election.proposals {
    if spared != at and rng.chance(0.1) { changed.withdrawn_before_count.push(proposal.id) }
  }

  ids = election.proposals.map(proposal => proposal.id)
  nominees = nominees_of(changed).map(nominee => ids[nominee])
  for _ in 0..=rng.below(4) {
    pool = if rng.chance(0.6) { nominees } else { ids }
    id = rng.choice(pool) else continue
    if not changed.withdrawn_before_count.has(id) { changed.withdrawn_after_count.push_unique(id) }
  }

  changed
}

// The chair is a reviewer with a ballot, or a new one with many conflicts, and ranks any proposals.
fn with_casting_vote(election: Election, seed: Int) -> Election {
  var changed = copy election, rng = random.new(-seed)
  var ids = election.proposals.map(proposal => proposal.id)
  var reviewer = election.reviewers[rng.below(election.reviewers.size)]
  if rng.chance(0.5) {
    reviewer = "Ann"
    changed.reviewers.push(reviewer)
    for id in ids {
      if rng.chance(0.3) { changed.conflicts.push(Conflict { reviewer, proposal: id }) }
    }
  }

  rng.shuffle(edit ids)
  changed.casting_vote = Ballot { reviewer, ranking: copy ids[..rng.below(ids.size + 1)] }
  changed
}

// A casting vote and withdrawals, in a small election or now and then one of nineteen proposals.
pub fn chaired_election(seed: Int) -> Election {
  election = match seed % 20 {
    0 => short_ballot_election(seed)
    1..=9 => random_election(seed)
    else => crossed_election(seed)
  }

  with_withdrawals(with_casting_vote(election, seed), seed)
}

// The earlier groups are chosen far more often than the later ones.
fn skewed_choice(edit rng: random.Rng, groups: [Group]) -> Name? {
  if groups.is_empty() { return none }
  groups[rng.below(rng.below(groups.size) + 1)].name
}

fn random_groups(
  edit rng: random.Rng,
  prefix: Str,
  size: Int,
  has_limits: Bool,
  cap_chance: F64 = 0.5,
) -> List<Group> {
  var groups = List<Group>()
  for number in 0..size {
    var group = Group { name: "{prefix} {number}" }
    if has_limits and rng.chance(cap_chance) { group.cap = [0, 1, 1, 1, 2, 2][rng.below(6)] }
    if has_limits and rng.chance(0.4) { group.reserved = [1, 1, 2][rng.below(3)] }
    groups.push(group)
  }

  groups
}

pub data Ratio { top: Integer, bottom: Integer }

pub fn ratio(top: Int, bottom: Int = 1) -> Ratio {
  reduced(Integer.from_int(top), Integer.from_int(bottom))
}

fn reduced(top: Integer, bottom: Integer) -> Ratio {
  common = top.magnitude.gcd(bottom.magnitude).to_integer()
  Ratio {
    top: top.div_rounded(common, :half_even) else panic("the bottom isn't zero"),
    bottom: bottom.div_rounded(common, :half_even) else panic("the bottom isn't zero"),
  }
}

pub fn Ratio.plus(self, other: Ratio) -> Ratio {
  reduced(@top.mul(other.bottom).add(other.top.mul(@bottom)), @bottom.mul(other.bottom))
}

pub fn Ratio.minus(self, other: Ratio) -> Ratio { @plus(Ratio { ..other, top: other.top.neg() }) }

fn Ratio.times(self, other: Ratio) -> Ratio {
  reduced(@top.mul(other.top), @bottom.mul(other.bottom))
}

pub fn Ratio.over(self, other: Ratio) -> Ratio {
  reduced(@top.mul(other.bottom), @bottom.mul(other.top))
}

fn Ratio.is_above(self, other: Ratio) -> Bool { @minus(other).top.sign() > 0 }

pub fn Ratio.written(self) -> Text {
  if @bottom.to_int() == 1 { "{@top}" } else { "{@top}/{@bottom}" }
}

fn subsets(size: Int) -> List<List<Int>> {
  var all: List<List<Int>> = [[]]
  for item in 0..size { all += all.map(subset => subset + [item]) }
  all
}

// Each group, with how many of the list's proposals are in it.
pub fn group_sizes(election: Election, list: [Int]) -> List<(Group, Int)> {
  chosen = list.map(at => election.proposals[at])
  election.departments.map(group => (group, chosen.count(it => it.department == group.name)))
    + election.career_stages.map(
      group => (group, chosen.count(it => it.career_stage == group.name))
    )
}

pub fn is_allowed(election: Election, list: [Int]) -> Bool {
  list.size <= election.places
    and group_sizes(election, list).all(((group, size)) => size <= (group.cap else size))
}

pub fn reserved_filled(election: Election, list: [Int]) -> Int {
  group_sizes(election, list).sum(((group, size)) => min(size, group.reserved))
}

// Adding to a list that isn't allowed never mends it, so only the allowed ones are extended.
pub fn allowed_lists(election: Election) -> List<List<Int>> {
  var all: List<List<Int>> = [[]]
  for proposal in 0..election.proposals.size {
    all += all.map(list => list + [proposal]).filter(list => is_allowed(election, list))
  }

  all
}

test "the model misses no allowed list" {
  election = random_election(each(0..300))
  expect allowed_lists(election)
    == subsets(election.proposals.size).filter(list => is_allowed(election, list))
}

pub fn usable_rankings(election: Election) -> List<List<Int>> {
  election.ballots.map(
    ballot => ballot.ranking
      .filter(id => not election.conflicts.has(Conflict {
        reviewer: ballot.reviewer,
        proposal: id,
      }))
      .map(id => Int(election.proposals.find_where(it => it.id == id) else panic("it's declared")))
  )
}

// What the casting vote ranks, best first, less the chair's conflicts.
pub fn chairs_choices(election: Election) -> List<Int> {
  vote = election.casting_vote else return []
  usable_rankings(Election { ..election, ballots: [vote] })[0]
}

// The proposals that the chair has a conflict with, whether or not the casting vote ranks them.
pub fn chairs_conflicts(election: Election) -> List<Int> {
  vote = election.casting_vote else return []
  List<Int>
    .filled_by(election.proposals.size, at => at)
    .filter(at => election.conflicts.has(Conflict {
      reviewer: vote.reviewer,
      proposal: election.proposals[at].id,
    }))
}

// What the model did to reach a stage, and what it had to choose from.
pub data Step {
  action: Action,
  before: List<Standing>,
  continuing: List<Int>,  // strongest first
}

pub type Action = capped(List<Int>) | hopeless(List<Int>) | won(Int) | lost(Int) | unopposed(Int)

pub data Model {
  rankings: List<List<Int>>,
  chairs_choices: List<Int>,
  chairs_conflicts: List<Int>,
  weights: List<Ratio>,
  standings: List<Standing>,
  kept: List<Ratio>,
  allowed: List<List<Int>>,  // the lists of nominees that were possible at the start
  lists: List<List<Int>>,    // the best lists of nominees that are still possible
  quota: Ratio,
  sheet: List<List<Ratio>> = [],
  steps: List<Step> = [],
}

fn Model.holder(self, ballot: Int) -> Int? {
  @rankings[ballot].first_where(proposal => @standings[proposal] is :continuing)
}

fn Model.with_standing(self, standing: Standing) -> List<Int> {
  var found = List<Int>()
  for proposal, each in @standings {
    if each == standing { found.push(proposal) }
  }

  found
}

fn Model.add_stage(edit self) {
  var votes = @kept
  for ballot, weight in @weights {
    if @holder(ballot) is some(holder) { votes[holder] = votes[holder].plus(weight) }
  }

  @sheet.push(votes)
}

// Whether the ballots put `a` above `b`, or none if they can't separate the two.
fn Model.ballots_favor(self, a: Int, b: Int) -> Bool? {
  for votes in reverse @sheet {
    if votes[a] != votes[b] { return votes[a].is_above(votes[b]) }
  }

  for rank in 0..@standings.size {
    lead = @rankings.count(it => it.get(rank) == a) - @rankings.count(it => it.get(rank) == b)
    if lead != 0 { return lead > 0 }
  }

  none
}

fn Model.is_stronger(self, a: Int, b: Int) -> Bool {
  if @ballots_favor(a, b) is some(verdict) { return verdict }

  tie = @with_standing(:continuing).filter(it => @ballots_favor(a, it) is none)
  if tie.any(it => @chairs_conflicts.has(it)) { return a < b }
  if @chairs_choices.first_where(it => it == a or it == b) is some(first) { return first == a }
  a < b
}

fn Model.exclude(edit self, proposals: [Int]) {
  for proposal in proposals { @standings[proposal] = :out }
  @lists.retain(list => not list.any(proposal => proposals.has(proposal)))
}

fn Model.nominate(edit self, proposal: Int, kept: Ratio) {
  votes = @sheet[@sheet.size - 1][proposal]
  for ballot in 0..@weights.size {
    if @holder(ballot) == proposal and votes != ratio(0) {
      @weights[ballot] = @weights[ballot].times(votes.minus(kept).over(votes))
    }
  }

  @standings[proposal] = :nominated
  @kept[proposal] = kept
  @lists.retain(list => list.has(proposal))
}

// The allowed lists that have no withdrawn proposal, and every one that keeps its place.
fn lists_keeping(election: Election, withdrawn: [Int], keeping: [Int]) -> List<List<Int>> {
  allowed_lists(election)
    .filter(list => keeping.all(it => list.has(it)) and not withdrawn.any(it => list.has(it)))
}

pub fn model_count(election: Election, withdrawn: [Int] = [], keeping: [Int] = []) -> Model {
  rankings = usable_rankings(election).map(ranking => ranking.filter(it => not withdrawn.has(it)))
  allowed = lists_keeping(election, withdrawn, keeping)
  best = allowed.map(list => (reserved_filled(election, list), list.size)).max()
    else panic("the kept nominees alone are allowed")
  places = best.1
  quota = ratio(rankings.count(ranking => ranking.size > 0), places + 1)
  var model = Model {
    weights: List.filled(rankings.size, ratio(1)),
    rankings,
    chairs_choices: chairs_choices(election),
    chairs_conflicts: chairs_conflicts(election),
    standings: List.filled(election.proposals.size, Standing.continuing),
    kept: List.filled(election.proposals.size, ratio(0)),
    allowed,
    lists: allowed.filter(list => (reserved_filled(election, list), list.size) == best),
    quota,
  }

  model.exclude(withdrawn)
  loop {
    model.add_stage()
    nominees = model.with_standing(:nominated)
    if nominees.size == places { return model }

    var continuing = model.with_standing(:continuing)
    continuing.sort_with((a, b) => model.is_stronger(a, b))
    capped = continuing.filter(proposal => not is_allowed(election, nominees + [proposal]))
    hopeless = continuing.filter(proposal => not model.lists.any(list => list.has(proposal)))
    spare = continuing.filter(proposal => not model.lists.all(list => list.has(proposal)))
    votes = model.sheet[model.sheet.size - 1][continuing[0]]
    action: Action = if capped.size > 0 {
      :capped(capped)
    } else if hopeless.size > 0 {
      :hopeless(hopeless)
    } else if votes.is_above(quota) {
      :won(continuing[0])
    } else if spare.last() is some(weakest) {
      :lost(weakest)
    } else {
      :unopposed(continuing[0])
    }

    model.steps.push(Step { action, before: model.standings, continuing })
    match action {
      :capped(proposals) | :hopeless(proposals) => model.exclude(proposals)
      :won(proposal) => model.nominate(proposal, quota)
      :lost(proposal) => model.exclude([proposal])
      :unopposed(proposal) => model.nominate(proposal, votes)
    }
  }
}

// The proposals that the count nominated, in order.
pub fn Model.nominees(self) -> List<Int> {
  @steps.filter_map(step => match step.action {
    :won(proposal) | :unopposed(proposal) => proposal
    :capped(_) | :hopeless(_) | :lost(_) => none
  })
}

test "every stage of the count agrees with the model" {
  expect_agreement(random_election(each(0..3000)))
}

test "every stage of a count of nineteen proposals agrees with the model" {
  expect_agreement(full_size_election(each(0..300)))
}

test "every stage of the example agrees with the model" { expect_agreement(nineteen_teams()) }

fn expect_agreement(election: Election) {
  outcome = count.run(election)
  expect_stages(election, outcome.stages, outcome.nominees, model_count(election))
}

test "every stage agrees with the model, whichever proposals withdraw or keep their places" {
  seed = each(13_000..15_000)
  election = random_election(seed)
  var rng = random.new(seed)
  withdrawn = List<Int>.filled_by(election.proposals.size, at => at).filter(_ => rng.chance(0.2))
  lists = lists_keeping(election, withdrawn, [])
  keeping = lists[rng.below(lists.size)].filter(_ => rng.chance(0.7))

  recount = count.count_votes(
    election,
    ballots.without_conflicts(election),
    withdrawn.map(it => Position(it)),
    keeping.map(it => Position(it)),
  )

  expect keeping.all(it => recount.nominees.has(Position(it)))
  expect_stages(
    election,
    recount.stages,
    recount.nominees,
    model_count(election, withdrawn, keeping),
  )
}

fn expect_stages(election: Election, stages: [Stage], nominees: [Position], model: Model) {
  expect stages.map(stage => stage.tally.held.map(it => "{stage.tally.in_votes(it)}"))
    == model.sheet.map(votes => votes.map(it => it.written()))
  expect stages.last()?.standings == model.standings
  expect nominees.map(nominee => Int(nominee)).sorted() == model.with_standing(:nominated)

  for at, stage in stages {
    var active = ratio(0), retained = ratio(0)
    for proposal, votes in model.sheet[at] {
      if stage.standings[proposal] is :nominated {
        retained = retained.plus(votes)
      } else {
        active = active.plus(votes)
      }
    }

    exhausted = ratio(election.ballots.size).minus(active).minus(retained)
    tally = stage.tally
    expect [tally.active, tally.retained, tally.exhausted].map(it => "{tally.in_votes(it)}")
      == [active, retained, exhausted].map(it => it.written())
  }
}

// The tests below judge only the result, so they'd catch a rule that the model has wrong too.

fn nominees_of(election: Election) -> List<Int> {
  count.run(election).nominees.map(nominee => Int(nominee))
}

test "no list within the caps fills more places, or more reserved places" {
  expect_best_list(random_election(each(3000..6000)))
}

test "no list from nineteen proposals fills more places, or more reserved places" {
  expect_best_list(full_size_election(each(300..1300)))
}

fn expect_best_list(election: Election) {
  nominees = nominees_of(election)
  expect Set.of(nominees).size == nominees.size
  expect is_allowed(election, nominees)
  filled = reserved_filled(election, nominees)
  for list in allowed_lists(election) {
    expect list.size <= nominees.size
    expect reserved_filled(election, list) <= filled
  }
}

test "each reserved place is either filled or reported" {
  election = random_election(each(6000..7000))
  outcome = count.run(election)
  reserved = (election.departments + election.career_stages).sum(group => group.reserved)
  reported = outcome.shortfalls.sum(short => short.group.reserved - short.nominees)
  expect reserved_filled(election, nominees_of(election)) + reported == reserved
}

test "a reviewer changes nothing by putting their conflicts first" {
  election = random_election(each(7000..8000))
  var biased = copy election
  for conflict in election.conflicts {
    for edit ballot in biased.ballots {
      if ballot.reviewer != conflict.reviewer { continue }
      ballot.ranking = [conflict.proposal] + ballot.ranking.filter(id => id != conflict.proposal)
    }
  }

  expect count.run(biased).stages.map(stage => stage.tally.held)
    == count.run(election).stages.map(stage => stage.tally.held)
}

test "the outcome gives the number of preferences that were removed" {
  expect_removed_preferences(random_election(each(10_000..13_000)))
}

test "the outcome gives the number of preferences removed among nineteen proposals too" {
  expect_removed_preferences(full_size_election(each(1800..2100)))
}

fn expect_removed_preferences(election: Election) {
  removed = election.conflicts.count(
    conflict => election.ballots.any(
      ballot => ballot.reviewer == conflict.reviewer and ballot.ranking.has(conflict.proposal)
    )
  )

  expect count.run(election).removed_preferences == removed
}

test "without limits, reviewers who put the same proposals first get their share of the places" {
  election = random_election(each(8000..10_000), has_limits: false)
  expect_fair_shares(election, subsets(election.proposals.size))
}

test "blocs get their share of the places among nineteen proposals too" {
  election = full_size_election(each(1300..1800), has_limits: false)

  // Any other set of favorites has no supporters.
  var beginnings = Set<List<Int>>()
  for ranking in usable_rankings(election) {
    for size in 1..=ranking.size { beginnings.add(ranking[..size].sorted()) }
  }

  expect_fair_shares(election, beginnings.keys())
}

fn expect_fair_shares(election: Election, sets_of_favorites: [List<Int>]) {
  nominees = nominees_of(election)
  rankings = usable_rankings(election).filter(ranking => ranking.size > 0)
  for favorites in sets_of_favorites {
    supporters =
      rankings.count(ranking => ranking.first_items(favorites.size).sorted() == favorites)
    won = favorites.count(favorite => nominees.has(favorite))

    // If one of their favorites lost, they can't have had more quotas than would pay for it too.
    if won < favorites.size {
      expect supporters * (election.places + 1) <= (won + 1) * rankings.size
    }
  }
}

test "the random elections reach every kind of event" {
  events = List
    .filled_by(300, seed => count.run(random_election(seed)))
    .flat_map(outcome => outcome.stages.map(stage => stage.event))
  expect events.any(event => event is :exceeded_quota(choice, _) and choice.ties.size > 0)
  expect events.any(event => event is :unopposed(_))
  expect events.any(event => event is :capped(_))
  expect events.any(event => event is :blocked(_))
  expect events.any(event => event is :eliminated(_, protected) and protected.size > 0)
}

test "the limits often get in the way of nineteen proposals" {
  outcomes = List.filled_by(300, seed => count.run(full_size_election(seed)))
  events = outcomes.flat_map(outcome => outcome.stages.map(stage => stage.event))
  for harm in [Harm.costs_reserved_place, :leaves_place_empty] {
    expect events.count(event => event is :blocked(out) and out.any(it => it.harm == harm)) >= 20
    expect events.count(event => event is :eliminated(_, kept) and kept.any(it => it.harm == harm))
      >= 20
  }

  expect 50 <= outcomes.count(outcome => outcome.shortfalls.is_empty()) <= 250
}

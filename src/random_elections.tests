// Random elections for the tests. A seed always gives the same election.
//
// Most tests have a range of seeds of their own, so that between them they try more elections. Any
// range will do for a new test, and an overlap does no harm. But some tests only show that another
// test's elections are varied enough, and those two have to use the same seeds. Each such range is
// a named constant, here or in transcript.tests.
import random
import ./count
import ./election { Ballot, Conflict, Election, Group, Name, Proposal }
import ./lookahead { Harm }
import ./model { usable_rankings }

// From `start` up to `end`, which is left out.
pub fn seeds(start: Int, end: Int) -> List<Int> { List.filled_by(end - start, at => start + at) }

// Up to seven proposals, and crowded enough that ties and limits often matter.
pub fn random_election(seed: Int, has_limits: Bool = true) -> Election {
  var rng = random.new(seed)
  departments = random_groups(edit rng, "department", rng.below(3) + 1, has_limits)
  career_stages = random_groups(edit rng, "stage", rng.below(4), has_limits)

  var proposals = List<Proposal>()
  for number in 0..=rng.below(7) {
    department = departments[rng.below(departments.size)].name
    career_stage = rng.choice(career_stages)?.name
    proposals.push(Proposal { id: "P{number}", department, career_stage })
  }

  // The first ballot has a usable preference, so that the election isn't refused.
  var ballots: List<Ballot> = [
    Ballot { reviewer: "first", ranking: [proposals[rng.below(proposals.size)].id] },
  ]
  var conflicts = List<Conflict>(), ids = proposals.map(proposal => proposal.id)
  for number in 0..rng.below(14) {
    reviewer = "r{number}"
    if rng.chance(0.6) { rng.shuffle(edit ids) }
    ballots.push(Ballot { reviewer, ranking: copy ids[..rng.below(ids.size + 1)] })
    for id in ids {
      if rng.chance(0.15) { conflicts.push(Conflict { reviewer, proposal: id }) }
    }
  }

  reviewers = ballots.map(ballot => ballot.reviewer)
  places = rng.below(4) + 1
  Election { places, departments, career_stages, proposals, reviewers, conflicts, ballots }
}

// The size of the real job: nineteen proposals, most often for four places. Some groups are small
// and often every group is capped, since otherwise so many proposals would meet any limits easily.
pub fn full_size_election(seed: Int, has_limits: Bool = true) -> Election {
  var rng = random.new(seed)
  cap_chance = [0.3, 0.7, 1.0][rng.below(3)]
  departments = random_groups(edit rng, "department", rng.below(6) + 3, has_limits, cap_chance)
  career_stages =
    random_groups(edit rng, "stage", [0, 3, 3, 4, 5][rng.below(5)], has_limits, cap_chance)

  var proposals = List<Proposal>()
  for number in 0..19 {
    department = skewed_choice(edit rng, departments) else panic("there are departments")
    career_stage = skewed_choice(edit rng, career_stages)
    proposals.push(Proposal { id: "P{number}", title: "Title {number}", department, career_stage })
  }

  // Reviewers come in blocs, which agree on their favorites but not on the order of them.
  var ballots = List<Ballot>(), conflicts = List<Conflict>()
  var ids = proposals.map(proposal => proposal.id)
  for number in 0..rng.below(20) + 6 {
    reviewer = "r{number}"
    if number == 0 or rng.chance(0.3) { rng.shuffle(edit ids) }
    favorites = rng.below(4) + 1
    rng.shuffle(edit ids[..favorites])
    rng.shuffle(edit ids[4..])
    ballots.push(Ballot { reviewer, ranking: copy ids[..rng.below(ids.size + 1)] })
    for id in ids {
      if rng.chance(0.05) { conflicts.push(Conflict { reviewer, proposal: id }) }
    }
  }

  reviewers = ballots.map(ballot => ballot.reviewer)
  places = [3, 4, 4, 4, 5][rng.below(5)]
  Election { places, departments, career_stages, proposals, reviewers, conflicts, ballots }
}

// Nineteen proposals again, but nobody ranks more than five, so some are on no ballot.
pub fn short_ballot_election(seed: Int) -> Election {
  var election = full_size_election(seed)
  for edit ballot in election.ballots { ballot.ranking.truncate(5) }
  election
}

// Eight proposals for three places, from three departments and three career stages that are all
// capped at one. So a withdrawal often leaves a place empty, which a later recount may fill.
pub fn crossed_election(seed: Int) -> Election {
  var rng = random.new(seed), election = random_election(seed)
  election.places = 3
  election.departments = random_groups(edit rng, "department", 3, true)
  election.career_stages = random_groups(edit rng, "stage", 3, true)
  for edit group in election.departments { group.cap = 1 }
  for edit group in election.career_stages { group.cap = 1 }
  election.proposals = List.filled_by(8, number => Proposal {
    id: "P{number}",
    department: "department {rng.below(3)}",
    career_stage: "stage {rng.below(3)}",
  })

  election
}

// A few proposals withdraw before the count, and up to four after it. Those are most often nominees
// of the first count, and otherwise any others, which may have become replacements by then.
pub fn with_withdrawals(election: Election, seed: Int) -> Election {
  var changed = copy election, rng = random.new(seed)
  spared = usable_rankings(election).flat_map(ranking => ranking).first()  // so it isn't refused
  for at, proposal in election.proposals {
    if spared != at and rng.chance(0.1) { changed.withdrawn_before_count.push(proposal.id) }
  }

  ids = election.proposals.map(proposal => proposal.id)
  nominees = count.run(changed).nominees.map(nominee => ids[nominee])
  for _ in 0..=rng.below(4) {
    pool = if rng.chance(0.6) { nominees } else { ids }
    id = rng.choice(pool) else continue
    if not changed.withdrawn_before_count.has(id) { changed.withdrawn_after_count.push_unique(id) }
  }

  changed
}

// The chair is a reviewer with a ballot, or a new one with many conflicts, and ranks any proposals.
fn with_casting_vote(election: Election, seed: Int) -> Election {
  var changed = copy election, rng = random.new(-seed)
  var ids = election.proposals.map(proposal => proposal.id)
  var reviewer = election.reviewers[rng.below(election.reviewers.size)]
  if rng.chance(0.5) {
    reviewer = "Ann"
    changed.reviewers.push(reviewer)
    for id in ids {
      if rng.chance(0.3) { changed.conflicts.push(Conflict { reviewer, proposal: id }) }
    }
  }

  rng.shuffle(edit ids)
  changed.casting_vote = Ballot { reviewer, ranking: copy ids[..rng.below(ids.size + 1)] }
  changed
}

// Withdrawals, in a small election or now and then one of nineteen proposals.
pub fn withdrawal_election(seed: Int) -> Election {
  election = match seed % 10 {
    0 => full_size_election(seed)
    1..=4 => random_election(seed)
    else => crossed_election(seed)
  }

  with_withdrawals(election, seed)
}

// A casting vote and withdrawals, in a small election or now and then one of nineteen proposals.
pub fn chaired_election(seed: Int) -> Election {
  election = match seed % 20 {
    0 => short_ballot_election(seed)
    1..=9 => random_election(seed)
    else => crossed_election(seed)
  }

  with_withdrawals(with_casting_vote(election, seed), seed)
}

// The earlier groups are chosen far more often than the later ones.
fn skewed_choice(edit rng: random.Rng, groups: [Group]) -> Name? {
  if groups.is_empty() { return none }
  groups[rng.below(rng.below(groups.size) + 1)].name
}

fn random_groups(
  edit rng: random.Rng,
  prefix: Str,
  size: Int,
  has_limits: Bool,
  cap_chance: F64 = 0.5,
) -> List<Group> {
  var groups = List<Group>()
  for number in 0..size {
    var group = Group { name: "{prefix} {number}" }
    if has_limits and rng.chance(cap_chance) { group.cap = [0, 1, 1, 1, 2, 2][rng.below(6)] }
    if has_limits and rng.chance(0.4) { group.reserved = [1, 1, 2][rng.below(3)] }
    groups.push(group)
  }

  groups
}

// model.tests compares these elections with the model, and the tests below show their variety.
pub const small_model_seeds = seeds(0, 3000)
pub const full_size_model_seeds = seeds(0, 300)

test "the random elections reach every kind of event" {
  events = small_model_seeds[..300]
    .map(seed => count.run(random_election(seed)))
    .flat_map(outcome => outcome.stages.map(stage => stage.event))
  expect events.any(event => event is :exceeded_quota(choice, _) and choice.ties.size > 0)
  expect events.any(event => event is :unopposed(_))
  expect events.any(event => event is :capped(_))
  expect events.any(event => event is :blocked(_))
  expect events.any(event => event is :eliminated(_, protected) and protected.size > 0)
}

test "the limits often get in the way of nineteen proposals" {
  outcomes = full_size_model_seeds.map(seed => count.run(full_size_election(seed)))
  events = outcomes.flat_map(outcome => outcome.stages.map(stage => stage.event))
  for harm in [Harm.costs_reserved_place, :leaves_place_empty] {
    expect events.count(event => event is :blocked(out) and out.any(it => it.harm == harm)) >= 20
    expect events.count(event => event is :eliminated(_, kept) and kept.any(it => it.harm == harm))
      >= 20
  }

  expect 50 <= outcomes.count(outcome => outcome.shortfalls.is_empty()) <= 250
}

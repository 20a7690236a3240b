// These tests judge only a count's result, so they'd catch a rule that the model has wrong too.
import ./count
import ./election { Election }
import ./model { allowed_lists, is_allowed, reserved_filled, subsets, usable_rankings }
import ./random_elections { full_size_election, random_election }

fn nominees_of(election: Election) -> List<Int> {
  count.run(election).nominees.map(nominee => Int(nominee))
}

test "no list within the caps fills more places, or more reserved places" {
  expect_best_list(random_election(each(3000..6000)))
}

test "no list from nineteen proposals fills more places, or more reserved places" {
  expect_best_list(full_size_election(each(300..1300)))
}

fn expect_best_list(election: Election) {
  nominees = nominees_of(election)
  expect Set.of(nominees).size == nominees.size
  expect is_allowed(election, nominees)
  filled = reserved_filled(election, nominees)
  for list in allowed_lists(election) {
    expect list.size <= nominees.size
    expect reserved_filled(election, list) <= filled
  }
}

test "each reserved place is either filled or reported" {
  election = random_election(each(6000..7000))
  outcome = count.run(election)
  reserved = (election.departments + election.career_stages).sum(group => group.reserved)
  reported = outcome.shortfalls.sum(short => short.group.reserved - short.nominees)
  expect reserved_filled(election, nominees_of(election)) + reported == reserved
}

test "a reviewer changes nothing by putting their conflicts first" {
  election = random_election(each(7000..8000))
  var biased = copy election
  for conflict in election.conflicts {
    for edit ballot in biased.ballots {
      if ballot.reviewer != conflict.reviewer { continue }
      ballot.ranking = [conflict.proposal] + ballot.ranking.filter(id => id != conflict.proposal)
    }
  }

  expect count.run(biased).stages.map(stage => stage.tally.held)
    == count.run(election).stages.map(stage => stage.tally.held)
}

test "the outcome gives the number of preferences that were removed" {
  expect_removed_preferences(random_election(each(10_000..13_000)))
}

test "the outcome gives the number of preferences removed among nineteen proposals too" {
  expect_removed_preferences(full_size_election(each(1800..2100)))
}

fn expect_removed_preferences(election: Election) {
  removed = election.conflicts.count(
    conflict => election.ballots.any(
      ballot => ballot.reviewer == conflict.reviewer and ballot.ranking.has(conflict.proposal)
    )
  )

  expect count.run(election).removed_preferences == removed
}

test "without limits, reviewers who put the same proposals first get their share of the places" {
  election = random_election(each(8000..10_000), has_limits: false)
  expect_fair_shares(election, subsets(election.proposals.size))
}

test "blocs get their share of the places among nineteen proposals too" {
  election = full_size_election(each(1300..1800), has_limits: false)

  // Any other set of favorites has no supporters.
  var beginnings = Set<List<Int>>()
  for ranking in usable_rankings(election) {
    for size in 1..=ranking.size { beginnings.add(ranking[..size].sorted()) }
  }

  expect_fair_shares(election, beginnings.keys())
}

fn expect_fair_shares(election: Election, sets_of_favorites: [List<Int>]) {
  nominees = nominees_of(election)
  rankings = usable_rankings(election).filter(ranking => ranking.size > 0)
  for favorites in sets_of_favorites {
    supporters =
      rankings.count(ranking => ranking.first_items(favorites.size).sorted() == favorites)
    won = favorites.count(favorite => nominees.has(favorite))

    // If one of their favorites lost, they can't have had more quotas than would pay for it too.
    if won < favorites.size {
      expect supporters * (election.places + 1) <= (won + 1) * rankings.size
    }
  }
}

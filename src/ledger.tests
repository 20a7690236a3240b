// Each proposal's votes, and then the active, retained and exhausted votes.
fn Ledger.summary(self) -> Text {
  tally = @tally()
  held = tally.held.map(amount => "{tally.in_votes(amount)}")
  totals = [tally.active, tally.retained, tally.exhausted]
  "{held.join(" ")} | {totals.map(amount => "{tally.in_votes(amount)}").join(" ")}"
}

test "each ballot starts with its first preference, and an empty one is exhausted" {
  expect Ledger([[0, 1], [0], [2], []], 3).summary() == "2 0 1 | 3 0 1"
}

test "an excluded proposal's votes skip those that are no longer continuing" {
  var ledger = Ledger([[0, 1, 2, 3], [1, 0], [2]], 4)
  ledger.nominate(2)
  ledger.exclude([0, 1])
  expect ledger.summary() == "0 0 1 1 | 1 1 1"
}

test "a surplus moves a share of every parcel, and a later one a share of that" {
  var ledger = Ledger([[0, 1, 2], [0, 1], [0], [1, 2]], 3)
  ledger.nominate(0)
  ledger.pass_on_surplus(0, Fraction.of(2, 3))
  expect ledger.summary() == "1 7/3 0 | 7/3 1 2/3"

  ledger.nominate(1)
  ledger.pass_on_surplus(1, Fraction.of(4, 7))
  expect ledger.summary() == "1 1 20/21 | 20/21 2 22/21"
}

test "only votes above the quota are a surplus" {
  tally = Ledger([[0], [0], [0], [1], [1], [2]], 3).tally()
  quota = Fraction.of(2, 1)
  expect tally.surplus_share(0, quota) == Fraction.of(1, 3)
  expect tally.surplus_share(1, quota) is none
  expect tally.surplus_share(2, quota) is none
}

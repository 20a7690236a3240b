const all_continuing = [Standing.continuing; 3]

fn order_after(rankings: [Ranking], stages: [[u64; 3]], casting_vote: [Position] = []) -> Order {
  var order = Order(rankings, casting_vote, [], 3)
  for stage in stages {
    order.add_stage(stage.map(votes => Nat.from_u64(votes)), all_continuing)
  }

  order
}

fn Order.strongest(self) -> Choice { @first_of(@strongest_first(all_continuing)) }
fn Order.weakest(self) -> Choice { @first_of(@strongest_first(all_continuing).reversed()) }

fn tied(proposal: Position, rivals: [Position], settled_by: Tiebreak) -> Choice {
  Choice { proposal, ties: [Tie { rivals: copy rivals, settled_by }] }
}

test "more votes come first, whatever happened earlier" {
  order = order_after([], [[3, 2, 1], [3, 4, 5]])
  expect order.strongest() == Choice { proposal: 2 }
  expect order.weakest() == Choice { proposal: 0 }
}

test "a tie is settled by the latest stage at which the proposals differed" {
  order = order_after([], [[2, 1, 0], [2, 3, 0], [4, 4, 0], [4, 4, 4]])
  expect order.strongest() == Choice {
    proposal: 1,
    ties: [
      Tie { rivals: [2], settled_by: :earlier_stage(3) },
      Tie { rivals: [0], settled_by: :earlier_stage(2) },
    ],
  }

  expect order.weakest() == tied(2, [0, 1], :earlier_stage(3))
}

test "proposals that were always level are separated by later preferences" {
  order = order_after([[0, 2, 1], [0, 2, 1]], [[2, 0, 0]])
  expect order.weakest() == tied(1, [2], :later_preferences)
}

test "when nothing else separates them, the one that's listed first is stronger" {
  order = order_after([[2], [1], [0]], [[1, 1, 1]])
  expect order.strongest() == tied(0, [1, 2], :list_order)
  expect order.weakest() == tied(2, [0, 1], :list_order)
}

test "the casting vote puts what it ranks above what it leaves out, and the list does the rest" {
  order = order_after([[2], [1], [0]], [[1, 1, 1]], casting_vote: [2])
  expect order.strongest() == tied(2, [0, 1], :casting_vote)
  expect order.weakest() == Choice {
    proposal: 1,
    ties: [
      Tie { rivals: [2], settled_by: :casting_vote },
      Tie { rivals: [0], settled_by: :list_order },
    ],
  }
}

test "the casting vote gives way to the votes, an earlier stage and later preferences" {
  casting_vote: Ranking = [2, 1, 0]
  expect order_after([], [[3, 2, 1]], casting_vote).weakest() == Choice { proposal: 2 }
  expect order_after([], [[3, 2, 1], [3, 2, 2]], casting_vote).weakest()
    == tied(2, [1], :earlier_stage(1))
  expect order_after([[0, 1, 2]], [[1, 0, 0]], casting_vote).weakest()
    == tied(2, [1], :later_preferences)
}

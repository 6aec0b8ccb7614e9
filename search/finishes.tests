import ../few

// The first two columns are the shared ones.
fn finish(losses: [u8], steps: Size, needs: [Slot] = []) -> Finish {
  Finish { loss_left: [100, 0] + losses, needs: Set.of(needs), steps }
}

fn after_offers(finishes: [Finish]) -> List<Finish> {
  var listed = List<Finish>(), budget = Budget.new(:unlimited)
  for each in finishes { _ = offer(edit listed, each, edit budget) }
  listed
}

test "a finish that loses less takes over the steps of a shorter one, whichever comes first" {
  both: List<Finish> = [finish([0, 100], 3), finish([10, 100], 2)]
  expect after_offers(each(both, both.reversed())) == [finish([0, 100], 2)]
}

test "finishes that save different fields are both listed" {
  both: List<Finish> = [finish([0, 100], 3), finish([100, 0], 2)]
  expect after_offers(both) == both
}

test "a finish that needs more is only listed if it's shorter" {
  expect after_offers([finish([0], 2, [7]), finish([0], 2)]) == [finish([0], 2)]
  expect after_offers([finish([0], 2), finish([0], 1, [7])]).size == 2
}

test "blurring merges the finishes that differ in lesser fields" {
  var budget = Budget.new(:unlimited)
  all: List<Finish> = [
    finish([100, 0, 100, 0], 5, [7, 8]),
    finish([100, 0, 0, 100], 4, [7]),
    finish([0, 100, 100, 0], 3),
  ]

  expect blurred(all, [0.0, 0.0, 9.0, 9.0, 1.0, 1.0], 2, edit budget)
    == [finish([100, 0, 0, 0], 4, [7]), all[2]]
}

// Slots 0 and 1 are before the edge. It requires 1, coarsens 0 into 2, and has a default for 3.
fn before(later: Finish, is_watched: Bool) -> List<Finish> {
  var edge = Edge { from: 0, to: 1, requires: [1], moves: Map(), move_count: 1, defaults: [3] }
  _ = few.add(edit edge.moves, 0, Position { slot: 2, percent_lost: 60 })
  var budget = Budget.new(:unlimited)
  by_way_of(edge, [later], [2, 3, 2, 3, 4], 4, [is_watched; 5], edit budget)
}

test "an edge adds its step and its losses, to at most 99" {
  expect before(finish([30, 0, 0], 1), false) == [finish([90, 100], 2)]
  expect before(finish([50, 0, 0], 1), false) == [finish([99, 100], 2)]
  expect before(finish([100, 0, 0], 1), false) == [finish([100, 100], 2)]
}

test "an edge passes a need back to its source, meets it by a default, or can't lead there" {
  expect before(finish([0, 0, 0], 1, [2]), true) == [finish([60, 100], 2, [0, 1])]
  expect before(finish([0, 0, 0], 1, [3]), true) == [finish([60, 100], 2, [1])]
  expect before(finish([0, 0, 0], 1, [4]), true).is_empty()
}

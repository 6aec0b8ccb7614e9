import ../few

// Each move is the slot that it leaves, the slot that it enters and the percentage that it loses.
fn along(values: Values, moves: [(Slot, Slot, u8)], dead_end: Slot? = none) -> Values {
  var edge = Edge {
    from: 0,
    to: 0,
    requires: [],
    moves: Map(),
    move_count: moves.size,
    defaults: [],
  }

  for (source, slot, percent_lost) in moves {
    _ = few.add(edit edge.moves, source, Position { slot, percent_lost })
  }

  var budget = Budget.new(:unlimited)
  values.after(edge, List.filled_by(10, slot => dead_end != slot), edit budget)
}

fn listed(values: Values) -> List<(Int, Slot, Int)> {
  values.all.map(value => (Int(value.field), value.slot, Int(value.percent_lost)))
}

fn is_as_good(ours: Values, theirs: Values) -> Bool {
  var budget = Budget.new(:unlimited)
  ours.are_as_good_as(theirs, edit budget)
}

// The second of the three fields has no slot.
fn start() -> Values { Values.new([0, none, 1]) }

test "a value takes each of its slot's moves, unless it couldn't arrive from there" {
  spread = along(start(), [(0, 5, 10), (0, 3, 0), (0, 4, 0), (1, 2, 0)], dead_end: 4)
  expect listed(spread) == [(0, 3, 0), (0, 5, 10), (2, 2, 0)]
}

test "where a field's values meet, only the best is left, and other fields keep theirs" {
  spread = along(start(), [(0, 2, 50), (0, 3, 50), (1, 4, 0)])
  expect listed(along(spread, [(2, 5, 5), (3, 5, 1), (4, 5, 70)])) == [(0, 5, 51), (2, 5, 70)]
  expect listed(along(spread, [(2, 5, 60), (3, 5, 70)])) == [(0, 5, 99)]
}

test "values are only as good as others if they match every one of them" {
  both = along(start(), [(0, 2, 0), (0, 3, 20)])
  expect is_as_good(both, both)

  worse = each(
    along(start(), [(0, 2, 0)]),
    along(start(), [(0, 3, 20)]),
    along(start(), [(0, 2, 0), (0, 3, 21)]),
  )

  expect is_as_good(both, worse) and not is_as_good(worse, both)
  expect both.condition() > worse.condition()
  expect not is_as_good(both, along(start(), [(1, 3, 20)]))
}

test "a field counts as harmed only if none of its values is intact" {
  expect along(start(), [(0, 2, 30), (0, 3, 0), (0, 4, 30), (1, 5, 1)]).harm_bits() == 0b110
}

test "values that lack a spare are told apart quickly, though they've harmed the same fields" {
  alone = along(start(), [(0, 2, 0)])
  spared = along(start(), [(0, 2, 0), (0, 3, 20)])
  expect alone.harm_bits() == spared.harm_bits()
  expect (alone.slot_bits(), spared.slot_bits()) == (0b0100, 0b1100)
}

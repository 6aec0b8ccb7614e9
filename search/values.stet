// Where the fields that a search follows have their values, at the end of some chain.

import ../fates { all_lost, most_coarsened }
import ../network { Edge, Position, Slot }
import ./prospects { is_set }
import ../work { Budget, copying, glance }

// One value of the field at this index. A search keeps millions of these, so they're packed.
pub data Value { field: u32, percent_lost: u8 where it <= 99, slot: u32 }

// They're in order of field and then slot. A field has none once it's lost, or sure to be.
pub type Values { pub readonly all: List<Value>, field_count: Size }
  claim are_by_field(@all)

// Each field starts intact in its slot, if it has one.
pub fn Values.new(starts: [Slot?]) -> Values {
  claim every value in result.all {
    value.percent_lost == 0 and value.field < starts.size and starts[value.field] == value.slot
  }

  claim every field, start in starts {
    if start is some(slot) {
      has_as_good(result.all, field, Position { slot, percent_lost: 0 })
    }
  }

  var all = List<Value>()
  for field, start in starts {
    if start is some(slot) {
      all.push(Value { field: u32(field), percent_lost: 0, slot: u32(slot) })
    }
  }

  Values { all, field_count: starts.size }
}

// Takes each value along the edge, and gives up on those that can't reach the target from there.
pub fn Values.after(self, edge: Edge, may_arrive: [Bool], edit budget: Budget) -> Values {
  claim succeeds or budget.is_limited()
  claim if succeeds { are_moved(@all, edge, may_arrive, result.all) }

  budget.count(work.of_moving(@all.size, @span()))
  var all = List<Value>()
  all.reserve_exact(@all.size)
  for at, value in @all {
    invariant are_moved(@all[..at], edge, may_arrive, all)

    moves = edge.moves.get(value.slot)?.items() else continue
    if moves.size > 1 { budget.spend((moves.size - 1) * copying) }
    for done, move in moves {
      invariant come_from(@all[..at + 1], edge, all) and go_to(@all[..at], edge, may_arrive, all)
      invariant every each in moves[..done] { goes_to(value, each, may_arrive, all) }

      if may_arrive[move.slot] { all.push(value.after(move)) }
    }
  }

  // Only a field with several values can be out of order, or have two that meet in one slot.
  if any at in 1..all.size { all[at - 1].key() >= all[at].key() } {
    budget.spend(work.of_sorting(all.size))
    keep_best(edit all)
  }

  // A state is only charged for the values that it has, so it mustn't hold room for many more.
  if all.size < @all.size / 2 { all.shrink_to_fit() }
  Values { all, field_count: @field_count }
}

// The same fields, once they're all lost.
pub fn Values.all_dropped(self) -> Values { Values { all: [], field_count: @field_count } }

// Gives each field the other's values as well as its own.
pub fn Values.take_in(edit self, other: Values, edit budget: Budget) {
  claim if succeeds { are_all_in(old @all, @all) and are_all_in(other.all, @all) }

  budget.spend(work.of_sorting(@all.size + other.all.size) + other.all.size * copying)
  @all.extend(other.all)
  keep_best(edit @all)
}

// Puts the values in order, and leaves each field only its best in each slot.
fn keep_best(edit values: List<Value>) {
  claim are_by_field(values)
  claim every value in values { (old values).has(value) }
  claim every value in old values { has_as_good(values, value.field, value.position()) }

  values.sort_by(value => (value.field, value.slot, value.percent_lost))
  values.dedup_by(value => value.key())
  values.shrink_to_fit()
}

fn Value.after(self, move: Position) -> Value {
  percent_lost = u8(min(@percent_lost + move.percent_lost, most_coarsened))
  Value { field: @field, percent_lost, slot: u32(move.slot) }
}

// Whether each of the other's values is here too, in as good a condition.
pub fn Values.are_as_good_as(self, other: Values, edit budget: Budget) -> Bool {
  claim if result {
    every value in other.all { has_as_good(@all, value.field, value.position()) }
  }

  var next: Size = 0
  for at, theirs in other.all {
    while next < @all.size and @all[next].key() < theirs.key() { next += 1 }
    if next < @all.size
        and @all[next].key() == theirs.key()
        and @all[next].percent_lost <= theirs.percent_lost {
      next += 1
      continue
    }

    budget.count(max(max(Int(theirs.field), at) + 1, next) * 2 * glance)
    return false
  }

  budget.count(max(other.span(), next) * 2 * glance)
  true
}

fn Value.key(self) -> (u32, Slot) { (@field, @slot) }

// Has a bit set for each field with no intact value, though fields may share one. Values with a bit
// that others lack can't be as good as those, and that's much quicker to test.
pub fn Values.harm_bits(self) -> u64 {
  var bits: u64 = 0, next = 0
  for value in @all {
    if value.percent_lost > 0 { continue }
    bits |= bits_for(next, value.field)
    next = Int(value.field) + 1
  }

  bits | bits_for(next, @field_count)
}

// Has a bit set for each slot that holds a value, though slots may share one. Values that lack a
// bit of others can't be as good as those. It tells apart many that have harmed the same fields.
pub fn Values.slot_bits(self) -> u64 {
  var bits: u64 = 0
  for value in @all { bits |= u64(1) << (value.slot % 64) }
  bits
}

fn bits_for(first: Int, end: Int) -> u64 {
  var bits: u64 = 0
  for field in first..min(end, first + 64) { bits |= u64(1) << (field % 64) }
  bits
}

// It's more for values that are plainly better than others. It isn't a measure of damage.
pub fn Values.condition(self) -> Int { @all.sum(value => all_lost - Int(value.percent_lost)) }

pub fn Values.work_to_keep(self) -> Int { work.of_state(@field_count, @span() - @field_count) }

// The length of a pass over the fields and their values.
pub fn Values.span(self) -> Size { max(@field_count, @all.size) }

// The claims are written in terms of these definitions.

pub spec fn Value.position(self) -> Position {
  Position { slot: @slot, percent_lost: @percent_lost }
}

pub spec fn are_by_field(values: [Value]) -> Bool {
  every j in 0..values.size {
    every i in 0..j { values[i].field <= values[j].field }
  }
}

// The field has a value in this slot, which has lost no more than this.
pub spec fn has_as_good(values: [Value], field: Int, position: Position) -> Bool {
  any value in values {
    value.field == field
      and value.slot == position.slot
      and value.percent_lost <= position.percent_lost
  }
}

pub spec fn are_all_in(values: [Value], others: [Value]) -> Bool {
  every value in values { has_as_good(others, value.field, value.position()) }
}

// Nothing has appeared but by a move, and no move is left out that might be of use.
pub spec fn are_moved(before: [Value], edge: Edge, may_arrive: [Bool], after: [Value]) -> Bool {
  come_from(before, edge, after) and go_to(before, edge, may_arrive, after)
}

pub spec fn come_from(before: [Value], edge: Edge, after: [Value]) -> Bool {
  every value in after {
    any source in before {
      source.field == value.field and edge.takes(source.position(), value.position())
    }
  }
}

pub spec fn go_to(before: [Value], edge: Edge, may_arrive: [Bool], after: [Value]) -> Bool {
  every source in before {
    every move: Position {
      if edge.has_move(source.slot, move) { goes_to(source, move, may_arrive, after) }
    }
  }
}

pub spec fn goes_to(source: Value, move: Position, may_arrive: [Bool], after: [Value]) -> Bool {
  if is_set(may_arrive, move.slot) {
    has_as_good(after, source.field, source.position().after(move))
  }
}

// Ways to finish a chain from one format, each summed up by what it asks of a record and what it
// costs. A finish may stand for several ways, and is then at least as optimistic as each of them.

import ../fates { all_lost, most_coarsened }
import ../network { Edge, Position, Slot }
import ./columns { Column, column_of, left_in_column, unreached }
import ../work { Budget, allocation, glance, lookup, storing }

pub data Finish {
  // The least that a value in each column has still to lose. That's all_lost if it can't arrive.
  loss_left: List<u8>,

  // The slots that have to be populated for its requirements to be met.
  needs: Set<Slot>,

  steps: Size,
}

// Whether a record has all of the watched slots that it needs.
pub fn Finish.is_open_to(self, populated: Set<Slot>, is_watched: [Bool]) -> Bool {
  @needs.all(slot => populated.has(slot) or not is_watched[slot])
}

// Returns the finishes that begin with this edge and go on as the later ones do. They have `size`
// columns, and only the watched slots' requirements count.
pub fn by_way_of(
  edge: Edge,
  later: [Finish],
  columns: [Column],
  size: Size,
  is_watched: [Bool],
  edit budget: Budget,
) -> List<Finish> {
  claim every rest in later {
    if succeeds and can_supply(edge, rest.needs) {
      any finish in result { goes_before(finish, edge, rest, columns) }
    }
  }

  var found = List<Finish>()
  suppliers = if later.all(rest => rest.needs.is_empty()) {
    Suppliers()
  } else {
    suppliers_of(edge, edit budget)
  }

  for at, rest in later {
    invariant every done in later[..at] {
      if can_supply(edge, done.needs) {
        any finish in found { goes_before(finish, edge, done, columns) }
      }
    }

    budget.spend(2 * allocation + (edge.requires.size + rest.needs.size) * storing)
    needs = needs_before(edge, rest.needs, suppliers, is_watched) else continue
    budget.spend(size * work.column + edge.move_count * lookup)
    loss_left = loss_before(edge, rest, columns, size)
    found.push(Finish { loss_left, needs, steps: rest.steps + 1 })
  }

  found
}

// For each slot that an edge may fill, the slot that has to hold a value for that. It's none if the
// edge has a default, or several sources.
type Suppliers = Map<Slot, Slot?>

fn suppliers_of(edge: Edge, edit budget: Budget) -> Suppliers {
  claim if succeeds { are_suppliers(result, edge) }

  budget.spend((edge.move_count + edge.defaults.size) * storing)
  var suppliers = Suppliers()
  for slot in edge.defaults { suppliers[slot] = none }
  for source, moves in edge.moves {
    invariant every slot in edge.defaults { allows(suppliers, slot, none) }
    invariant every each: Slot {
      every move: Position {
        if edge.has_move(each, move) { _rest.has(each) or allows(suppliers, move.slot, each) }
      }
    }

    for at, move in moves.items() {
      invariant every done in moves.items()[..at] { allows(suppliers, done.slot, source) }

      suppliers[move.slot] = if suppliers.has(move.slot) { none } else { source }
    }
  }

  suppliers
}

// Returns none if the edge can't fill a slot that's needed after it.
fn needs_before(
  edge: Edge,
  later: Set<Slot>,
  suppliers: Suppliers,
  is_watched: [Bool],
) -> Set<Slot>? {
  claim if later.is_empty() or are_suppliers(suppliers, edge) {
    if result is some(needs) { are_needed(needs, edge, later) } else { not can_supply(edge, later) }
  }

  var needs = Set.of(edge.requires.filter(slot => is_watched[slot]))
  for slot in later {
    invariant if later.is_empty() or are_suppliers(suppliers, edge) {
      are_needed(needs, edge, later)
    }

    supplier = try suppliers.get(slot)
    if supplier is some(source) { needs.add(source) }
  }

  needs
}

fn loss_before(edge: Edge, later: Finish, columns: [Column], size: Size) -> List<u8> {
  claim every source: Slot {
    every move: Position {
      if edge.has_move(source, move) { allows_for(result, source, move, later, columns) }
    }
  }

  var loss_left = List.filled(size, u8(all_lost))
  loss_left[Int(unreached)] = 0
  for source, moves in edge.moves {
    spec before = loss_left
    for at, move in moves.items() {
      invariant loss_left.size == size
        and every column in 0..size { loss_left[column] <= before[column] }
      invariant every done in moves.items()[..at] {
        allows_for(loss_left, source, done, later, columns)
      }

      left = later.loss_left[Int(columns[move.slot])]
      if left >= all_lost { continue }
      column = Int(columns[source])
      loss_left[column] = min(loss_left[column], u8(min(move.percent_lost + left, most_coarsened)))
    }
  }

  loss_left
}

// Adds a finish to a list in which none beats another, and returns whether that changed the list.
// Steps don't keep a finish on the list, or each detour that saves a field would double it.
// Instead, a finish takes over the steps of any shorter one that it beats.
pub fn offer(edit listed: List<Finish>, take finish: Finish, edit budget: Budget) -> Bool {
  claim result or identical(listed, old listed)
  claim stand_for(listed, old listed) and has_stand_in(listed, old finish)

  spec offered = finish
  var winner = finish
  if listed.find_where(each => each.beats(winner, edit budget)) is some(at) {
    if listed[at].steps <= winner.steps { return false }
    winner = Finish { ..listed.swap_remove(at), steps: winner.steps }
  }

  for at in reverse 0..listed.size {
    invariant at <= listed.size and stands_for(winner, offered)
    invariant every each in old listed { listed.has(each) or stands_for(winner, each) }

    if not winner.beats(listed[at], edit budget) { continue }
    winner.steps = min(winner.steps, listed.swap_remove(at).steps)
  }

  listed.push(winner)
  true
}

// Whether it loses no more than the other from any column, and needs no more. To beat a shorter
// finish it has to need just the same, since a record that has what that one needs may well take
// it.
fn Finish.beats(self, other: Finish, edit budget: Budget) -> Bool {
  claim if result { is_as_kind(self, other) }

  budget.count(lookup)
  if @steps > other.steps and @needs.size != other.needs.size { return false }
  if @loss_left.size != other.loss_left.size { panic("they share a format") }
  for column, left in @loss_left {
    if left > other.loss_left[column] {
      budget.count(column * glance)
      return false
    }
  }

  budget.count(@loss_left.size * glance + @needs.size * lookup)
  other.needs.has_all(@needs)
}

// Merges finishes until there are no more than `most`. Those that are furthest apart stay apart, so
// it's the lesser fields that get blurred. Each column has a weight.
pub fn blurred(
  finishes: [Finish],
  weights: [F64],
  most: Size,
  edit budget: Budget,
) -> List<Finish> {
  claim if succeeds { stand_for(result, finishes) }

  // Each group starts with the finish that's furthest from those that started the others.
  var groups = List<Finish>(), gaps = List.filled(finishes.size, F64.infinity())
  while groups.size < most and gaps.find_max_by(gap => gap) is some(furthest) {
    budget.spend(2 * finishes.size * (lookup + weights.size * glance))
    for at, edit gap in gaps {
      gap = min(gap, finishes[at].gap_to(finishes[furthest], weights))
    }

    groups.push(finishes[furthest])
  }

  for at, finish in finishes {
    invariant stand_for(groups, finishes[..at])

    nearest = groups.find_min_by(group => group.gap_to(finish, weights)) else panic("most isn't 0")
    groups[nearest].take_in(finish)
  }

  groups
}

fn Finish.gap_to(self, other: Finish, weights: [F64]) -> F64 {
  var gap = 0.0
  for column, weight in weights {
    apart = Int(@loss_left[column]) - Int(other.loss_left[column])
    if apart != 0 { gap += weight * F64(apart.abs()) }
  }

  gap
}

fn Finish.take_in(edit self, other: Finish) {
  claim stands_for(self, old self) and stands_for(self, other)

  for column, left in other.loss_left { @loss_left[column] = min(@loss_left[column], left) }

  @needs.retain_all(other.needs)
  @steps = min(@steps, other.steps)
}

// The claims are written in terms of these definitions.

spec fn is_as_kind(finish: Finish, other: Finish) -> Bool {
  (every slot in finish.needs { other.needs.has(slot) }) and every column, left in other.loss_left {
    left >= 100 or (column < finish.loss_left.size and finish.loss_left[column] <= left)
  }
}

pub spec fn stands_for(finish: Finish, other: Finish) -> Bool {
  finish.steps <= other.steps and is_as_kind(finish, other)
}

pub spec fn has_stand_in(finishes: [Finish], other: Finish) -> Bool {
  any finish in finishes { stands_for(finish, other) }
}

pub spec fn stand_for(finishes: [Finish], others: [Finish]) -> Bool {
  every other in others { has_stand_in(finishes, other) }
}

// The finish is no worse than taking the edge and then the rest.
pub spec fn goes_before(finish: Finish, edge: Edge, rest: Finish, columns: [Column]) -> Bool {
  finish.steps <= rest.steps + 1
    and are_needed(finish.needs, edge, rest.needs)
    and every source: Slot {
      every move: Position {
        if edge.has_move(source, move) { allows_for(finish.loss_left, source, move, rest, columns) }
      }
    }
}

pub spec fn allows_for(
  loss_left: [u8],
  source: Slot,
  move: Position,
  later: Finish,
  columns: [Column],
) -> Bool {
  left = left_in_column(later.loss_left, column_of(columns, move.slot))
  left >= 100
    or left_in_column(loss_left, column_of(columns, source)) <= min(move.percent_lost + left, 99)
}

pub spec fn can_supply(edge: Edge, slots: Set<Slot>) -> Bool {
  every slot in slots {
    edge.defaults.has(slot) or any source: Slot { edge.feeds(source, slot) }
  }
}

// Each is required by the edge, or is the only way that it has to fill one of the later ones.
pub spec fn are_needed(needs: Set<Slot>, edge: Edge, later: Set<Slot>) -> Bool {
  every need in needs {
    edge.requires.has(need) or any slot in later {
      not edge.defaults.has(slot) and every source: Slot {
        if edge.feeds(source, slot) { source == need }
      }
    }
  }
}

spec fn are_suppliers(suppliers: Suppliers, edge: Edge) -> Bool {
  (every slot in edge.defaults { allows(suppliers, slot, none) }) and every source: Slot {
    every move: Position {
      if edge.has_move(source, move) { allows(suppliers, move.slot, source) }
    }
  }
}

// The slot is listed, and isn't said to depend on any other source than this.
spec fn allows(suppliers: Suppliers, slot: Slot, source: Slot?) -> Bool {
  suppliers.get(slot) is some(supplier) and (supplier is none or supplier == source)
}

// The converters as a graph, with numbers in place of names, for the search.

import ./converters { Converter, Transfer, declares, transfers }
import ./few { Few }
import ./walks { can_run, has_walk, is_held, is_walk }
import ./work { Budget, allocation, lookup, storing }

pub type Format = Size

// A field of one format. Two formats' fields are different slots, even if they share a name.
pub type Slot = Size

// Where a value is, and how much of it has been lost.
pub data Position { slot: Slot, percent_lost: Int where 0 <= it <= 99 }

pub type Moves = Map<Slot, Few<Position>>

pub data Edge {
  from: Format,
  to: Format,
  requires: List<Slot>,

  // Everywhere that each slot's value goes, and how much this converter takes from it.
  moves: Moves,
  move_count: Size,

  defaults: List<Slot>,
}

// Returns the slots that hold a value after this step, given those that did before it.
pub fn Edge.populated_after(self, before: Set<Slot>, edit budget: Budget) -> Set<Slot> {
  claim every slot: Slot {
    result.has(slot) == (@defaults.has(slot) or any source in before { @feeds(source, slot) })
  }

  budget.count(allocation + (@defaults.size + before.size) * storing)
  var after = Set.of(@defaults)
  for slot in before {
    invariant every each: Slot {
      after.has(each)
        == (@defaults.has(each)
          or any source in before { not _rest.has(source) and @feeds(source, each) })
    }

    moves = @moves.get(slot)?.items() else continue
    budget.count((moves.size - 1) * storing)
    spec earlier = after
    for at, move in moves {
      invariant every each: Slot {
        after.has(each) == (earlier.has(each) or any done in moves[..at] { done.slot == each })
      }

      after.add(move.slot)
    }
  }

  after
}

pub type Network {
  pub readonly formats: Set<Text> = Set(),
  pub readonly slots: Set<(Format, Text)> = Set(),

  // Each converter's edge is at the converter's own index.
  pub readonly edges: List<Edge> = [],

  // The indexes of the edges that leave each format.
  pub readonly outgoing: List<List<Size>> = [],
}
  claim @outgoing.size == @formats.size
  claim every edge in @edges { fits(edge, @formats.size, @slots) }
  claim every at, edge in @edges {
    @outgoing.get(edge.from) is some(leaving) and leaving.has(at)
  }
  claim every format, leaving in @outgoing {
    every index in leaving { @edges.get(index) is some(edge) and edge.from == format }
  }

pub fn Network.new(converters: [Converter]) -> Network {
  claim result.models(converters) and result.only_has_formats_of(converters)

  var network = Network {}
  for at, converter in converters {
    invariant network.models(converters[..at]) and network.only_has_formats_of(converters[..at])

    network.add(converter)
  }

  network
}

// Returns none for a field that no converter requires, passes on or supplies.
pub fn Network.slot(self, format: Format, name: Str) -> Slot? {
  claim if result is some(slot) {
    is_slot(@slots, slot, format, name)
  } else {
    every slot in 0..@slots.size { not is_slot(@slots, slot, format, name) }
  }

  try @slots.position((format, copy name))
}

// Whether any chain leads from one format to the other, whatever it requires or loses.
pub fn Network.joins(self, from: Format, to: Format) -> Bool {
  claim result == any walk: List<Size> { is_walk(self, from, to, walk) }

  prove is_walk(self, from, from, [])
  var reached = Set.of([from]), pending: List<Format> = [from]
  while pending.pop() is some(format) {
    invariant every each in reached { has_walk(self, from, each, reached.size) }
    invariant every each in pending { reached.has(each) }
    invariant reached.has(from) and every edge in @edges {
      if reached.has(edge.from) { reached.has(edge.to) or pending.has(edge.from) }
    }

    for done, index in @outgoing[format] {
      invariant reached.has(format)
        and every each in reached { has_walk(self, from, each, reached.size) }
      invariant every each in pending { reached.has(each) }
      invariant reached.has(from) and every at, edge in @edges {
        if reached.has(edge.from) {
          reached.has(edge.to) or pending.has(edge.from) or @outgoing[format][done..].has(at)
        }
      }

      proof walks.walk_goes_on(self, from, index, reached.size)
      if reached.add(@edges[index].to) { pending.push(@edges[index].to) }
    }
  }

  prove every walk: List<Size> {
    if is_walk(self, from, to, walk) {
      every at in 0..walk.size + 1 { reached.has(walks.format_at(self, from, walk, at)) }
    }
  }

  reached.has(to)
}

// Returns the slots that a chain requires and won't find populated.
pub fn Network.unmet_requirements(
  self,
  chain: [Size],
  at_start: [Slot],
  edit budget: Budget,
) -> List<Slot> {
  claim succeeds or budget.is_limited()
  claim if succeeds { result.is_empty() == can_run(self, at_start, chain) }

  var populated = Set.of(at_start), unmet = List<Slot>()
  for at, index in chain {
    invariant every slot: Slot {
      populated.has(slot) == is_held(self, at_start, chain, at, slot)
    }

    invariant unmet.is_empty() == every step in 0..at {
      every slot in walks.edge_at(self, chain, step).requires {
        is_held(self, at_start, chain, step, slot)
      }
    }

    edge = @edges[index]
    budget.spend(edge.requires.size * lookup)
    unmet.extend(edge.requires.filter(slot => not populated.has(slot)))
    populated = edge.populated_after(populated, edit budget)
  }

  unmet
}

fn Network.add(edit self, converter: Converter) {
  claim @edges.size == old @edges.size + 1 and identical(@edges[..old @edges.size], old @edges)
  claim @extends(old self) and @is_edge_of(@edges[old @edges.size], converter)
  claim every name in @formats {
    (old @formats).has(name) or name == converter.from or name == converter.to
  }

  from = @add_format(converter.from)
  to = @add_format(converter.to)
  var moves = Moves(), move_count: Size = 0
  all = transfers(converter)
  spec start = self
  for at, transfer in all {
    invariant @extends(start)
      and identical(@edges, start.edges)
      and identical(@formats, start.formats)
    invariant are_declared(@slots, moves, from, to, converter)
    invariant every earlier in all[..at] { has_move_for(@slots, moves, from, to, earlier) }

    source = @add_slot(from, transfer.from)
    move = Position { slot: @add_slot(to, transfer.to), percent_lost: transfer.percent_lost }
    if few.add(edit moves, source, move) { move_count += 1 }
  }

  requires = @add_slots(from, converter.requires)
  defaults = @add_slots(to, converter.defaults)
  @outgoing[from].push(@edges.size)
  @edges.push(Edge { from, to, requires, moves, move_count, defaults })
}

fn Network.add_format(edit self, name: Str) -> Format {
  claim @extends(old self) and identical(@edges, old @edges) and @is_format(result, name)
  claim every each in @formats { (old @formats).has(each) or each == name }

  if @formats.position(name) is some(format) { return format }
  @formats.add(name)
  @outgoing.push([])
  @formats.size - 1
}

fn Network.add_slots(edit self, format: Format, names: [Text]) -> List<Slot> {
  claim @extends(old self) and identical(@edges, old @edges) and identical(@formats, old @formats)
  claim are_slots(@slots, result, format, names)

  var slots = List<Slot>()
  for name in names { slots.push(@add_slot(format, name)) }
  slots
}

fn Network.add_slot(edit self, format: Format, name: Str) -> Slot {
  claim @extends(old self) and identical(@edges, old @edges) and identical(@formats, old @formats)
  claim is_slot(@slots, result, format, name)

  if @slot(format, name) is some(slot) { return slot }
  @slots.put((format, copy name))
  @slots.size - 1
}

// The claims are written in terms of these definitions.

pub type Slots = Set<(Format, Text)>

pub spec fn lists(moves: Moves, source: Slot, move: Position) -> Bool {
  moves.get(source) is some(listed) and listed.items().has(move)
}

pub spec fn Edge.has_move(self, source: Slot, move: Position) -> Bool {
  lists(@moves, source, move)
}

pub spec fn Edge.feeds(self, source: Slot, slot: Slot) -> Bool {
  any move: Position { @has_move(source, move) and move.slot == slot }
}

pub spec fn Position.after(self, move: Position) -> Position {
  Position { slot: move.slot, percent_lost: min(@percent_lost + move.percent_lost, 99) }
}

// One of the edge's moves takes a value from the first position to the second.
pub spec fn Edge.takes(self, before: Position, after: Position) -> Bool {
  any move: Position { @has_move(before.slot, move) and after == before.after(move) }
}

pub spec fn is_in(slots: Slots, slot: Slot, format: Format) -> Bool {
  slot < slots.size and slots.keys()[slot].0 == format
}

pub spec fn is_slot(slots: Slots, slot: Slot, format: Format, name: Str) -> Bool {
  is_in(slots, slot, format) and slots.keys()[slot].1 == name
}

pub spec fn are_slots(slots: Slots, listed: [Slot], format: Format, names: [Text]) -> Bool {
  listed.size == names.size
    and every at in 0..names.size { is_slot(slots, listed[at], format, names[at]) }
}

pub spec fn Network.is_format(self, format: Format, name: Str) -> Bool {
  format < @formats.size and @formats.keys()[format] == name
}

// The edge only reads its first format's slots, and only writes its second's.
pub spec fn fits(edge: Edge, format_count: Size, slots: Slots) -> Bool {
  edge.from < format_count
    and edge.to < format_count
    and (every slot in edge.requires { is_in(slots, slot, edge.from) })
    and (every slot in edge.defaults { is_in(slots, slot, edge.to) })
    and every source: Slot {
      every move: Position {
        if edge.has_move(source, move) {
          is_in(slots, source, edge.from) and is_in(slots, move.slot, edge.to)
        }
      }
    }
}

// Each converter's edge says all that it declares, and nothing else.
pub spec fn Network.models(self, converters: [Converter]) -> Bool {
  @edges.size == converters.size
    and every at in 0..converters.size { @is_edge_of(@edges[at], converters[at]) }
}

pub spec fn Network.only_has_formats_of(self, converters: [Converter]) -> Bool {
  every name in @formats {
    any each in converters { each.from == name or each.to == name }
  }
}

pub spec fn Network.is_edge_of(self, edge: Edge, converter: Converter) -> Bool {
  @is_format(edge.from, converter.from)
    and @is_format(edge.to, converter.to)
    and are_slots(@slots, edge.requires, edge.from, converter.requires)
    and are_slots(@slots, edge.defaults, edge.to, converter.defaults)
    and are_declared(@slots, edge.moves, edge.from, edge.to, converter)
    and every transfer: Transfer {
      if declares(converter, transfer) {
        has_move_for(@slots, edge.moves, edge.from, edge.to, transfer)
      }
    }
}

pub spec fn are_declared(
  slots: Slots,
  moves: Moves,
  from: Format,
  to: Format,
  converter: Converter,
) -> Bool {
  every source: Slot {
    every move: Position {
      if lists(moves, source, move) { is_declared_move(slots, from, to, source, move, converter) }
    }
  }
}

pub spec fn is_declared_move(
  slots: Slots,
  from: Format,
  to: Format,
  source: Slot,
  move: Position,
  converter: Converter,
) -> Bool {
  is_in(slots, source, from) and is_in(slots, move.slot, to) and declares(converter, Transfer {
    from: slots.keys()[source].1,
    to: slots.keys()[move.slot].1,
    percent_lost: move.percent_lost,
  })
}

pub spec fn has_move_for(
  slots: Slots,
  moves: Moves,
  from: Format,
  to: Format,
  transfer: Transfer,
) -> Bool {
  any source: Slot {
    any move: Position {
      lists(moves, source, move)
        and is_slot(slots, source, from, transfer.from)
        and is_slot(slots, move.slot, to, transfer.to)
        and move.percent_lost == transfer.percent_lost
    }
  }
}

// Each format and slot of the earlier network has kept its number.
spec fn Network.extends(self, earlier: Network) -> Bool {
  earlier.formats.size <= @formats.size
    and earlier.slots.size <= @slots.size
    and (every at in 0..earlier.formats.size { @formats.keys()[at] == earlier.formats.keys()[at] })
    and every at in 0..earlier.slots.size { @slots.keys()[at] == earlier.slots.keys()[at] }
}

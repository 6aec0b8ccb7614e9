// The converters as a graph, with numbers in place of names, for the search.

import graph
import ./converters { Converter, transfers }

pub type Format = Size

// A field of one format. Two formats' fields are different slots, even if they share a name.
pub type Slot = Size

// Where a field is, and how much of it has been lost.
pub data Position { slot: Slot, percent_lost: Int }

pub data Edge {
  from: Format,
  to: Format,
  requires: List<Slot>,

  // Where each field that survives goes, and how much this converter takes from it.
  moves: Map<Slot, Position>,

  defaults: List<Slot>,
}

// Returns the slots that hold a value after this step, given those that did before it.
pub fn Edge.populated_after(self, before: Set<Slot>) -> Set<Slot> {
  var after = Set.of(@defaults)
  for slot in before {
    if @moves.get(slot) is some(move) { after.add(move.slot) }
  }

  after
}

pub type Network {
  pub readonly formats: Set<Text> = Set(),
  pub readonly slots: Set<(Format, Text)> = Set(),

  // Each converter's edge is at the converter's own index.
  pub readonly edges: List<Edge> = [],

  // The indexes of the edges that leave each format.
  pub readonly outgoing: List<List<Size>> = [],
}

pub fn Network.new(converters: [Converter]) -> Network {
  var network = Network {}
  for converter in converters { network.add(converter) }
  network
}

// Returns none for a field that no converter requires, passes on or supplies.
pub fn Network.slot(self, format: Format, name: Str) -> Slot? {
  try @slots.position((format, copy name))
}

// Whether any chain leads from one format to the other, whatever it requires or loses.
pub fn Network.joins(self, from: Format, to: Format) -> Bool {
  graph.reachable([from], format => @outgoing[format].map(index => @edges[index].to)).has(to)
}

// Returns the slots that a chain requires and won't find populated.
pub fn Network.unmet_requirements(self, chain: [Size], at_start: [Slot]) -> List<Slot> {
  var populated = Set.of(at_start), unmet = List<Slot>()
  for index in chain {
    edge = @edges[index]
    unmet.extend(edge.requires.filter(slot => not populated.has(slot)))
    populated = edge.populated_after(populated)
  }

  unmet
}

fn Network.add(edit self, converter: Converter) {
  from = @add_format(converter.from)
  to = @add_format(converter.to)
  var moves = Map<Slot, Position>()
  for transfer in transfers(converter) {
    source = @add_slot(from, transfer.from)
    moves[source] = Position {
      slot: @add_slot(to, transfer.to),
      percent_lost: transfer.percent_lost,
    }
  }

  requires = converter.requires.map(name => @add_slot(from, name))
  defaults = converter.defaults.map(name => @add_slot(to, name))
  @outgoing[from].push(@edges.size)
  @edges.push(Edge { from, to, requires, moves, defaults })
}

fn Network.add_format(edit self, name: Str) -> Format {
  if @formats.position(name) is some(format) { return format }
  @formats.add(name)
  @outgoing.push([])
  @formats.size - 1
}

fn Network.add_slot(edit self, format: Format, name: Str) -> Slot {
  if @slot(format, name) is some(slot) { return slot }
  @slots.put((format, copy name))
  @slots.size - 1
}

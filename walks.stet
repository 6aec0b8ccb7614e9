// The rules again, for a walk through the network, which is a list of its edges' indexes. The
// search is proved against these, and the lemmas in proofs/walks.stet show that they mean the same
// as the rules for a chain of converters. None of this is ever run.

part proofs/walks

import ./chains { Field, damage_of, is_allowed, is_populated, leads, meets_requirements, tolerates }
import ./converters { Converter, Transfer, declares }
import ./fates { Place, arrives, hands_on, loss }
import ./network { Edge, Format, Network, Position, Slot, is_slot }

// The edge that a walk takes at this step. Where there's none, it's one that passes nothing on.
pub spec fn edge_at(network: Network, walk: [Size], at: Int) -> Edge {
  if 0 <= at < walk.size and walk[at] < network.edges.size { return network.edges[walk[at]] }
  Edge { from: 0, to: 0, requires: [], moves: Map(), move_count: 0, defaults: [] }
}

// The format that a walk is in after this many steps.
pub spec fn format_at(network: Network, from: Format, walk: [Size], steps: Int) -> Format {
  if steps <= 0 { from } else { edge_at(network, walk, steps - 1).to }
}

pub spec fn is_walk(network: Network, from: Format, to: Format, walk: [Size]) -> Bool {
  format_at(network, from, walk, walk.size) == to and every at in 0..walk.size {
    walk[at] < network.edges.size
      and edge_at(network, walk, at).from == format_at(network, from, walk, at)
  }
}

pub spec fn has_walk(network: Network, from: Format, to: Format, most_steps: Int) -> Bool {
  any walk: List<Size> { walk.size <= most_steps and is_walk(network, from, to, walk) }
}

pub spec fn slot_of(network: Network, format: Format, name: Text) -> Slot? {
  opaque

  claim if result is some(slot) {
    is_slot(network.slots, slot, format, name)
  } else {
    every slot in 0..network.slots.size { not is_slot(network.slots, slot, format, name) }
  }

  try network.slots.position((format, name))
}

// Whether the slot has a value after this many steps.
pub spec fn is_held(
  network: Network,
  at_start: [Slot],
  walk: [Size],
  steps: Int,
  slot: Slot,
) -> Bool {
  if steps <= 0 { return at_start.has(slot) }
  edge = edge_at(network, walk, steps - 1)
  edge.defaults.has(slot) or any source: Slot {
    edge.feeds(source, slot) and is_held(network, at_start, walk, steps - 1, source)
  }
}

pub spec fn can_run(network: Network, at_start: [Slot], walk: [Size]) -> Bool {
  every at in 0..walk.size {
    every slot in edge_at(network, walk, at).requires { is_held(network, at_start, walk, at, slot) }
  }
}

// Whether the value that started in a slot, or a copy of it, is here after this many steps.
pub spec fn reaches(
  network: Network,
  start: Slot?,
  walk: [Size],
  steps: Int,
  position: Position,
) -> Bool {
  if steps <= 0 { return start == position.slot and position.percent_lost == 0 }
  any before: Position {
    reaches(network, start, walk, steps - 1, before)
      and edge_at(network, walk, steps - 1).takes(before, position)
  }
}

// The least that it has lost, wherever the whole walk takes it.
pub spec fn loss_from(network: Network, start: Slot?, walk: [Size]) -> Int {
  opaque

  claim 0 <= result <= 100
  claim result == 100 or any position: Position {
    reaches(network, start, walk, walk.size, position) and position.percent_lost == result
  }

  claim every position: Position {
    if reaches(network, start, walk, walk.size, position) { result <= position.percent_lost }
  }

  least_loss(network, start, walk, 0)
}

// The first percentage, from this one up, with which it arrives.
spec fn least_loss(network: Network, start: Slot?, walk: [Size], percent: Int) -> Int {
  require 0 <= percent <= 100
  decreases 100 - percent
  claim percent <= result <= 100
  claim result == 100 or any position: Position {
    reaches(network, start, walk, walk.size, position) and position.percent_lost == result
  }

  claim every position: Position {
    if reaches(network, start, walk, walk.size, position) {
      not (percent <= position.percent_lost < result)
    }
  }

  is_found = any position: Position {
    reaches(network, start, walk, walk.size, position) and position.percent_lost == percent
  }

  if is_found or percent == 100 { percent } else { least_loss(network, start, walk, percent + 1) }
}

pub spec fn loss_on(network: Network, from: Format, walk: [Size], field: Field) -> Int {
  loss_from(network, slot_of(network, from, field.name), walk)
}

pub spec fn damage_on(network: Network, from: Format, walk: [Size], fields: [Field]) -> Int {
  claim result >= 0

  fields.sum(field => Int(field.importance) * loss_on(network, from, walk, field))
}

pub spec fn is_tolerable(network: Network, from: Format, walk: [Size], fields: [Field]) -> Bool {
  every field in fields { tolerates(field, loss_on(network, from, walk, field)) }
}

pub spec fn slots_of(network: Network, format: Format, fields: [Field]) -> [Slot] {
  fields.filter_map(field => slot_of(network, format, field.name))
}

pub spec fn may_take(
  network: Network,
  from: Format,
  to: Format,
  walk: [Size],
  fields: [Field],
) -> Bool {
  is_walk(network, from, to, walk)
    and can_run(network, slots_of(network, from, fields), walk)
    and is_tolerable(network, from, walk, fields)
}

// The walks that the search has to consider, which stop as soon as they reach the target.
pub spec fn is_direct(
  network: Network,
  from: Format,
  to: Format,
  at_start: [Slot],
  walk: [Size],
) -> Bool {
  walk.size > 0
    and is_walk(network, from, to, walk)
    and can_run(network, at_start, walk)
    and every at in 0..walk.size { edge_at(network, walk, at).from != to }
}

// The walk as far as its first arrival in a format.
pub spec fn cut_short(network: Network, to: Format, walk: [Size]) -> [Size] {
  opaque
  last = walk.find_where(index => index < network.edges.size and network.edges[index].to == to)
    else return walk
  walk[..last + 1]
}

// The walk takes these converters' edges.
pub spec fn takes(network: Network, walk: [Size], steps: [Converter]) -> Bool {
  walk.size == steps.size and every at in 0..walk.size {
    walk[at] < network.edges.size and network.is_edge_of(edge_at(network, walk, at), steps[at])
  }
}

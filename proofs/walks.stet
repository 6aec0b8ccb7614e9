// Shows that a walk and its chain of converters are allowed alike, and do the same damage.

part of walks

pub proof fn walk_matches_chain(
  network: Network,
  source: Format,
  target: Format,
  walk: [Size],
  from: Str,
  to: Str,
  steps: [Converter],
  fields: [Field],
) {
  require takes(network, walk, steps), source != target
  require network.is_format(source, from), network.is_format(target, to)
  claim is_walk(network, source, target, walk) == leads(from, to, steps)
  claim may_take(network, source, target, walk, fields) == is_allowed(from, to, steps, fields)
  claim if leads(from, to, steps) {
    damage_on(network, source, walk, fields) == damage_of(steps, fields)
  }

  if leads(from, to, steps) {
    requirements_match(network, source, target, walk, steps, fields)
    prove every field in fields {
      loss_on(network, source, walk, field) == loss(field.name, steps)
    } by {
      positions_match(network, source, target, walk, steps, field.name, walk.size)
    }
  }
}

proof fn requirements_match(
  network: Network,
  from: Format,
  to: Format,
  walk: [Size],
  steps: [Converter],
  fields: [Field],
) {
  require takes(network, walk, steps), is_walk(network, from, to, walk)
  claim can_run(network, slots_of(network, from, fields), walk) == meets_requirements(steps, fields)

  prove every at in 0..walk.size {
    (every slot in edge_at(network, walk, at).requires {
      is_held(network, slots_of(network, from, fields), walk, at, slot)
    }) == every name in steps[at].requires { is_populated(name, steps[..at], fields) }
  } by {
    holdings_match(network, from, to, walk, steps, fields, at)
  }
}

spec fn holds_the_same(
  network: Network,
  from: Format,
  walk: [Size],
  steps: [Converter],
  fields: [Field],
  at: Int,
) -> Bool {
  0 <= at <= steps.size and every slot in 0..network.slots.size {
    if network.slots.key_at(slot).0 == format_at(network, from, walk, at) {
      is_held(network, slots_of(network, from, fields), walk, at, slot)
        == is_populated(network.slots.key_at(slot).1, steps[..at], fields)
    }
  }
}

proof fn holdings_match(
  network: Network,
  from: Format,
  to: Format,
  walk: [Size],
  steps: [Converter],
  fields: [Field],
  at: Int,
) {
  require takes(network, walk, steps), is_walk(network, from, to, walk), 0 <= at <= walk.size
  claim holds_the_same(network, from, walk, steps, fields, at)

  if at > 0 {
    holdings_match(network, from, to, walk, steps, fields, at - 1)
    edge = edge_at(network, walk, at - 1)
    prove every transfer: Transfer {
      if declares(steps[at - 1], transfer) {
        slot_of(network, edge.from, transfer.from) is some(source)
          and slot_of(network, edge.to, transfer.to) is some(slot)
          and edge.feeds(source, slot)
      }
    } by {
      move_matches(network, edge, steps[at - 1], transfer)
    }
  }
}

proof fn move_matches(network: Network, edge: Edge, step: Converter, transfer: Transfer) {
  require network.is_edge_of(edge, step), declares(step, transfer)
  claim slot_of(network, edge.from, transfer.from) is some(source)
    and slot_of(network, edge.to, transfer.to) is some(slot)
    and edge.has_move(source, Position { slot, percent_lost: transfer.percent_lost })
}

// A field that no converter mentions has no slot to start in, so the two only agree after a step.
proof fn positions_match(
  network: Network,
  from: Format,
  to: Format,
  walk: [Size],
  steps: [Converter],
  name: Text,
  at: Int,
) {
  require takes(network, walk, steps), is_walk(network, from, to, walk), 0 <= at <= walk.size

  spec start = slot_of(network, from, name)
  spec format = format_at(network, from, walk, at)
  claim every position: Position {
    if reaches(network, start, walk, at, position) {
      any place: Place {
        arrives(name, steps[..at], place) and is_at(network, format, position, place)
      }
    }
  }

  claim every place: Place {
    if arrives(name, steps[..at], place) and (at > 0 or start is not none) {
      any position: Position {
        reaches(network, start, walk, at, position) and is_at(network, format, position, place)
      }
    }
  }

  if at > 0 {
    positions_match(network, from, to, walk, steps, name, at - 1)
    edge = edge_at(network, walk, at - 1)
    prove every before: Position {
      every after: Position {
        every place: Place {
          if arrives(name, steps[..at - 1], place)
              and is_at(network, edge.from, before, place)
              and edge.takes(before, after) {
            any next: Place {
              arrives(name, steps[..at], next) and is_at(network, format, after, next)
            }
          }
        }
      }
    } by {
      move_is_declared(network, edge, steps[at - 1], before, after, place)
    }

    prove every place: Place {
      every next: Place {
        if arrives(name, steps[..at - 1], place) and hands_on(steps[at - 1], place, next) {
          any after: Position {
            reaches(network, start, walk, at, after) and is_at(network, format, after, next)
          }
        }
      }
    } by {
      transfer_has_a_move(network, edge, steps[at - 1], place, next)
    }
  } else {
    prove arrives(name, steps[..at], Place { name, percent_lost: 0 })
    if start is some(slot) {
      prove reaches(network, start, walk, at, Position { slot, percent_lost: 0 })
    }
  }
}

proof fn move_is_declared(
  network: Network,
  edge: Edge,
  step: Converter,
  before: Position,
  after: Position,
  place: Place,
) {
  require network.is_edge_of(edge, step),
    is_at(network, edge.from, before, place),
    edge.takes(before, after)
  claim any next: Place {
    hands_on(step, place, next) and is_at(network, edge.to, after, next)
  }

  prove after.slot < network.slots.size

  next = Place { name: network.slots.keys()[after.slot].1, percent_lost: after.percent_lost }
  prove hands_on(step, place, next) and is_at(network, edge.to, after, next)
}

proof fn transfer_has_a_move(
  network: Network,
  edge: Edge,
  step: Converter,
  place: Place,
  next: Place,
) {
  require network.is_edge_of(edge, step), hands_on(step, place, next)
  claim slot_of(network, edge.from, place.name) is some(source)
    and slot_of(network, edge.to, next.name) is some(slot)
    and edge.takes(
      Position { slot: source, percent_lost: place.percent_lost },
      Position { slot, percent_lost: next.percent_lost },
    )
}

spec fn is_at(network: Network, format: Format, position: Position, place: Place) -> Bool {
  is_slot(network.slots, position.slot, format, place.name)
    and position.percent_lost == place.percent_lost
}

pub proof fn prefix_moves_alike(
  network: Network,
  start: Slot?,
  short: [Size],
  long: [Size],
  steps: Int,
) {
  require short.is_prefix_of(long), 0 <= steps <= short.size
  claim every position: Position {
    reaches(network, start, short, steps, position)
      == reaches(network, start, long, steps, position)
  }

  if steps > 0 { prefix_moves_alike(network, start, short, long, steps - 1) }
}

proof fn prefix_holds_alike(
  network: Network,
  at_start: [Slot],
  short: [Size],
  long: [Size],
  steps: Int,
) {
  require short.is_prefix_of(long), 0 <= steps <= short.size
  claim every slot: Slot {
    is_held(network, at_start, short, steps, slot) == is_held(network, at_start, long, steps, slot)
  }

  if steps > 0 {
    prefix_holds_alike(network, at_start, short, long, steps - 1)
  }
}

proof fn losses_only_grow(network: Network, start: Slot?, walk: [Size], earlier: Int, later: Int) {
  require 0 <= earlier <= later
  claim every after: Position {
    if reaches(network, start, walk, later, after) {
      any before: Position {
        reaches(network, start, walk, earlier, before) and before.percent_lost <= after.percent_lost
      }
    }
  }

  if earlier < later { losses_only_grow(network, start, walk, earlier, later - 1) }
}

pub proof fn cutting_short_does_no_harm(
  network: Network,
  from: Format,
  to: Format,
  walk: [Size],
  fields: [Field],
) {
  require may_take(network, from, to, walk, fields), from != to

  spec short = cut_short(network, to, walk)
  claim short.size <= walk.size
    and is_direct(network, from, to, slots_of(network, from, fields), short)
  claim is_tolerable(network, from, short, fields)
  claim damage_on(network, from, short, fields) <= damage_on(network, from, walk, fields)

  prove every at in 0..short.size {
    every slot in edge_at(network, short, at).requires {
      is_held(network, slots_of(network, from, fields), short, at, slot)
    }
  } by {
    prefix_holds_alike(network, slots_of(network, from, fields), short, walk, at)
  }

  prove every field in fields {
    loss_on(network, from, short, field) <= loss_on(network, from, walk, field)
  } by {
    prefix_moves_alike(network, slot_of(network, from, field.name), short, walk, short.size)
    losses_only_grow(network, slot_of(network, from, field.name), walk, short.size, walk.size)
  }
}

pub proof fn walk_goes_on(network: Network, from: Format, index: Size, most_steps: Int) {
  require index < network.edges.size, has_walk(network, from, network.edges[index].from, most_steps)
  require most_steps < 1 << 48  // A list has room for no more.
  claim has_walk(network, from, network.edges[index].to, most_steps + 1)

  prove every walk: List<Size> {
    if walk.size <= most_steps and is_walk(network, from, network.edges[index].from, walk) {
      has_walk(network, from, network.edges[index].to, most_steps + 1)
    }
  } by {
    shows_a_walk(network, from, network.edges[index].to, walk + [index], most_steps + 1)
  }
}

proof fn shows_a_walk(network: Network, from: Format, to: Format, walk: [Size], most_steps: Int) {
  require is_walk(network, from, to, walk), walk.size <= most_steps <= 1 << 48
  claim has_walk(network, from, to, most_steps)
}

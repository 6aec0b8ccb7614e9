// What each of the passes in prospects.stet settles on, and why that holds along a whole walk.

part of prospects

// If the edge's requirements might be met, then all that follows from that has been marked.
spec fn is_spread(edge: Edge, is_runnable: Bool, may_hold: [Bool], is_reached: [Bool]) -> Bool {
  if every slot in edge.requires { is_set(may_hold, slot) } {
    is_runnable
      and is_set(is_reached, edge.to)
      and (every slot in edge.defaults { is_set(may_hold, slot) })
      and every source: Slot {
        every move: Position {
          if edge.has_move(source, move) and is_set(may_hold, source) {
            is_set(may_hold, move.slot)
          }
        }
      }
  }
}

proof fn walk_is_runnable(
  network: Network,
  from: Format,
  to: Format,
  at_start: [Slot],
  walk: [Size],
  is_runnable: [Bool],
  may_hold: [Bool],
  is_reached: [Bool],
  steps: Int,
) {
  require is_direct(network, from, to, at_start, walk), 0 <= steps <= walk.size
  require every slot in at_start { is_set(may_hold, slot) }
  require every at, edge in network.edges {
    if edge.from != to and (edge.from == from or is_set(is_reached, edge.from)) {
      is_spread(edge, is_set(is_runnable, at), may_hold, is_reached)
    }
  }

  claim every at in 0..steps { is_set(is_runnable, walk[at]) }
  claim steps == 0 or is_set(is_reached, format_at(network, from, walk, steps))
  claim every slot: Slot {
    if is_held(network, at_start, walk, steps, slot) { is_set(may_hold, slot) }
  }

  if steps > 0 {
    walk_is_runnable(
      network,
      from,
      to,
      at_start,
      walk,
      is_runnable,
      may_hold,
      is_reached,
      steps - 1,
    )
  }
}

spec fn is_within_a_step(steps_left: [Size?], from: Format, to: Format) -> Bool {
  if distance(steps_left, to) is some(after) {
    distance(steps_left, from) is some(before) and before <= after + 1
  }
}

// The queue is in order of distance, spans at most one step, and starts after all that's settled.
spec fn is_in_order(queue: [(Format, Size)], steps_left: [Size?]) -> Bool {
  (every j in 0..queue.size {
    every i in 0..j { queue[i].1 <= queue[j].1 <= queue[i].1 + 1 }
  })
    and every entry in queue {
      every settled in steps_left {
        if settled is some(steps) { steps <= entry.1 }
      }
    }
}

proof fn steps_left_are_optimistic(
  network: Network,
  from: Format,
  to: Format,
  at_start: [Slot],
  walk: [Size],
  edges: [Size],
  steps_left: [Size?],
  first: Int,
) {
  require is_direct(network, from, to, at_start, walk), 0 <= first < walk.size
  require distance(steps_left, to) == 0, every index in walk { edges.has(index) }
  require every index in edges {
    network.edges.get(index) is some(edge) and is_within_a_step(steps_left, edge.from, edge.to)
  }

  claim every at in first..walk.size {
    distance(steps_left, edge_at(network, walk, at).to) is some(left) and left < walk.size - at
  }

  decreases walk.size - first

  if first + 1 < walk.size {
    steps_left_are_optimistic(network, from, to, at_start, walk, edges, steps_left, first + 1)
  }
}

// Each of these edges is listed under its format and, unless it ends the walk, under its slots.
spec fn are_sorted_out(
  network: Network,
  to: Format,
  edges: [Size],
  outgoing: [List<Size>],
  arrivals: [List<Position>],
) -> Bool {
  every index in edges {
    network.edges.get(index) is some(edge)
      and outgoing.get(edge.from) is some(leaving)
      and leaving.has(index)
      and (edge.to == to or has_moves(arrivals, edge))
  }
}

// Nothing has been removed, and only the edge's own outputs have gained anything.
spec fn only_adds_for(edge: Edge, before: [List<Position>], after: [List<Position>]) -> Bool {
  before.size == after.size and every slot in 0..before.size {
    (every source in before[slot] { after[slot].has(source) })
      and (after[slot].size == before[slot].size or any source: Slot { edge.feeds(source, slot) })
  }
}

// Nothing is listed as arriving in this format.
spec fn avoids(network: Network, arrivals: [List<Position>], format: Format) -> Bool {
  every slot, sources in arrivals {
    if is_in(network.slots, slot, format) { sources.is_empty() }
  }
}

// The last edge's outputs are neither its own inputs nor those of any other edge.
spec fn stands_apart(last: Edge, arrivals: [List<Position>]) -> Bool {
  every source: Slot {
    every move: Position {
      if last.has_move(source, move) {
        (every other: Position { not last.has_move(move.slot, other) })
          and if arrivals.get(move.slot) is some(sources) { sources.is_empty() }
      }
    }
  }
}

spec fn has_last_moves(loss_left: [u8], last: Edge) -> Bool {
  every source: Slot {
    every move: Position {
      if last.has_move(source, move) { is_last_move(loss_left, source, move) }
    }
  }
}

spec fn is_last_move(loss_left: [u8], source: Slot, move: Position) -> Bool {
  left_in(loss_left, move.slot) == 0 and left_in(loss_left, source) <= move.percent_lost
}

// None of these sources could lower its estimate by moving into the slot.
spec fn is_relaxed(loss_left: [u8], slot: Slot, sources: [Position]) -> Bool {
  left_in(loss_left, slot) >= 100 or every source in sources {
    left_in(loss_left, source.slot) <= min(source.percent_lost + left_in(loss_left, slot), 99)
  }
}

spec fn is_relaxed_but(loss_left: [u8], arrivals: [List<Position>], pending: [Slot]) -> Bool {
  every slot in 0..arrivals.size {
    pending.has(slot) or is_relaxed(loss_left, slot, arrivals[slot])
  }
}

spec fn is_ending_of(ending: Ending, last: Edge, arrivals: [List<Position>]) -> Bool {
  has_last_moves(ending.loss_left, last) and is_relaxed_but(ending.loss_left, arrivals, [])
}

proof fn ending_foresees_throughout(
  network: Network,
  walk: [Size],
  ending: Ending,
  arrivals: [List<Position>],
) {
  require walk.size > 0, is_ending_of(ending, edge_at(network, walk, walk.size - 1), arrivals)
  require every at in 0..walk.size - 1 { has_moves(arrivals, edge_at(network, walk, at)) }
  claim foresees_throughout(ending, network, walk)

  prove every start: Slot? {
    every at in 1..walk.size + 1 { foresees_at(ending, network, start, walk, at) }
  } by {
    ending_foresees_at(network, walk, ending, arrivals, start, at)
  }
}

proof fn ending_foresees_at(
  network: Network,
  walk: [Size],
  ending: Ending,
  arrivals: [List<Position>],
  start: Slot?,
  at: Int,
) {
  require 1 <= at <= walk.size,
    is_ending_of(ending, edge_at(network, walk, walk.size - 1), arrivals)
  require every step in 0..walk.size - 1 { has_moves(arrivals, edge_at(network, walk, step)) }
  claim foresees_at(ending, network, start, walk, at)
  decreases walk.size - at

  if at < walk.size {
    ending_foresees_at(network, walk, ending, arrivals, start, at + 1)
  }
}

// If a value might arrive from some slot, so might one in any slot that moves into it.
proof fn arrivals_have_sources(prospects: Prospects) {
  require prospects.marks_all_that_arrive()
  require every ending in prospects.endings {
    is_relaxed_but(ending.loss_left, prospects.arrivals, [])
  }

  require every slot, may_arrive in prospects.may_arrive {
    if may_arrive {
      any ending in prospects.endings { left_in(ending.loss_left, slot) < 100 }
    }
  }

  claim prospects.marks_all_sources(prospects.may_arrive)
}

// All the passes have finished with each of these edges.
spec fn Prospects.is_settled(self, network: Network, to: Format, edges: [Size]) -> Bool {
  distance(@steps_left, to) == 0
    and @marks_all_that_arrive()
    and @marks_all_sources(@may_arrive)
    and every index in edges {
      network.edges.get(index) is some(edge)
        and is_within_a_step(@steps_left, edge.from, edge.to)
        and if distance(@steps_left, edge.to) is not none {
          @outgoing.get(edge.from) is some(leaving)
            and leaving.has(index)
            and if edge.to == to {
              any ending in @endings { is_ending_of(ending, edge, @arrivals) }
            } else {
              has_moves(@arrivals, edge)
            }
        }
    }
}

proof fn settled_is_optimistic(
  prospects: Prospects,
  network: Network,
  from: Format,
  to: Format,
  at_start: [Slot],
  walk: [Size],
  edges: [Size],
) {
  require prospects.is_settled(network, to, edges)
  require is_direct(network, from, to, at_start, walk), every index in walk { edges.has(index) }
  claim prospects.is_optimistic_of(network, walk)

  steps_left_are_optimistic(network, from, to, at_start, walk, edges, prospects.steps_left, 0)

  last = edge_at(network, walk, walk.size - 1)
  prove every ending in prospects.endings {
    if is_ending_of(ending, last, prospects.arrivals) { foresees_throughout(ending, network, walk) }
  } by {
    ending_foresees_throughout(network, walk, ending, prospects.arrivals)
  }
}

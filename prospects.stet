// What can be known about the rest of a chain without searching for it. Everything here errs on the
// hopeful side, by treating each field and requirement as if it could take its own way. So the
// search can rule out a chain by it, and never lose the best one.

import ./fates { all_lost, most_coarsened }
import ./network { Edge, Format, Network, Position, Slot }

// The least that a field in each slot has still to lose, on chains that end with one edge. That's
// all_lost if it can't arrive.
pub data Ending { loss_left: List<u8> }

pub type Prospects {
  // The indexes of the edges from each format that might be part of a route.
  pub readonly outgoing: List<List<Size>>,

  // The fewest steps from each format to the target, if there's a way.
  pub readonly steps_left: List<Size?>,

  // One for each edge into the target. All the fields have to take the same one, and a choice
  // between two lossy exports would otherwise look free until the last step.
  pub readonly endings: List<Ending>,

  // Whether a field in each slot might reach the target.
  pub readonly may_arrive: List<Bool>,

  // For each slot outside the target, the slots that move into it and what they lose on the way.
  arrivals: List<List<Position>>,
}

pub fn Prospects.new(network: Network, from: Format, to: Format, populated: [Slot]) -> Prospects {
  runnable = runnable_edges(network, from, to, populated)
  steps_left = steps_to(network, runnable, to)
  usable = runnable.filter(index => steps_left[network.edges[index].to] is not none)
  var outgoing = List.filled(network.formats.size, List<Size>())
  var arrivals = List.filled(network.slots.size, List<Position>())
  for index in usable {
    edge = network.edges[index]
    outgoing[edge.from].push(index)
    if edge.to == to { continue }
    for source, move in edge.moves { arrivals[move.slot].push(Position { ..move, slot: source }) }
  }

  endings = usable
    .filter(index => network.edges[index].to == to)
    .map(index => ending_with(network.edges[index], arrivals))

  may_arrive = List.filled_by(
    network.slots.size,
    slot => endings.any(ending => ending.loss_left[slot] < all_lost),
  )
  Prospects { outgoing, steps_left, endings, may_arrive, arrivals }
}

// Marks a slot, and all those from which a value might reach it.
pub fn Prospects.mark_sources(self, slot: Slot, edit is_marked: [Bool]) {
  var pending: List<Slot> = [slot]
  while pending.pop() is some(next) {
    if replace(edit is_marked[next], true) { continue }
    for source in @arrivals[next] { pending.push(source.slot) }
  }
}

// Returns the edges whose requirements might be met, in order. None of them leaves the target,
// since going on from there can't undo any damage.
fn runnable_edges(network: Network, from: Format, to: Format, populated: [Slot]) -> List<Size> {
  var may_hold = List.filled(network.slots.size, false)
  var is_runnable = List.filled(network.edges.size, false)
  var is_reached = List.filled(network.formats.size, false), changed = Set.of([from])
  for slot in populated { may_hold[slot] = true }
  while changed.size > 0 {
    format = changed.key_at(0)
    changed.swap_remove(format)
    if format == to { continue }
    for index in network.outgoing[format] {
      edge = network.edges[index]
      if not edge.requires.all(slot => may_hold[slot]) { continue }
      is_runnable[index] = true
      if not replace(edit is_reached[edge.to], true) { changed.add(edge.to) }
      for slot in edge.defaults {
        if not replace(edit may_hold[slot], true) { changed.add(edge.to) }
      }

      for source, move in edge.moves {
        if may_hold[source] and not replace(edit may_hold[move.slot], true) { changed.add(edge.to) }
      }
    }
  }

  List.filled_by(network.edges.size, index => Size(index)).filter(index => is_runnable[index])
}

fn steps_to(network: Network, edges: [Size], to: Format) -> List<Size?> {
  var sources = List.filled(network.formats.size, List<Format>())
  for index in edges {
    sources[network.edges[index].to].push(network.edges[index].from)
  }

  var steps_left = List<Size?>.filled(network.formats.size, none), queue = Deque<(Format, Size)>()
  queue.push_back((to, 0))
  while queue.pop_front() is some((format, steps)) {
    if steps_left[format] is not none { continue }
    steps_left[format] = steps
    for source in sources[format] { queue.push_back((source, steps + 1)) }
  }

  steps_left
}

fn ending_with(last: Edge, arrivals: [List<Position>]) -> Ending {
  var loss_left = List.filled(arrivals.size, u8(all_lost)), queue = Deque<Slot>()
  for source, move in last.moves {
    loss_left[move.slot] = 0
    loss_left[source] = u8(move.percent_lost)
    queue.push_back(source)
  }

  while queue.pop_front() is some(slot) {
    for source in arrivals[slot] {
      loss = min(source.percent_lost + loss_left[slot], most_coarsened)
      if loss >= loss_left[source.slot] { continue }
      loss_left[source.slot] = u8(loss)
      queue.push_back(source.slot)
    }
  }

  Ending { loss_left }
}

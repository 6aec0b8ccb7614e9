// What can be known about the rest of a chain without searching for it. Everything here errs on the
// optimistic side, by treating each field and requirement as if it could take its own way. So the
// search can rule out a chain by it, and never lose the best one.

part proofs/prospects

import ../fates { all_lost, most_coarsened }
import ../network { Edge, Format, Network, Position, Slot, fits, is_in }
import ../walks { edge_at, format_at, is_direct, is_held, loss_from, reaches }
import ../work { Budget, allocation, glance, lookup, storing }

// The least that a field in each slot has still to lose, on chains that end with one edge. That's
// all_lost if it can't arrive.
pub data Ending { loss_left: List<u8> }

pub type Prospects {
  // The indexes of the edges from each format that might be part of a route.
  pub readonly outgoing: List<List<Size>>,

  // The fewest steps from each format to the target, if there's a way.
  pub readonly steps_left: List<Size?>,

  // One for each edge into the target. All the fields have to take the same one, and a choice
  // between two lossy exports would otherwise look free until the last step.
  pub readonly endings: List<Ending>,

  // Whether a field in each slot might reach the target.
  pub readonly may_arrive: List<Bool>,

  // For each slot outside the target, the slots that move into it and what they lose on the way.
  arrivals: List<List<Position>>,
}

pub fn Prospects.new(
  network: Network,
  from: Format,
  to: Format,
  populated: [Slot],
  edit budget: Budget,
) -> Prospects {
  claim succeeds or budget.is_limited()
  claim if succeeds { result.has_true_edges(network) }
  claim every walk: List<Size> {
    if succeeds and is_direct(network, from, to, populated, walk) {
      result.is_optimistic_of(network, walk)
    }
  }

  budget.spend((network.formats.size + network.slots.size + network.edges.size) * lookup)
  runnable = runnable_edges(network, from, to, populated, edit budget)
  steps_left = steps_to(network, runnable, to)
  usable = runnable.filter(index => steps_left[network.edges[index].to] is not none)
  var outgoing = List.filled(network.formats.size, List<Size>())
  var arrivals = List.filled(network.slots.size, List<Position>())
  for at, index in usable {
    invariant are_sorted_out(network, to, usable[..at], outgoing, arrivals)

    invariant arrivals.size == network.slots.size and avoids(network, arrivals, to)

    edge = network.edges[index]
    outgoing[edge.from].push(index)
    if edge.to == to { continue }
    budget.spend(edge.move_count * storing)
    add_arrivals(edge, edit arrivals)
  }

  lasts = usable.filter(index => network.edges[index].to == to)

  // Each ending has a byte for every slot, which is paid for before any of the memory is taken.
  budget.spend(lasts.size * (allocation + network.slots.size * glance))
  prove every index in lasts { stands_apart(network.edges[index], arrivals) }
  endings = lasts.map(index => ending_with(network.edges[index], arrivals, edit budget))
  prove every at, index in lasts { is_ending_of(endings[at], network.edges[index], arrivals) }
  prove every ending in endings { ending.loss_left.size == network.slots.size }

  may_arrive = slots_that_arrive(endings, network.slots.size, edit budget)
  prospects = Prospects { outgoing, steps_left, endings, may_arrive, arrivals }
  proof arrivals_have_sources(prospects)

  // This sums up the passes above, and is all that the lemma below needs of them.
  prove prospects.is_settled(network, to, runnable)
  prove every walk: List<Size> {
    if is_direct(network, from, to, populated, walk) { prospects.is_optimistic_of(network, walk) }
  } by {
    settled_is_optimistic(prospects, network, from, to, populated, walk, runnable)
  }

  prospects
}

fn slots_that_arrive(endings: [Ending], slot_count: Size, edit budget: Budget) -> List<Bool> {
  claim succeeds or budget.is_limited()
  claim if succeeds {
    result.size == slot_count and every slot, may_arrive in result {
      may_arrive == any ending in endings { left_in(ending.loss_left, slot) < 100 }
    }
  }

  var flags = List<Bool>()
  for slot in 0..slot_count {
    first = endings.find_where(ending => ending.loss_left[slot] < all_lost)
    budget.spend((first else endings.size) * lookup)
    flags.push(first is not none)
  }

  flags
}

fn add_arrivals(edge: Edge, edit arrivals: [List<Position>]) {
  claim has_moves(arrivals, edge) and only_adds_for(edge, old arrivals, arrivals)

  for source, moves in edge.moves {
    invariant only_adds_for(edge, old arrivals, arrivals)

    spec before = arrivals
    for at, move in moves.items() {
      invariant only_adds_for(edge, old arrivals, arrivals)
        and only_adds_for(edge, before, arrivals)
      invariant every done in moves.items()[..at] { has_move(arrivals, source, done) }

      arrivals[move.slot].push(Position { ..move, slot: source })
    }
  }
}

// Marks a slot, and all those from which a value might reach it.
pub fn Prospects.mark_sources(self, slot: Slot, edit is_marked: [Bool]) {
  claim if @marks_all_sources(old is_marked) { @marks_all_sources(is_marked) }

  var pending: List<Slot> = [slot]
  while pending.pop() is some(next) {
    invariant if @marks_all_sources(old is_marked) { @marks_sources_but(is_marked, pending) }

    if replace(edit is_marked[next], true) { continue }
    spec waiting = pending
    for at, source in @arrivals[next] {
      invariant every each in waiting { pending.has(each) }
      invariant every each in @arrivals[next][..at] { pending.has(each.slot) }

      pending.push(source.slot)
    }
  }
}

// Returns the edges whose requirements might be met, in order. None of them leaves the target,
// since going on from there can't undo any damage.
fn runnable_edges(
  network: Network,
  from: Format,
  to: Format,
  populated: [Slot],
  edit budget: Budget,
) -> List<Size> {
  claim succeeds or budget.is_limited()
  claim if succeeds {
    every index in result { network.edges.get(index) is some(edge) and edge.from != to }
  }

  claim every walk: List<Size> {
    if succeeds and is_direct(network, from, to, populated, walk) {
      every index in walk { result.has(index) }
    }
  }

  var may_hold = List.filled(network.slots.size, false)
  var is_runnable = List.filled(network.edges.size, false)
  var is_reached = List.filled(network.formats.size, false), changed = Set.of([from])
  for slot in populated { may_hold[slot] = true }
  while changed.size > 0 {
    invariant every slot in populated { is_set(may_hold, slot) }
    invariant every at, edge in network.edges {
      if is_runnable[at] { edge.from != to }
    }

    invariant every at, edge in network.edges {
      if edge.from != to
          and (edge.from == from or is_set(is_reached, edge.from))
          and not changed.has(edge.from) {
        is_spread(edge, is_runnable[at], may_hold, is_reached)
      }
    }

    format = changed.key_at(0)
    changed.swap_remove(format)
    if format == to { continue }
    for done, index in network.outgoing[format] {
      invariant every slot in populated { is_set(may_hold, slot) }
      invariant every at, edge in network.edges {
        if is_runnable[at] { edge.from != to }
      }

      invariant every at, edge in network.edges {
        if edge.from != to
            and (edge.from == from or is_set(is_reached, edge.from))
            and not changed.has(edge.from)
            and (edge.from != format or network.outgoing[format][..done].has(at)) {
          is_spread(edge, is_runnable[at], may_hold, is_reached)
        }
      }

      edge = network.edges[index]
      missing = edge.requires.find_where(slot => not may_hold[slot])
      budget.spend(lookup + (missing else edge.requires.size) * glance)
      if missing is not none { continue }
      budget.spend((edge.defaults.size + edge.move_count) * 2 * glance)
      is_runnable[index] = true
      if not replace(edit is_reached[edge.to], true) { changed.add(edge.to) }
      if fill_outputs(edge, edit may_hold) { changed.add(edge.to) }
    }
  }

  prove every walk: List<Size> {
    if is_direct(network, from, to, populated, walk) {
      every index in walk { is_set(is_runnable, index) }
    }
  } by {
    walk_is_runnable(
      network, from, to, populated, walk, is_runnable, may_hold, is_reached, walk.size,
    )
  }

  indexes_of(is_runnable)
}

fn indexes_of(flags: [Bool]) -> List<Size> {
  claim every index: Size { result.has(index) == is_set(flags, index) }

  all = List.filled_by(flags.size, index => Size(index))
  all.filter(index => flags[index])
}

// Marks the slots that an edge might fill, and returns whether any of them is new.
fn fill_outputs(edge: Edge, edit may_hold: [Bool]) -> Bool {
  claim result or may_hold == old may_hold
  claim every slot in edge.defaults { is_set(may_hold, slot) }
  claim every source: Slot {
    every move: Position {
      if edge.has_move(source, move) and is_set(old may_hold, source) {
        is_set(may_hold, move.slot)
      }
    }
  }

  claim every slot in 0..may_hold.size {
    if may_hold[slot] != (old may_hold)[slot] {
      may_hold[slot] and (edge.defaults.has(slot) or any source: Slot { edge.feeds(source, slot) })
    }
  }

  var has_grown = false
  for slot in edge.defaults {
    if not replace(edit may_hold[slot], true) { has_grown = true }
  }

  for source, moves in edge.moves {
    invariant every slot in 0..may_hold.size {
      if (old may_hold)[slot] { may_hold[slot] }
    }

    if not may_hold[source] { continue }
    spec before = may_hold
    for at, move in moves.items() {
      invariant every slot in 0..may_hold.size {
        if before[slot] { may_hold[slot] }
      }

      invariant every done in moves.items()[..at] { is_set(may_hold, done.slot) }

      if not replace(edit may_hold[move.slot], true) { has_grown = true }
    }
  }

  has_grown
}

fn steps_to(network: Network, edges: [Size], to: Format) -> List<Size?> {
  claim distance(result, to) == 0
  claim every index in edges {
    network.edges.get(index) is some(edge) and is_within_a_step(result, edge.from, edge.to)
  }

  var sources = List.filled(network.formats.size, List<Format>())
  for at, index in edges {
    invariant every each in edges[..at] {
      network.edges.get(each) is some(edge)
        and sources.get(edge.to) is some(listed)
        and listed.has(edge.from)
    }

    sources[network.edges[index].to].push(network.edges[index].from)
  }

  var steps_left = List<Size?>.filled(network.formats.size, none), queue = Deque<(Format, Size)>()
  queue.push_back((to, 0))
  while queue.pop_front() is some((format, steps)) {
    invariant distance(steps_left, to) == 0
      or (distance(steps_left, to) is none and queue.items() == [(to, 0)])
    invariant is_in_order(queue.items(), steps_left)
    invariant every reached, listed in sources {
      every source in listed {
        is_within_a_step(steps_left, source, reached)
          or (distance(steps_left, reached) is some(left)
            and any entry in queue.items() { entry.0 == source and entry.1 == left + 1 })
      }
    }

    if steps_left[format] is not none { continue }
    steps_left[format] = steps
    spec waiting = queue.items()
    for at, source in sources[format] {
      invariant queue.items().size == waiting.size + at and queue.items()[..waiting.size] == waiting
      invariant every n in 0..at { queue.items()[waiting.size + n].0 == sources[format][n] }
      invariant every n in waiting.size..queue.items().size { queue.items()[n].1 == steps + 1 }

      queue.push_back((source, steps + 1))
    }
  }

  steps_left
}

fn ending_with(last: Edge, arrivals: [List<Position>], edit budget: Budget) -> Ending {
  claim succeeds or budget.is_limited()
  claim if succeeds { result.loss_left.size == arrivals.size }
  claim if succeeds and stands_apart(last, arrivals) { is_ending_of(result, last, arrivals) }

  var loss_left = List.filled(arrivals.size, u8(all_lost)), queue = Deque<Slot>()
  for source, moves in last.moves {
    invariant if stands_apart(last, arrivals) {
      (every each: Slot {
        every step: Position {
          if last.has_move(each, step) { _rest.has(each) or is_last_move(loss_left, each, step) }
        }
      })
        and every slot in 0..arrivals.size {
          left_in(loss_left, slot) >= 100 or queue.items().has(slot) or arrivals[slot].is_empty()
        }
    }

    spec before = loss_left
    for at, move in moves.items() {
      invariant every slot in 0..arrivals.size {
        loss_left[slot] <= before[slot]
          and (loss_left[slot] == before[slot] or slot == source or last.feeds(source, slot))
      }

      invariant every done in moves.items()[..at] { is_last_move(loss_left, source, done) }

      loss_left[move.slot] = 0
      loss_left[source] = min(loss_left[source], u8(move.percent_lost))
    }

    queue.push_back(source)
  }

  while queue.pop_front() is some(slot) {
    invariant if stands_apart(last, arrivals) {
      has_last_moves(loss_left, last) and is_relaxed_but(loss_left, arrivals, queue.items())
    }

    budget.spend(lookup + arrivals[slot].size * 2 * glance)
    for at, source in arrivals[slot] {
      invariant if stands_apart(last, arrivals) {
        has_last_moves(loss_left, last)
          and (every other in 0..arrivals.size {
            other == slot
              or queue.items().has(other)
              or is_relaxed(loss_left, other, arrivals[other])
          })
          and (queue.items().has(slot) or is_relaxed(loss_left, slot, arrivals[slot][..at]))
      }

      loss = min(source.percent_lost + loss_left[slot], most_coarsened)
      if loss >= loss_left[source.slot] { continue }
      loss_left[source.slot] = u8(loss)
      queue.push_back(source.slot)
    }
  }

  Ending { loss_left }
}

// The claims are written in terms of these definitions.

pub spec fn is_set(flags: [Bool], at: Size) -> Bool { at < flags.size and flags[at] }

pub spec fn distance(steps_left: [Size?], format: Format) -> Size? {
  if format < steps_left.size { steps_left[format] } else { none }
}

pub spec fn left_in(loss_left: [u8], slot: Slot) -> Int {
  if slot < loss_left.size { loss_left[slot] } else { 100 }
}

pub spec fn Prospects.has_true_edges(self, network: Network) -> Bool {
  every format, leaving in @outgoing {
    every index in leaving {
      network.edges.get(index) is some(edge) and edge.from == format
    }
  }
}

// Nothing here rules the walk out, or says that it's any longer or more damaging than it is.
pub spec fn Prospects.is_optimistic_of(self, network: Network, walk: [Size]) -> Bool {
  (every at in 0..walk.size {
    @outgoing.get(edge_at(network, walk, at).from) is some(leaving) and leaving.has(walk[at])
  })
    and (every at in 0..walk.size {
      distance(@steps_left, edge_at(network, walk, at).to) is some(left) and left < walk.size - at
    })
    and (every at in 0..walk.size - 1 { has_moves(@arrivals, edge_at(network, walk, at)) })
    and (any ending in @endings { foresees_throughout(ending, network, walk) })
    and @marks_all_that_arrive()
    and every at in 0..walk.size { marks_sources_on(@may_arrive, edge_at(network, walk, at)) }
}

pub spec fn marks_sources_on(is_marked: [Bool], edge: Edge) -> Bool {
  every source: Slot {
    every move: Position {
      if edge.has_move(source, move) and is_set(is_marked, move.slot) { is_set(is_marked, source) }
    }
  }
}

pub spec fn Prospects.marks_all_that_arrive(self) -> Bool {
  every ending in @endings {
    every slot in 0..ending.loss_left.size {
      ending.loss_left[slot] >= 100 or is_set(@may_arrive, slot)
    }
  }
}

// After each step, a field that survives the walk has a value whose loss the ending foresees.
pub spec fn foresees_throughout(ending: Ending, network: Network, walk: [Size]) -> Bool {
  every start: Slot? {
    every at in 1..walk.size + 1 { foresees_at(ending, network, start, walk, at) }
  }
}

pub spec fn foresees_at(
  ending: Ending,
  network: Network,
  start: Slot?,
  walk: [Size],
  at: Int,
) -> Bool {
  loss = loss_from(network, start, walk)
  loss == 100 or any now: Position {
    reaches(network, start, walk, at, now) and foresees(ending, now, loss)
  }
}

pub spec fn foresees(ending: Ending, now: Position, loss: Int) -> Bool {
  left = left_in(ending.loss_left, now.slot)
  left < 100 and min(now.percent_lost + left, 99) <= loss
}

pub spec fn has_moves(arrivals: [List<Position>], edge: Edge) -> Bool {
  every source: Slot {
    every move: Position {
      if edge.has_move(source, move) { has_move(arrivals, source, move) }
    }
  }
}

pub spec fn has_move(arrivals: [List<Position>], source: Slot, move: Position) -> Bool {
  arrivals.get(move.slot) is some(sources)
    and sources.has(Position { slot: source, percent_lost: move.percent_lost })
}

pub spec fn Prospects.marks_all_sources(self, is_marked: [Bool]) -> Bool {
  @marks_sources_but(is_marked, [])
}

pub spec fn Prospects.marks_sources_but(self, is_marked: [Bool], pending: [Slot]) -> Bool {
  every slot, sources in @arrivals {
    if is_set(is_marked, slot) {
      every source in sources { is_set(is_marked, source.slot) or pending.has(source.slot) }
    }
  }
}

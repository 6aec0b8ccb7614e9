// Finds the least damaging chain, and the shortest of those.
//
// What a converter costs depends on which fields are still there, so this searches the states of
// the record and not just the formats. A chain may visit a format twice, as when a detour picks up
// a default that a later step requires.

import ./chains { Field }
import ./fates { all_lost, most_coarsened }
import ./network { Edge, Format, Network, Position, Slot }

// The record, at the end of some chain.
data State {
  format: Format,
  steps: Size,

  // One for each field that matters, which is none once the field is lost.
  positions: List<Position?>,

  // The slots that hold a value, whether it's the record's own or a default.
  populated: Set<Slot>,
}

// The last step of a chain: the index of the visit that it started from, and that of its edge.
data Link { visit: Size, edge: Size }

data Visit { state: State, link: Link? }

// A chain that's waiting its turn. Most never get one, so its state isn't kept.
data Candidate { damage: Int, steps: Size, link: Link }

type Search {
  network: read Network,

  // The fields that matter.
  fields: List<Field>,

  visits: List<Visit> = [],

  // The indexes of the visits to each format.
  visits_by_format: List<List<Size>>,

  queue: Heap<Candidate> = Heap(),
}

// Returns the indexes of the chain's converters, or none if no chain is allowed.
pub fn best_chain(network: Network, from: Format, to: Format, fields: [Field]) -> List<Size>? {
  require from != to

  var search = Search {
    network,
    fields: fields.filter(field => field.is_essential or field.importance > 0),
    visits_by_format: List.filled(network.formats.size, List<Size>()),
  }

  search.visit(search.start(from, fields), none)
  while search.queue.pop(comes_first) is some(candidate) {
    link = candidate.link
    state = search.visits[link.visit].state.after(network.edges[link.edge])
    if state.format == to { return search.chain_ending_in(link) }
    if not search.has_seen_better(state) { search.visit(state, link) }
  }

  none
}

// The link settles ties, so that they don't depend on the heap's layout.
fn comes_first(a: Candidate, b: Candidate) -> Bool {
  (a.damage, a.steps, a.link.visit, a.link.edge) < (b.damage, b.steps, b.link.visit, b.link.edge)
}

fn Search.start(self, format: Format, populated: [Field]) -> State {
  State {
    format,
    steps: 0,
    positions: @fields.map(field => @network.slot(format, field.name)
      .map(slot => Position { slot, percent_lost: 0 })),
    populated: Set.of(populated.filter_map(field => @network.slot(format, field.name))),
  }
}

// Records a state, and queues each step that may be taken from it.
fn Search.visit(edit self, take state: State, link: Link?) {
  visit = @visits.size
  for index in @network.outgoing[state.format] {
    edge = @network.edges[index]
    if not edge.requires.all(slot => state.populated.has(slot)) { continue }
    damage = @damage_after(state, edge) else continue
    @queue.push(
      Candidate { damage, steps: state.steps + 1, link: Link { visit, edge: index } },
      comes_first,
    )
  }

  @visits_by_format[state.format].push(visit)
  @visits.push(Visit { state, link })
}

// Returns none if the step loses an essential field.
fn Search.damage_after(self, state: State, edge: Edge) -> Int? {
  var damage = 0
  for at, field in @fields {
    position = moved(state.positions[at], edge)
    if position is none and field.is_essential { return none }
    damage += Int(field.importance) * (position?.percent_lost else all_lost)
  }

  damage
}

// This is also what stops a chain from going round a cycle forever.
fn Search.has_seen_better(self, state: State) -> Bool {
  @visits_by_format[state.format].any(visit => @visits[visit].state.is_as_good_as(state))
}

fn Search.chain_ending_in(self, last: Link) -> List<Size> {
  var edges = List<Size>(), next: Link? = last
  while next is some(link) {
    edges.push(link.edge)
    next = @visits[link.visit].link
  }

  edges.reversed()
}

fn State.after(self, edge: Edge) -> State {
  var populated = Set.of(edge.defaults)
  for slot in @populated {
    if edge.moves.get(slot) is some(move) { populated.add(move.slot) }
  }

  State {
    format: edge.to,
    steps: @steps + 1,
    positions: @positions.map(position => moved(position, edge)),
    populated,
  }
}

fn moved(position: Position?, edge: Edge) -> Position? {
  before = try position
  move = try edge.moves.get(before.slot)
  Position {
    slot: move.slot,
    percent_lost: min(before.percent_lost + move.percent_lost, most_coarsened),
  }
}

// Whether every way to go on from the other state is open to this one, and ends at least as well.
// Less damage in total isn't enough, since the fields that this one kept may be lost later anyway.
fn State.is_as_good_as(self, other: State) -> Bool {
  if @steps > other.steps { return false }
  for at, position in other.positions {
    theirs = position else continue
    ours = @positions[at] else return false
    if ours.slot != theirs.slot or ours.percent_lost > theirs.percent_lost { return false }
  }

  @populated.has_all(other.populated)
}

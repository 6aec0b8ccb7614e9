// What one search is about, and the states that a record passes through in it.

part of search

// What stays the same throughout one search.
type Problem {
  network: read Network,
  prospects: read Prospects,
  from: Format,
  to: Format,

  // The slots that the record has populated.
  at_start: [Slot],

  // The fields that this search follows.
  fields: [Field],

  // The slots whose requirements are enforced, and all those that might feed them.
  is_watched: [Bool],

  // No allowed chain does less damage than floors[n] to the first n fields. It may be empty.
  floors: [Int] = [],
}
  claim @fields.size <= max_fields and are_in_range(@floors)

// The record, at the end of some chain.
data State {
  format: Format,
  steps: Size,

  values: Values,

  // The watched slots that hold a value, whether it's the record's own or a default.
  populated: Set<Slot>,

  // The edges that led here.
  walk: ProofOnly<List<Size>>,
}

fn Problem.has_important_fields(self) -> Bool { @fields.any(field => field.importance > 0) }

// Most requirements don't affect the answer, and each one multiplies the states. So a slot's are
// ignored until a chain breaks one. That only lets more chains in, so a best chain that breaks none
// is the best allowed one.
//
// This watches the required slots that a chain finds empty, and returns whether there are any.
fn Problem.watch_unmet(self, chain: [Size], edit is_watched: [Bool], edit budget: Budget) -> Bool {
  proved require @prospects.marks_all_sources(is_watched)
  claim succeeds or budget.is_limited()
  claim @prospects.marks_all_sources(is_watched)
  claim if succeeds { result == not walks.can_run(@network, @at_start, chain) }

  unmet = @network.unmet_requirements(chain, @at_start, edit budget)
  for slot in unmet {
    invariant @prospects.marks_all_sources(is_watched)

    @prospects.mark_sources(slot, edit is_watched)
  }

  not unmet.is_empty()
}

fn Problem.start(self, edit budget: Budget) -> State {
  claim succeeds or budget.is_limited()
  claim if succeeds { @is_real(result) and result.walk == [] }
  claim every walk: List<Size> {
    if succeeds and @is_contender(walk) { @covers(result, walk, 0) }
  }

  budget.spend(@fields.sum(field => work.of_name(field.name)) + @at_start.size * glance)
  State {
    format: @from,
    steps: 0,
    values: Values.new(@fields.map(field => @network.slot(@from, field.name))),
    populated: Set.of(@at_start.filter(slot => @is_watched[slot])),
    walk: proof_only([]),
  }
}

fn Problem.after(self, state: State, index: Size, edit budget: Budget) -> State {
  claim succeeds or budget.is_limited()
  claim if succeeds {
    result.walk == state.walk + [index]
      and @network.edges.get(index) is some(taken)
      and result.format == taken.to
  }

  claim if succeeds and @is_real(state) and @leaves(state, index) { @is_real(result) }
  claim every walk: List<Size> {
    every at in 0..walk.size {
      if succeeds
          and @is_contender(walk)
          and @covers(state, walk, at)
          and walk[at] == index
          and result.format != @to {
        @covers(result, walk, at + 1)
      }
    }
  }

  edge = @network.edges[index]
  next = State {
    format: edge.to,
    steps: state.steps + 1,
    values: state.values.after(edge, @prospects.may_arrive, edit budget),
    populated: @populated_after(state, edge, edit budget),
    walk: proof_only(state.walk + [index]),
  }

  prove if @is_real(state) and @leaves(state, index) { @is_real(next) } by {
    moves_stay_real(self, state, index, next.values.all)
  }

  prove every walk: List<Size> {
    every at in 0..walk.size {
      if @is_contender(walk)
          and @covers(state, walk, at)
          and walk[at] == index
          and next.format != @to {
        @covers(next, walk, at + 1)
      }
    }
  } by {
    moves_keep_ahead(self, state.values.all, next.values.all, walk, at)
    watched_values_follow(self, state.populated, next.populated, walk, at)
  }

  next
}

fn Problem.populated_after(self, state: State, edge: Edge, edit budget: Budget) -> Set<Slot> {
  edge.populated_after(state.populated, edit budget).filter(slot => @is_watched[slot])
}

// Whether every way to go on from the other state is open to this one, and ends at least as well.
// Less damage in total isn't enough, since the fields that this one kept may be lost later anyway.
fn State.is_as_good_as(self, other: State, edit budget: Budget) -> Bool {
  claim if result { dominates(self, other) }

  if @steps > other.steps { return false }
  if not @values.are_as_good_as(other.values, edit budget) { return false }

  var matched = 0
  for slot in other.populated {
    if not @populated.has(slot) { break }
    matched += 1
  }

  budget.count(matched * lookup)
  matched == other.populated.size
}

// Has a bit set for each populated slot, though slots may share one. A state that lacks a bit of
// another's can't be as good as it.
fn State.populated_bits(self) -> u64 {
  var bits: u64 = 0
  for slot in @populated { bits |= u64(1) << (slot % 64) }
  bits
}

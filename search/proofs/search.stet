// Why the search finds the best chain. There are two halves:
// - It never flatters a chain. Each state is real, and so each candidate is honest.
// - It never loses track of a contender, which is any allowed walk. The start covers the contender,
//   and from a state that covers it, its next step is either queued with no worse a score, or leads
//   to another such state. So whatever leaves the queue first is no worse than the contender.

part of search

// The least that any of the field's values has lost.
spec fn loss_in(values: [Value], field: Int) -> Int {
  claim 0 <= result <= 100
  claim every value in values {
    if value.field == field { result <= value.percent_lost }
  }

  claim result == 100
    or any value in values { value.field == field and value.percent_lost == result }

  last = values.last() else return 100
  min(
    loss_in(values[..values.size - 1], field),
    if last.field == field { last.percent_lost } else { 100 },
  )
}

// Whether the field at this index really has a value here, after some steps of a walk.
spec fn Problem.puts(self, walk: [Size], steps: Int, field: Int, position: Position) -> Bool {
  0 <= field < @fields.size
    and reaches(@network, slot_of(@network, @from, @fields[field].name), walk, steps, position)
}

// The first half.

spec fn Problem.leaves(self, state: State, index: Size) -> Bool {
  @network.edges.get(index) is some(edge) and edge.from == state.format
}

spec fn Problem.are_real(self, values: [Value], walk: [Size]) -> Bool {
  every value in values { @puts(walk, walk.size, value.field, value.position()) }
}

spec fn Problem.is_real(self, state: State) -> Bool {
  opaque
  state.steps == state.walk.size
    and is_walk(@network, @from, state.format, state.walk)
    and @are_real(state.values.all, state.walk)
}

spec fn damage_in(fields: [Field], values: [Value], count: Int) -> Int {
  if not (0 < count <= fields.size) { return 0 }
  damage_in(fields, values, count - 1)
    + Int(fields[count - 1].importance) * loss_in(values, count - 1)
}

spec fn are_tolerable(fields: [Field], values: [Value], count: Int) -> Bool {
  every at, field in fields {
    if at < count { tolerates(field, loss_in(values, at)) }
  }
}

// The estimate includes all the damage that has been done so far, and no more than could be.
spec fn Problem.is_paid_for(self, values: [Value], estimate: Int) -> Bool {
  estimate >= damage_in(@fields, values, @fields.size)
    and estimate <= @fields.size * most_damage_per_field
    and are_tolerable(@fields, values, @fields.size)
}

spec fn Problem.is_honest(self, candidate: Candidate, walk: [Size]) -> Bool {
  opaque
  @network.edges.get(candidate.link.edge) is some(edge)
    and edge.from == format_at(@network, @from, walk, walk.size - 1)
    and is_walk(@network, @from, edge.to, walk)
    and is_tolerable(@network, @from, walk, @fields)
    and damage_on(@network, @from, walk, @fields) <= candidate.least_damage
    and candidate.least_damage <= @fields.size * most_damage_per_field
    and walk.size <= candidate.least_steps
}

proof fn moves_stay_real(problem: Problem, state: State, index: Size, after: [Value]) {
  require problem.is_real(state), problem.leaves(state, index)
  require are_moved(
    state.values.all,
    problem.network.edges[index],
    problem.prospects.may_arrive,
    after,
  )
  claim problem.are_real(after, state.walk + [index])
  claim is_walk(
    problem.network,
    problem.from,
    problem.network.edges[index].to,
    state.walk + [index],
  )

  prove every value in state.values.all {
    problem.puts(state.walk + [index], state.walk.size, value.field, value.position())
  } by {
    walks.prefix_moves_alike(
      problem.network,
      slot_of(problem.network, problem.from, problem.fields[value.field].name),
      state.walk,
      state.walk + [index],
      state.walk.size,
    )
  }
}

// The second half.

spec fn Problem.is_contender(self, walk: [Size]) -> Bool {
  opaque
  is_direct(@network, @from, @to, @at_start, walk)
    and @prospects.is_optimistic_of(@network, walk)
    and @prospects.marks_all_sources(@is_watched)
    and @is_within_limits(walk)
}

spec fn Problem.is_within_limits(self, walk: [Size]) -> Bool {
  is_tolerable(@network, @from, walk, @fields)
    and are_floors_of(@network, @from, @floors, walk, @fields)
}

spec fn are_floors_of(
  network: Network,
  from: Format,
  floors: [Int],
  walk: [Size],
  fields: [Field],
) -> Bool {
  every count in 0..fields.size + 1 {
    if count < floors.size {
      floors[count] <= damage_on(network, from, walk, fields[..count])
    }
  }
}

spec fn are_in_range(floors: [Int]) -> Bool {
  every count, floor in floors { floor <= count * most_damage_per_field }
}

// It's a chain that no contender beats, or else there are no contenders.
spec fn Problem.is_answer(self, answer: List<Size>?) -> Bool {
  best = answer else return every walk: List<Size> { not @is_contender(walk) }
  is_walk(@network, @from, @to, best)
    and is_tolerable(@network, @from, best, @fields)
    and every walk: List<Size> {
      if @is_contender(walk) {
        @ranks_with(damage_on(@network, @from, best, @fields), best.size, walk)
      }
    }
}

// This is less damage than the walk does, or the same in no more steps.
spec fn Problem.ranks_with(self, damage: Int, steps: Int, walk: [Size]) -> Bool {
  is_at_most(damage, steps, damage_on(@network, @from, walk, @fields), walk.size)
}

// Each value that the walk has now, and that may yet arrive, is here in as good a condition.
spec fn Problem.are_ahead(self, values: [Value], walk: [Size], steps: Int) -> Bool {
  every field in 0..@fields.size {
    every position: Position {
      if @puts(walk, steps, field, position) and is_set(@prospects.may_arrive, position.slot) {
        has_as_good(values, field, position)
      }
    }
  }
}

spec fn Problem.has_watched_values(self, populated: Set<Slot>, walk: [Size], steps: Int) -> Bool {
  every slot in 0..@is_watched.size {
    if @is_watched[slot] and is_held(@network, @at_start, walk, steps, slot) { populated.has(slot) }
  }
}

// The state could take the rest of the walk after these steps, and would end at least as well.
spec fn Problem.covers(self, state: State, walk: [Size], steps: Int) -> Bool {
  opaque
  0 <= steps < walk.size
    and state.format == format_at(@network, @from, walk, steps)
    and state.steps <= steps
    and @are_ahead(state.values.all, walk, steps)
    and @has_watched_values(state.populated, walk, steps)
}

spec fn dominates(state: State, other: State) -> Bool {
  state.steps <= other.steps
    and (every value in other.values.all {
      has_as_good(state.values.all, value.field, value.position())
    })
    and every slot in other.populated { state.populated.has(slot) }
}

// The least that a value can have lost when it arrives, if it has this much still to lose.
spec fn least_at_end(value: Value, left: Int) -> Int {
  if left < 100 { min(value.percent_lost + left, 99) } else { 100 }
}

spec fn Problem.foresees_all(self, outlook: any Outlook, values: [Value], walk: [Size]) -> Bool {
  @is_within_limits(walk) and every field in 0..@fields.size {
    loss = loss_on(@network, @from, walk, @fields[field])
    loss == 100 or any at, value in values {
      value.field == field and least_at_end(value, outlook.left_for(at, value)) <= loss
    }
  }
}

spec fn Problem.is_no_worse(self, candidate: Candidate, walk: [Size]) -> Bool {
  @ranks_with(candidate.least_damage, candidate.least_steps, walk)
}

proof fn moves_keep_ahead(
  problem: Problem,
  before: [Value],
  after: [Value],
  walk: [Size],
  at: Int,
) {
  require problem.is_contender(walk), 0 <= at < walk.size, problem.are_ahead(before, walk, at)
  require go_to(before, edge_at(problem.network, walk, at), problem.prospects.may_arrive, after)
  claim problem.are_ahead(after, walk, at + 1)
}

proof fn watched_values_follow(
  problem: Problem,
  before: Set<Slot>,
  after: Set<Slot>,
  walk: [Size],
  at: Int,
) {
  require problem.is_contender(walk),
    0 <= at < walk.size - 1,
    problem.has_watched_values(before, walk, at)
  require every slot in 0..problem.is_watched.size {
    if problem.is_watched[slot]
        and (edge_at(problem.network, walk, at).defaults.has(slot)
          or any source in before { edge_at(problem.network, walk, at).feeds(source, slot) }) {
      after.has(slot)
    }
  }

  claim problem.has_watched_values(after, walk, at + 1)

  prove prospects.marks_sources_on(problem.is_watched, edge_at(problem.network, walk, at))
}

// The search as a whole.

spec fn walk_of(visits: [Visit], link: Link?) -> [Size] {
  if link is some(last) and last.visit < visits.size {
    visits[last.visit].state.walk + [last.edge]
  } else {
    []
  }
}

spec fn leads_to(visits: [Visit], link: Link?, state: State) -> Bool {
  state.walk == walk_of(visits, link) and if link is some(last) { last.visit < visits.size }
}

spec fn are_linked(visits: [Visit]) -> Bool {
  every visit in visits { leads_to(visits, visit.link, visit.state) }
}

spec fn Search.is_indexed(self) -> Bool {
  every format, entries in @visits_by_format {
    every entry in entries {
      entry.1 < @visits.size and @visits[entry.1].state.format == format
    }
  }
}

spec fn Problem.is_honest_from(self, state: State, candidate: Candidate) -> Bool {
  @leaves(state, candidate.link.edge) and @is_honest(candidate, state.walk + [candidate.link.edge])
}

spec fn Search.is_sound(self, problem: Problem) -> Bool {
  are_linked(@visits)
    and @is_indexed()
    and is_heap(@queue.items(), comes_first)
    and (every visit in @visits { problem.is_real(visit.state) })
    and every candidate in @queue.items() {
      candidate.link.visit < @visits.size
        and problem.is_honest_from(@visits[candidate.link.visit].state, candidate)
    }
}

spec fn is_queued(problem: Problem, queue: [Candidate], link: Link, walk: [Size]) -> Bool {
  any candidate in queue {
    candidate.link == link and problem.is_no_worse(candidate, walk)
  }
}

spec fn Search.has_cover(self, problem: Problem, walk: [Size], steps: Int) -> Bool {
  any visit in @visits { problem.covers(visit.state, walk, steps) }
}

// Wherever a visit covers the walk, the next step has been dealt with, or is the one in hand.
spec fn Search.tracks(self, problem: Problem, walk: [Size], in_hand: Link?) -> Bool {
  opaque
  every visit in 0..@visits.size {
    every at in 0..walk.size {
      if problem.covers(@visits[visit].state, walk, at) {
        in_hand == Link { visit, edge: walk[at] }
          or is_queued(problem, @queue.items(), Link { visit, edge: walk[at] }, walk)
          or @has_cover(problem, walk, at + 1)
      }
    }
  }
}

// The search never loses track of a contender.
spec fn Search.is_underway(self, problem: Problem) -> Bool {
  @is_sound(problem) and every walk: List<Size> {
    if problem.is_contender(walk) {
      @has_cover(problem, walk, 0) and @tracks(problem, walk, none)
    }
  }
}

spec fn Search.has_got_to(self, problem: Problem, progress: Progress) -> Bool {
  match progress {
    :ended(best) => problem.is_answer(best?.edges)
      and if best is some(chain) { problem.is_least(chain.damage) }
    :paused(_) => @is_underway(problem)
  }
}

// It will do for a floor under all of the problem's fields.
spec fn Problem.is_least(self, damage: Int) -> Bool {
  damage <= @fields.size * most_damage_per_field and every walk: List<Size> {
    if @is_contender(walk) { damage <= damage_on(@network, @from, walk, @fields) }
  }
}

proof fn contender_is_queued(problem: Problem, search: Search, walk: [Size], at: Int) {
  require search.tracks(problem, walk, none), search.has_cover(problem, walk, at)
  claim any candidate in search.queue.items() { problem.is_no_worse(candidate, walk) }
  decreases max(walk.size - at, 0)

  if at < walk.size and search.has_cover(problem, walk, at + 1) {
    contender_is_queued(problem, search, walk, at + 1)
  }
}

proof fn first_ranks_with_all(
  problem: Problem,
  queue: [Candidate],
  first: Candidate,
  walk: [Size],
) {
  require every each in queue { not comes_first(each, first) }
  require any each in queue { problem.is_no_worse(each, walk) }
  claim problem.is_no_worse(first, walk)
}

proof fn popping_keeps_track(
  problem: Problem,
  before: Search,
  after: Search,
  popped: Candidate,
  walk: [Size],
) {
  require before.tracks(problem, walk, none), identical(after.visits, before.visits)
  require every each in before.queue.items() { each == popped or after.queue.items().has(each) }
  claim after.tracks(problem, walk, popped.link)
}

proof fn visiting_keeps_track(
  problem: Problem,
  before: Search,
  after: Search,
  in_hand: Link?,
  walk: [Size],
) {
  require before.tracks(problem, walk, in_hand), problem.is_contender(walk)
  require after.visits.size == before.visits.size + 1,
    identical(after.visits[..before.visits.size], before.visits)
  require every each in before.queue.items() { after.queue.items().has(each) }
  require every at in 0..walk.size {
    state = after.visits[before.visits.size].state
    if problem.covers(state, walk, at)
        and problem.prospects.outgoing.get(state.format) is some(leaving)
        and leaving.has(walk[at]) {
      is_queued(
        problem,
        after.queue.items(),
        Link { visit: before.visits.size, edge: walk[at] },
        walk,
      )
    }
  }

  claim after.tracks(problem, walk, in_hand)
}

// The step in hand led to this state, and some visit is now at least as good.
proof fn tracking_resumes(
  problem: Problem,
  search: Search,
  link: Link,
  reached: State,
  walk: [Size],
) {
  require search.tracks(problem, walk, link), link.visit < search.visits.size
  require any visit in search.visits {
    visit.state.format == reached.format and dominates(visit.state, reached)
  }

  require every at in 0..walk.size {
    if problem.covers(search.visits[link.visit].state, walk, at) and walk[at] == link.edge {
      problem.covers(reached, walk, at + 1)
    }
  }

  claim search.tracks(problem, walk, none)

  prove every visit in search.visits {
    every at in 0..walk.size + 1 {
      if visit.state.format == reached.format
          and dominates(visit.state, reached)
          and problem.covers(reached, walk, at) {
        problem.covers(visit.state, walk, at)
      }
    }
  }
}

// From one search to the next.

// A walk that's a contender in every search, whichever slots it watches.
spec fn is_eligible(
  network: Network,
  from: Format,
  to: Format,
  at_start: [Slot],
  walk: [Size],
  ranked: [Field],
) -> Bool {
  is_direct(network, from, to, at_start, walk) and is_tolerable(network, from, walk, ranked)
}

proof fn ranking_changes_nothing(
  network: Network,
  from: Format,
  walk: [Size],
  fields: [Field],
  ranked: [Field],
) {
  require is_permutation(ranked, fields.filter(matters))
  claim damage_on(network, from, walk, ranked) == damage_on(network, from, walk, fields)
  claim is_tolerable(network, from, walk, ranked) == is_tolerable(network, from, walk, fields)
}

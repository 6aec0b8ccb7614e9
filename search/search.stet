// Finds the least damaging chain, and the shortest of those.
//
// What a converter costs depends on which fields are still there, so this searches the states of
// the record and not just the formats. A chain may visit a format twice, as when a detour picks up
// a default that a later step requires.
//
// It's an A* search. Chains take turns in order of the least damage and the fewest steps that they
// might end with, so the first to arrive is the best. Those estimates come from prospects.stet, and
// for a question that turns out to be hard, from forecasts.stet too, as rounds.stet decides. Such a
// question is also given to a scout, which runs searches of its own (scouts.stet and races.stet).
//
// proofs/search.stet says why that's so, and defines the terms in the claims here. To read just the
// code, run `stet doc search.stet --code`.

part forecasts, hopes, races, rounds, scouts
part proofs/forecasts, proofs/hopes, proofs/scouts, proofs/search

import ./best_cases { are_best_cases, best_cases }
import ../chains {
  Field, add_damage, is_at_most, max_fields, most_damage_per_field, most_loss, tolerates,
}
import ../fates { all_lost, most_coarsened }
import ./finishes {
  Column, Finish, blurred, by_way_of, can_supply, column_of, dead_end, goes_before, offer,
  stand_for, stands_for, unreached,
}
import ../network { Edge, Format, Network, Position, Slot }
import ./prospects { Ending, Prospects, foresees, has_moves, is_floor_on, is_set }
import ./values { Value, Values, are_all_in, are_moved, are_renumbered, go_to, has_as_good }
import ../walks {
  damage_on, edge_at, format_at, is_direct, is_held, is_walk, is_tolerable, loss_on, may_take,
  reaches, slot_of, slots_of,
}
import ../work { Budget, allocation, fetch, glance, lookup, storing }

// The record, at the end of some chain.
data State {
  format: Format,
  steps: Size,

  values: Values,

  // The watched slots that hold a value, whether it's the record's own or a default.
  populated: Set<Slot>,

  // The edges that led here.
  walk: ProofOnly<List<Size>>,
}

// The last step of a chain: the index of the visit that it started from, and that of its edge.
data Link { visit: Size, edge: Size }

data Visit { state: State, link: Link?, populated_bits: u64, slot_bits: u64 }

// A chain that's waiting its turn. Most never get one, so its state isn't kept.
data Candidate { least_damage: Int, least_steps: Size, steps_left: Size, wear: Int, link: Link }

// A chain ends with more damage than this, or with as much and at least this many steps.
data Estimate { damage: Int, steps: Size }

Estimate is Ordered

data Chain { edges: List<Size>, damage: Int }

// A search ends with the best chain, if there is one. When it pauses, no chain beats the estimate.
type Progress = ended(Chain?) | paused(Estimate)

// What stays the same throughout one search.
type Problem {
  network: read Network,
  prospects: read Prospects,
  from: Format,
  to: Format,

  // The slots that the record has populated.
  at_start: [Slot],

  // The fields that this search follows.
  fields: [Field],

  // The slots whose requirements are enforced, and all those that might feed them.
  is_watched: [Bool],

  // No allowed chain does less damage than floors[n] to the first n fields. It may be empty.
  floors: [Int] = [],
}
  claim @fields.size <= max_fields and are_in_range(@floors)

type Search {
  visits: List<Visit> = [],

  // The visits to each format, as their values' `harm_bits` and their indexes.
  visits_by_format: List<List<(u64, Size)>>,

  queue: Heap<Candidate> = Heap(),
}

// Returns the indexes of the chain's converters, or none if no chain is allowed.
pub fn best_chain(
  network: Network,
  from: Format,
  to: Format,
  fields: [Field],
  edit budget: Budget,
) -> List<Size>? {
  require from != to
  proved require fields.size <= max_fields
  claim succeeds or budget.is_limited()
  claim if succeeds and result is some(best) { may_take(network, from, to, best, fields) }
  claim every walk: List<Size> {
    if succeeds and may_take(network, from, to, walk, fields) {
      result is some(best)
        and is_at_most(
          damage_on(network, from, best, fields),
          best.size,
          damage_on(network, from, walk, fields),
          walk.size,
        )
    }
  }

  budget.spend(fields.sum(field => work.of_name(field.name)))
  at_start = fields.filter_map(field => network.slot(from, field.name))
  prospects = Prospects.new(network, from, to, at_start, edit budget)

  ranked = by_rank(fields)
  prove at_start == slots_of(network, from, fields)

  // It's enough to beat the walks that stop as soon as they arrive, on the fields that matter.
  prove every walk: List<Size> {
    if may_take(network, from, to, walk, fields) {
      is_contender(network, from, to, at_start, walks.cut_short(network, to, walk), ranked)
        and walks.cut_short(network, to, walk).size <= walk.size
        and damage_on(network, from, walks.cut_short(network, to, walk), ranked)
          <= damage_on(network, from, walk, fields)
    }
  } by {
    walks.cutting_short_does_no_harm(network, from, to, walk, fields)
    ranking_changes_nothing(network, from, walks.cut_short(network, to, walk), fields, ranked)
  }

  whole = Problem { network, prospects, from, to, at_start, fields: ranked, is_watched: [] }
  var race = Race { whole, stint: whole.work_to_forecast() / 2, resumed_at: budget.spent }
  prove every walk: List<Size> {
    if is_contender(network, from, to, at_start, walk, ranked) { whole.is_rival(walk) }
  }

  // Most requirements don't affect the answer, and each one multiplies the states. So a slot's are
  // ignored until a chain breaks one. That only lets more chains in, so a best chain that breaks
  // none is the best allowed one.
  var is_watched = List.filled(network.slots.size, false)
  loop {
    invariant prospects.marks_all_sources(is_watched) and identical(race.whole, whole)

    problem = Problem { ..whole, is_watched }
    prove every walk: List<Size> {
      if is_contender(network, from, to, at_start, walk, ranked) { problem.is_rival(walk) }
    }

    found = problem.solve(edit race, edit budget) catch Overtaken(scout) { scout.best }
    best = try found
    unmet = network.unmet_requirements(best, at_start, edit budget)
    if unmet.is_empty() {
      proof ranking_changes_nothing(network, from, best, fields, ranked)
      return best
    }

    for slot in unmet {
      invariant prospects.marks_all_sources(is_watched)

      prospects.mark_sources(slot, edit is_watched)
    }
  }
}

// Returns the fields that matter, with the essential ones first and then the most important, since
// those are the quickest to rule an estimate out.
fn by_rank(fields: [Field]) -> List<Field> {
  claim is_permutation(result, fields.filter(matters))
  claim every j in 0..result.size {
    every i in 0..j {
      if result[i].is_essential == result[j].is_essential {
        result[i].importance >= result[j].importance
      } else {
        result[i].is_essential
      }
    }
  }

  fields.filter(matters).sorted_by(field => (not field.is_essential, -Int(field.importance)))
}

fn matters(field: Field) -> Bool {
  field.is_essential or field.ceiling is not none or field.importance > 0
}

fn Search.new(problem: Problem, forecast: Forecast?, edit budget: Budget) -> Search {
  proved require problem.prospects.has_true_edges(problem.network)
  proved require problem.may_trust(forecast)
  claim succeeds or budget.is_limited()
  claim if succeeds { result.is_underway(problem) }

  budget.spend(problem.network.formats.size * glance)
  var search = Search {
    visits_by_format: List.filled(problem.network.formats.size, List<(u64, Size)>()),
  }

  search.visit(problem, problem.start(edit budget), none, forecast, edit budget)
  search
}

// Goes on until the search ends, or has done a turn's worth of work.
fn Search.run(
  edit self,
  problem: Problem,
  forecast: Forecast?,
  turn: Int?,
  edit budget: Budget,
) -> Progress {
  proved require problem.prospects.has_true_edges(problem.network) and @is_underway(problem)
  proved require problem.may_trust(forecast)
  claim succeeds or budget.is_limited()
  claim if succeeds { @has_got_to(problem, result) }

  began = budget.spent
  loop {
    invariant @is_underway(problem)

    if turn is some(most) and budget.spent - began > most and @queue.peek() is some(next) {
      return :paused(Estimate { damage: next.least_damage, steps: next.least_steps })
    }

    // The queue holds something as good as each rival, so the first in it is as good as them all.
    spec before = self
    prove every walk: List<Size> {
      if problem.is_rival(walk) {
        any each in before.queue.items() { problem.is_no_worse(each, walk) }
      }
    } by {
      rival_is_queued(problem, before, walk, 0)
    }

    candidate = @queue.pop(comes_first) else return :ended(none)
    link = candidate.link
    prove before.queue.items().has(candidate) and @is_sound(problem)
    prove every each in before.queue.items() { not comes_first(each, candidate) }

    // This is why the first to arrive is the best. Without it, the proof needs the longer search.
    prove every walk: List<Size> {
      if problem.is_rival(walk) { problem.is_no_worse(candidate, walk) }
    } by {
      // The queue is in the same order as routes are.
      first_ranks_with_all(problem, before.queue.items(), candidate, walk)
    }

    prove every walk: List<Size> {
      if problem.is_rival(walk) {
        @has_cover(problem, walk, 0) and @tracks(problem, walk, link)
      }
    } by {
      popping_keeps_track(problem, before, self, candidate, walk)
    }

    budget.spend(allocation)
    state = problem.after(@visits[link.visit].state, link.edge, edit budget)
    if state.format == problem.to {
      prove walk_of(@visits, link).size <= candidate.least_steps
      return :ended(Chain { edges: @edges_ending_in(link), damage: candidate.least_damage })
    }

    spec reached = state
    if not @has_seen_better(state, edit budget) {
      @visit(problem, state, link, forecast, edit budget)
    }

    prove every walk: List<Size> {
      if problem.is_rival(walk) {
        @has_cover(problem, walk, 0) and @tracks(problem, walk, none)
      }
    } by {
      tracking_resumes(problem, self, link, reached, walk)
    }
  }
}

// Among equals, the one nearest the target goes first, so that one is finished before the others
// are begun. Then the least worn does, since a state only rules out those that come after it. The
// link settles any other tie, so that the heap's layout doesn't.
fn comes_first(a: Candidate, b: Candidate) -> Bool {
  (a.least_damage, a.least_steps, a.steps_left, a.wear, a.link.visit, a.link.edge)
    < (b.least_damage, b.least_steps, b.steps_left, b.wear, b.link.visit, b.link.edge)
}

fn Problem.start(self, edit budget: Budget) -> State {
  claim succeeds or budget.is_limited()
  claim if succeeds { @is_real(result) and result.walk == [] }
  claim every walk: List<Size> {
    if succeeds and @is_rival(walk) { @covers(result, walk, 0) }
  }

  budget.spend(@fields.sum(field => work.of_name(field.name)) + @at_start.size * glance)
  State {
    format: @from,
    steps: 0,
    values: Values.new(@fields.map(field => @network.slot(@from, field.name))),
    populated: Set.of(@at_start.filter(slot => @is_watched[slot])),
    walk: proof_only([]),
  }
}

// Records a state, and queues each step that may be taken from it.
fn Search.visit(
  edit self,
  problem: Problem,
  take state: State,
  link: Link?,
  forecast: Forecast?,
  edit budget: Budget,
) {
  proved require problem.prospects.has_true_edges(problem.network)
  proved require problem.may_trust(forecast)
  proved require @is_sound(problem) and problem.is_real(state) and leads_to(@visits, link, state)
  claim succeeds or budget.is_limited()
  claim if succeeds {
    @is_sound(problem)
      and @visits.size == old @visits.size + 1
      and identical(@visits[..old @visits.size], old @visits)
      and identical(@visits[old @visits.size].state, old state)
  }

  claim every walk: List<Size> {
    if succeeds and problem.is_rival(walk) and (old self).tracks(problem, walk, link) {
      @tracks(problem, walk, link)
    }
  }

  visit = @visits.size
  for done, edge in problem.prospects.outgoing[state.format] {
    invariant is_heap(@queue.items(), comes_first)

    invariant every walk: List<Size> {
      every at in 0..walk.size {
        if problem.is_rival(walk)
            and problem.covers(state, walk, at)
            and problem.prospects.outgoing[state.format][..done].has(walk[at]) {
          is_queued(problem, @queue.items(), Link { visit, edge: walk[at] }, walk)
        }
      }
    }

    candidate = problem.candidate(state, Link { visit, edge }, forecast, edit budget) else continue
    @queue.push(candidate, comes_first)
  }

  budget.spend(state.values.work_to_keep())
  @visits_by_format[state.format].push((state.values.harm_bits(), visit))
  @visits.push(Visit {
    populated_bits: state.populated_bits(),
    slot_bits: state.values.slot_bits(),
    state,
    link,
  })

  prove every walk: List<Size> {
    if problem.is_rival(walk) and (old self).tracks(problem, walk, link) {
      @tracks(problem, walk, link)
    }
  } by {
    visiting_keeps_track(problem, old self, self, link, walk)
  }
}

// Returns none if the link's edge can't be taken from this state.
fn Problem.candidate(
  self,
  state: State,
  link: Link,
  forecast: Forecast?,
  edit budget: Budget,
) -> Candidate? {
  proved require @may_trust(forecast)
  claim succeeds or budget.is_limited()
  claim if succeeds and result is some(found) {
    found.link == link
      and if @is_real(state) and @leaves(state, link.edge) { @is_honest_from(state, found) }
  }

  claim every walk: List<Size> {
    every at in 0..walk.size {
      if succeeds and @is_rival(walk) and @covers(state, walk, at) and walk[at] == link.edge {
        result is some(found) and @is_no_worse(found, walk)
      }
    }
  }

  edge = @network.edges[link.edge]
  for slot in edge.requires {
    budget.spend(if @is_watched[slot] { lookup } else { glance })
    if @is_watched[slot] and not state.populated.has(slot) { return none }
  }

  values = state.values.after(edge, @prospects.may_arrive, edit budget)
  prove every walk: List<Size> {
    every at in 0..walk.size {
      if @is_rival(walk) and @covers(state, walk, at) and walk[at] == link.edge {
        @are_ahead(values.all, walk, at + 1)
      }
    }
  } by {
    moves_keep_ahead(self, state.values.all, values.all, walk, at)
  }

  least_damage = try @least_damage(values, edit budget)
  prove if @is_real(state) and @leaves(state, link.edge) {
    is_walk(@network, @from, edge.to, state.walk + [link.edge])
      and damage_on(@network, @from, state.walk + [link.edge], @fields) <= least_damage
      and is_tolerable(@network, @from, state.walk + [link.edge], @fields)
  } by {
    moves_stay_real(self, state, link.edge, values.all)
  }

  steps_left = @prospects.steps_left[edge.to] else panic("each usable edge leads to the target")
  populated = @populated_after(state, edge, edit budget)
  var least = Estimate { damage: least_damage, steps: steps_left }
  if forecast is some(ahead) and edge.to != @to {
    prove every walk: List<Size> {
      every at in 0..walk.size {
        if @is_rival(walk) and @covers(state, walk, at) and walk[at] == link.edge {
          @is_level(edge.to, values.all, populated, walk, at + 1)
        }
      }
    } by {
      watched_values_follow(self, state.populated, populated, walk, at)
    }

    least = max(least, try ahead.estimate(self, edge.to, values, populated, edit budget))
  }

  Candidate {
    least_damage: least.damage,
    least_steps: state.steps + 1 + least.steps,
    steps_left: least.steps,
    wear: wear_of(values, populated),
    link,
  }
}

// Whichever of two states is plainly the better has the less wear, even if their estimates are the
// same. It's only used for their order, so its units don't matter.
fn wear_of(values: Values, populated: Set<Slot>) -> Int { -values.condition() - populated.size }

// The least damage that a chain can end with once its fields have these values. It's exact in the
// target, and none if a field is sure to lose more than it may.
fn Problem.least_damage(self, values: Values, edit budget: Budget) -> Int? {
  claim succeeds or budget.is_limited()
  claim if succeeds and result is some(least) { @is_paid_for(values.all, least) }
  claim every walk: List<Size> {
    every at in 1..walk.size + 1 {
      if succeeds and @is_rival(walk) and @are_ahead(values.all, walk, at) {
        result is some(least) and least <= damage_on(@network, @from, walk, @fields)
      }
    }
  }

  prove every walk: List<Size> {
    every at in 1..walk.size + 1 {
      if @is_rival(walk) and @are_ahead(values.all, walk, at) {
        any ending in @prospects.endings { @foresees_all(ending, values.all, walk) }
      }
    }
  }

  var least: Int? = none
  for at, ending in @prospects.endings {
    invariant every walk: List<Size> {
      every earlier in @prospects.endings[..at] {
        if @foresees_all(earlier, values.all, walk) {
          least is some(so_far) and so_far <= damage_on(@network, @from, walk, @fields)
        }
      }
    }

    budget.spend(2 * glance)
    damage = @least_damage_by(ending, values, least else Int.max_value(), edit budget) else continue
    least = damage
  }

  least
}

// Returns none as soon as a field has lost more than it may, or the damage has reached `to_beat`.
fn Problem.least_damage_by(
  self,
  ending: Ending,
  values: Values,
  to_beat: Int,
  edit budget: Budget,
) -> Int? {
  claim if result is some(least) { @is_paid_for(values.all, least) and least <= max(to_beat, 0) }
  claim every walk: List<Size> {
    if @foresees_all(ending, values.all, walk) {
      if result is some(least) {
        least <= damage_on(@network, @from, walk, @fields)
      } else {
        to_beat <= damage_on(@network, @from, walk, @fields)
      }
    }
  }

  var damage = 0, next: Size = 0
  for at, field in @fields {
    invariant damage <= at * most_damage_per_field

    // The values that have been read are just those of the earlier fields.
    invariant next <= values.all.size
      and every index, value in values.all { (index < next) == (value.field < at) }

    // The estimate lies between the damage that's already done and what any rival ends with.
    invariant damage >= damage_in(@fields, values.all, at)
      and are_tolerable(@fields, values.all, at)
    invariant every walk: List<Size> {
      if @foresees_all(ending, values.all, walk) {
        damage <= damage_on(@network, @from, walk, @fields[..at])
      }
    }

    var percent_lost = all_lost
    while values.all.get(next) is some(value) and value.field == at {
      invariant next <= values.all.size and every index, each in values.all {
        if index < next { each.field <= at } else { each.field >= at }
      }

      invariant loss_in(values.all, at) <= percent_lost <= all_lost
      invariant every each in values.all[..next] {
        if each.field == at { percent_lost <= hope_for(each, ending) }
      }

      next += 1
      left = ending.loss_left[value.slot]
      if left >= all_lost { continue }
      percent_lost = min(min(percent_lost, most_coarsened), Int(value.percent_lost) + left)
    }

    damage = add_damage(damage, field, percent_lost)
    if at + 1 < @floors.size { damage = max(damage, @floors[at + 1]) }
    prove every walk: List<Size> {
      if @foresees_all(ending, values.all, walk) {
        percent_lost <= loss_on(@network, @from, walk, field)
          and damage <= damage_on(@network, @from, walk, @fields[..at + 1])
          and damage <= damage_on(@network, @from, walk, @fields)
      }
    }

    if damage >= to_beat or percent_lost > most_loss(field) {
      budget.count(max(at, next - 1) * 2 * glance)
      return none
    }
  }

  budget.count(values.span() * 2 * glance)
  damage
}

// This is also what stops a chain from going round a cycle forever.
fn Search.has_seen_better(self, state: State, edit budget: Budget) -> Bool {
  proved require @is_indexed()
  claim if result {
    any visit in @visits {
      visit.state.format == state.format and dominates(visit.state, state)
    }
  }

  unharmed = ~state.values.harm_bits()
  needed = state.populated_bits()
  held = state.values.slot_bits()
  seen = @visits_by_format[state.format]
  better = seen.find_where(((harmed, visit)) => {
    if (harmed & unharmed) != 0 { return false }
    budget.count(fetch)
    (needed & ~@visits[visit].populated_bits) == 0
      and (held & ~@visits[visit].slot_bits) == 0
      and @visits[visit].state.is_as_good_as(state, edit budget)
  })

  // The first test is so quick that two make a glance.
  budget.count((better else seen.size) * glance / 2)
  better is not none
}

fn Search.edges_ending_in(self, last: Link) -> List<Size> {
  proved require are_linked(@visits) and last.visit < @visits.size
  claim result == walk_of(@visits, last)

  var edges = List<Size>(), next: Link? = last
  while next is some(link) {
    invariant walk_of(@visits, next) + edges.reversed() == walk_of(@visits, last)

    edges.push(link.edge)
    next = @visits[link.visit].link
  }

  edges.reversed()
}

fn Problem.after(self, state: State, index: Size, edit budget: Budget) -> State {
  claim succeeds or budget.is_limited()
  claim if succeeds {
    result.walk == state.walk + [index]
      and @network.edges.get(index) is some(taken)
      and result.format == taken.to
  }

  claim if succeeds and @is_real(state) and @leaves(state, index) { @is_real(result) }
  claim every walk: List<Size> {
    every at in 0..walk.size {
      if succeeds
          and @is_rival(walk)
          and @covers(state, walk, at)
          and walk[at] == index
          and result.format != @to {
        @covers(result, walk, at + 1)
      }
    }
  }

  edge = @network.edges[index]
  next = State {
    format: edge.to,
    steps: state.steps + 1,
    values: state.values.after(edge, @prospects.may_arrive, edit budget),
    populated: @populated_after(state, edge, edit budget),
    walk: proof_only(state.walk + [index]),
  }

  prove if @is_real(state) and @leaves(state, index) { @is_real(next) } by {
    moves_stay_real(self, state, index, next.values.all)
  }

  prove every walk: List<Size> {
    every at in 0..walk.size {
      if @is_rival(walk) and @covers(state, walk, at) and walk[at] == index and next.format != @to {
        @covers(next, walk, at + 1)
      }
    }
  } by {
    moves_keep_ahead(self, state.values.all, next.values.all, walk, at)
    watched_values_follow(self, state.populated, next.populated, walk, at)
  }

  next
}

fn Problem.populated_after(self, state: State, edge: Edge, edit budget: Budget) -> Set<Slot> {
  edge.populated_after(state.populated, edit budget).filter(slot => @is_watched[slot])
}

// Whether every way to go on from the other state is open to this one, and ends at least as well.
// Less damage in total isn't enough, since the fields that this one kept may be lost later anyway.
fn State.is_as_good_as(self, other: State, edit budget: Budget) -> Bool {
  claim if result { dominates(self, other) }

  if @steps > other.steps { return false }
  if not @values.are_as_good_as(other.values, edit budget) { return false }

  var matched = 0
  for slot in other.populated {
    if not @populated.has(slot) { break }
    matched += 1
  }

  budget.count(matched * lookup)
  matched == other.populated.size
}

// Has a bit set for each populated slot, though slots may share one. A state that lacks a bit of
// another's can't be as good as it.
fn State.populated_bits(self) -> u64 {
  var bits: u64 = 0
  for slot in @populated { bits |= u64(1) << (slot % 64) }
  bits
}

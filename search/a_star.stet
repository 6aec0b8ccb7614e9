// An A* search of one problem. Chains leave a queue in order of the least damage and the fewest
// steps that they might end with, so the first to arrive is the best. proofs/search.stet says why.

part of search

type Search {
  visits: List<Visit> = [],

  // The visits to each format, as their values' `harm_bits` and their indexes.
  visits_by_format: List<List<(u64, Size)>>,

  queue: Heap<Candidate> = Heap(),
}

// The last step of a chain: the index of the visit that it started from, and that of its edge.
data Link { visit: Size, edge: Size }

data Visit { state: State, link: Link?, populated_bits: u64, slot_bits: u64 }

// A chain that's waiting its turn. Most never get one, so its state isn't kept.
data Candidate { least_damage: Int, least_steps: Size, steps_left: Size, wear: Int, link: Link }

data Chain { edges: List<Size>, damage: Int }

// A search ends with the best chain, if there is one. When it pauses, no chain beats the estimate.
type Progress = ended(Chain?) | paused(Estimate)

fn Search.new(problem: Problem, forecast: Forecast?, edit budget: Budget) -> Search {
  proved require problem.prospects.has_true_edges(problem.network)
  proved require problem.may_trust(forecast)
  claim succeeds or budget.is_limited()
  claim if succeeds { result.is_underway(problem) }

  budget.spend(problem.network.formats.size * glance)
  var search = Search {
    visits_by_format: List.filled(problem.network.formats.size, List<(u64, Size)>()),
  }

  search.visit(problem, problem.start(edit budget), none, forecast, edit budget)
  search
}

// Goes on until the search ends, or has done a turn's worth of work.
fn Search.run(
  edit self,
  problem: Problem,
  forecast: Forecast?,
  turn: Int?,
  edit budget: Budget,
) -> Progress {
  proved require problem.prospects.has_true_edges(problem.network) and @is_underway(problem)
  proved require problem.may_trust(forecast)
  claim succeeds or budget.is_limited()
  claim if succeeds { @has_got_to(problem, result) }

  began = budget.spent
  loop {
    invariant @is_underway(problem)

    if turn is some(most) and budget.spent - began > most and @queue.peek() is some(next) {
      return :paused(Estimate { damage: next.least_damage, steps: next.least_steps })
    }

    // The queue holds something as good as each contender, so its first is as good as them all.
    spec before = self
    prove every walk: List<Size> {
      if problem.is_contender(walk) {
        any each in before.queue.items() { problem.is_no_worse(each, walk) }
      }
    } by {
      contender_is_queued(problem, before, walk, 0)
    }

    candidate = @queue.pop(comes_first) else return :ended(none)
    link = candidate.link
    prove before.queue.items().has(candidate) and @is_sound(problem)
    prove every each in before.queue.items() { not comes_first(each, candidate) }

    // This is why the first to arrive is the best. Without it, the proof needs the longer search.
    prove every walk: List<Size> {
      if problem.is_contender(walk) { problem.is_no_worse(candidate, walk) }
    } by {
      // The queue is in the same order as routes are.
      first_ranks_with_all(problem, before.queue.items(), candidate, walk)
    }

    prove every walk: List<Size> {
      if problem.is_contender(walk) {
        @has_cover(problem, walk, 0) and @tracks(problem, walk, link)
      }
    } by {
      popping_keeps_track(problem, before, self, candidate, walk)
    }

    budget.spend(allocation)
    state = problem.after(@visits[link.visit].state, link.edge, edit budget)
    if state.format == problem.to {
      prove walk_of(@visits, link).size <= candidate.least_steps
      return :ended(Chain { edges: @edges_ending_in(link), damage: candidate.least_damage })
    }

    spec reached = state
    if not @has_seen_better(state, edit budget) {
      @visit(problem, state, link, forecast, edit budget)
    }

    prove every walk: List<Size> {
      if problem.is_contender(walk) {
        @has_cover(problem, walk, 0) and @tracks(problem, walk, none)
      }
    } by {
      tracking_resumes(problem, self, link, reached, walk)
    }
  }
}

// Among equals, the one nearest the target goes first, so that one is finished before the others
// are begun. Then the least worn does, since a state only rules out those that come after it. The
// link settles any other tie, so that the heap's layout doesn't.
fn comes_first(a: Candidate, b: Candidate) -> Bool {
  (a.least_damage, a.least_steps, a.steps_left, a.wear, a.link.visit, a.link.edge)
    < (b.least_damage, b.least_steps, b.steps_left, b.wear, b.link.visit, b.link.edge)
}

// Records a state, and queues each step that may be taken from it.
fn Search.visit(
  edit self,
  problem: Problem,
  take state: State,
  link: Link?,
  forecast: Forecast?,
  edit budget: Budget,
) {
  proved require problem.prospects.has_true_edges(problem.network)
  proved require problem.may_trust(forecast)
  proved require @is_sound(problem) and problem.is_real(state) and leads_to(@visits, link, state)
  claim succeeds or budget.is_limited()
  claim if succeeds {
    @is_sound(problem)
      and @visits.size == old @visits.size + 1
      and identical(@visits[..old @visits.size], old @visits)
      and identical(@visits[old @visits.size].state, old state)
  }

  claim every walk: List<Size> {
    if succeeds and problem.is_contender(walk) and (old self).tracks(problem, walk, link) {
      @tracks(problem, walk, link)
    }
  }

  visit = @visits.size
  for done, edge in problem.prospects.outgoing[state.format] {
    invariant is_heap(@queue.items(), comes_first)

    invariant every walk: List<Size> {
      every at in 0..walk.size {
        if problem.is_contender(walk)
            and problem.covers(state, walk, at)
            and problem.prospects.outgoing[state.format][..done].has(walk[at]) {
          is_queued(problem, @queue.items(), Link { visit, edge: walk[at] }, walk)
        }
      }
    }

    candidate =
      candidate_for(problem, state, Link { visit, edge }, forecast, edit budget) else continue
    @queue.push(candidate, comes_first)
  }

  budget.spend(state.values.work_to_keep())
  @visits_by_format[state.format].push((state.values.harm_bits(), visit))
  @visits.push(Visit {
    populated_bits: state.populated_bits(),
    slot_bits: state.values.slot_bits(),
    state,
    link,
  })

  prove every walk: List<Size> {
    if problem.is_contender(walk) and (old self).tracks(problem, walk, link) {
      @tracks(problem, walk, link)
    }
  } by {
    visiting_keeps_track(problem, old self, self, link, walk)
  }
}

// Returns none if the link's edge can't be taken from this state.
fn candidate_for(
  problem: Problem,
  state: State,
  link: Link,
  forecast: Forecast?,
  edit budget: Budget,
) -> Candidate? {
  proved require problem.may_trust(forecast)
  claim succeeds or budget.is_limited()
  claim if succeeds and result is some(found) {
    found.link == link
      and if problem.is_real(state) and problem.leaves(state, link.edge) {
        problem.is_honest_from(state, found)
      }
  }

  claim every walk: List<Size> {
    every at in 0..walk.size {
      if succeeds
          and problem.is_contender(walk)
          and problem.covers(state, walk, at)
          and walk[at] == link.edge {
        result is some(found) and problem.is_no_worse(found, walk)
      }
    }
  }

  edge = problem.network.edges[link.edge]
  for slot in edge.requires {
    budget.spend(if problem.is_watched[slot] { lookup } else { glance })
    if problem.is_watched[slot] and not state.populated.has(slot) { return none }
  }

  values = state.values.after(edge, problem.prospects.may_arrive, edit budget)
  prove every walk: List<Size> {
    every at in 0..walk.size {
      if problem.is_contender(walk) and problem.covers(state, walk, at) and walk[at] == link.edge {
        problem.are_ahead(values.all, walk, at + 1)
      }
    }
  } by {
    moves_keep_ahead(problem, state.values.all, values.all, walk, at)
  }

  least_damage = try least_damage_ahead(problem, values, edit budget)
  prove if problem.is_real(state) and problem.leaves(state, link.edge) {
    is_walk(problem.network, problem.from, edge.to, state.walk + [link.edge])
      and damage_on(problem.network, problem.from, state.walk + [link.edge], problem.fields)
        <= least_damage
      and is_tolerable(problem.network, problem.from, state.walk + [link.edge], problem.fields)
  } by {
    moves_stay_real(problem, state, link.edge, values.all)
  }

  steps_left =
    problem.prospects.steps_left[edge.to] else panic("each usable edge leads to the target")
  populated = problem.populated_after(state, edge, edit budget)
  var least = Estimate { damage: least_damage, steps: steps_left }
  if forecast is some(ahead) and edge.to != problem.to {
    prove every walk: List<Size> {
      every at in 0..walk.size {
        if problem.is_contender(walk)
            and problem.covers(state, walk, at)
            and walk[at] == link.edge {
          problem.is_level(edge.to, values.all, populated, walk, at + 1)
        }
      }
    } by {
      watched_values_follow(problem, state.populated, populated, walk, at)
    }

    least = max(least, try ahead.estimate(problem, edge.to, values, populated, edit budget))
  }

  Candidate {
    least_damage: least.damage,
    least_steps: state.steps + 1 + least.steps,
    steps_left: least.steps,
    wear: wear_of(values, populated),
    link,
  }
}

// Whichever of two states is plainly the better has the less wear, even if their estimates are the
// same. It's only used for their order, so its units don't matter.
fn wear_of(values: Values, populated: Set<Slot>) -> Int { -values.condition() - populated.size }

// This is also what stops a chain from going round a cycle forever.
fn Search.has_seen_better(self, state: State, edit budget: Budget) -> Bool {
  proved require @is_indexed()
  claim if result {
    any visit in @visits {
      visit.state.format == state.format and dominates(visit.state, state)
    }
  }

  unharmed = ~state.values.harm_bits()
  needed = state.populated_bits()
  held = state.values.slot_bits()
  seen = @visits_by_format[state.format]
  better = seen.find_where(((harmed, visit)) => {
    if (harmed & unharmed) != 0 { return false }
    budget.count(fetch)
    (needed & ~@visits[visit].populated_bits) == 0
      and (held & ~@visits[visit].slot_bits) == 0
      and @visits[visit].state.is_as_good_as(state, edit budget)
  })

  // The first test is so quick that two make a glance.
  budget.count((better else seen.size) * glance / 2)
  better is not none
}

fn Search.edges_ending_in(self, last: Link) -> List<Size> {
  proved require are_linked(@visits) and last.visit < @visits.size
  claim result == walk_of(@visits, last)

  var edges = List<Size>(), next: Link? = last
  while next is some(link) {
    invariant walk_of(@visits, next) + edges.reversed() == walk_of(@visits, last)

    edges.push(link.edge)
    next = @visits[link.visit].link
  }

  edges.reversed()
}

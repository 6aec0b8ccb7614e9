// Solves a problem in rounds. In each, the main search has a turn, and then a forecast is made
// that's wider than the last. Most problems end in the first turn, and never get a forecast.
//
// The turns go by the work that's been done, and never by the limit.

part of search

const first_width = 4

// To guess at the first forecast's work, suppose that it takes its finishes back along each edge
// four times, and that a finish's own memory and upkeep come to as much as eight more fields do.
const finishes_per_edge = 4 * first_width
const upkeep_in_fields = 8

// A forecast that's twice as wide usually takes up to four times the work. It may have this many
// times what the last one did, and is dropped if that isn't enough.
const room_to_grow = 6

// The search's turn, as a multiple of the last forecast's work. Forecasts don't help with some hard
// catalogs, and there they only get a small share.
const turn_after_help = 2
const turn_otherwise = 24

// Returns the best chain that meets the watched requirements, or none if there's no such chain.
fn solve(problem: Problem, edit race: Race, edit budget: Budget) -> List<Size>? {
  proved require problem.prospects.has_true_edges(problem.network)
  claim identical(race.whole, old race.whole)
  claim if fails work.Exhausted(_) { budget.is_limited() }
  claim if fails Overtaken(scout) { race.whole.is_last_word(scout.best) }
  claim if succeeds { problem.is_answer(result) }
  decreases if problem.has_important_fields() { 2 } else { 0 }

  var main = MainSearch.new(problem, edit budget), forecaster = Forecaster.new(problem)
  loop {
    // No round loses track of a contender, whatever becomes of its forecast.
    invariant main.is_underway(problem)

    reached = match race.run(edit main.search, problem, main.guide, main.turn, edit budget) {
      :ended(best) => return best?.edges
      :paused(reached) => reached
    }

    race.forget_last_forecast()
    forecast = forecaster.attempt(problem, edit budget) else {
      main.go_on_after(forecaster.cost)
      continue
    }

    start = problem.start(edit budget)
    prove every walk: List<Size> {
      if problem.is_contender(walk) { problem.is_foretold_from(forecast, start, walk) }
    }

    // A forecast helps if it knows from the start all that the search has found out. If it knows as
    // much about the damage alone, its hopes are worth a try.
    foreseen =
      try forecast.estimate(problem, problem.from, start.values, start.populated, edit budget)
    does_help = foreseen >= reached
    race.note_forecast(foreseen, does_help)
    if foreseen.damage >= reached.damage and problem.has_important_fields() {
      hopes = hopes_of(forecast, problem, start, edit budget)
      if best_as_hoped(problem, hopes, edit race, edit budget) is some(best) { return best }
    }

    main.take_up(forecast, does_help, forecaster.cost, problem, edit budget)
  }
}

// The search that follows all of a problem's fields.
type MainSearch {
  search: Search,

  // The forecast that sharpens its estimates. Any forecast's are safe, so it can change on the way.
  guide: Forecast? = none,

  // The work that it may do before the next forecast. It's none if there won't be another.
  turn: Int?,
}

fn MainSearch.new(problem: Problem, edit budget: Budget) -> MainSearch {
  proved require problem.prospects.has_true_edges(problem.network)
  claim succeeds or budget.is_limited()
  claim if succeeds { result.is_underway(problem) }

  MainSearch { search: Search.new(problem, none, edit budget), turn: head_start(problem) }
}

// Goes on as it was, after this much work on a forecast that didn't help.
fn MainSearch.go_on_after(edit self, cost: Int) { @turn = cost * turn_otherwise }

// Makes what use it can of a new forecast, which took this much work.
fn MainSearch.take_up(
  edit self,
  take forecast: Forecast,
  does_help: Bool,
  cost: Int,
  problem: Problem,
  edit budget: Budget,
) {
  proved require problem.prospects.has_true_edges(problem.network) and @is_underway(problem)
  proved require problem.may_trust(forecast)
  claim succeeds or budget.is_limited()
  claim if succeeds { @is_underway(problem) }

  if does_help {
    // Starting again loses nothing, and gives the chains that were queued the better estimates too.
    @search = Search.new(problem, forecast, edit budget)
    @turn = cost * turn_after_help
  } else {
    @go_on_after(cost)
  }

  // A wider forecast would say no more than one that isn't blurred.
  is_last = not forecast.is_blurred
  if is_last { @turn = none }
  if does_help or is_last { @guide = forecast }
}

// Makes wider and wider forecasts.
type Forecaster {
  width: Size = first_width,

  // The most work that the next attempt may take, and what the last one took.
  allowance: Int,
  cost: Int = 0,
}

fn Forecaster.new(problem: Problem) -> Forecaster {
  Forecaster { allowance: work_to_forecast(problem) }
}

// Returns none if the allowance ran out. The next attempt is then no wider, and may take more.
fn Forecaster.attempt(edit self, problem: Problem, edit budget: Budget) -> Forecast? {
  proved require problem.prospects.has_true_edges(problem.network)
  claim succeeds or budget.is_limited()
  claim if succeeds { problem.may_trust(result) }

  var portion = budget.portion(@allowance)
  made: Forecast? = Forecast.new(problem, @width, edit portion) catch work.Exhausted(_) { none }
  @cost = budget.settle(portion)
  @allowance = max(@allowance, @cost * room_to_grow)
  if made is not none { @width *= 2 }
  made
}

// This is about what the first forecast takes.
fn work_to_forecast(problem: Problem) -> Int {
  per_finish = (problem.fields.size + upkeep_in_fields) * storing
  problem.network.edges.sum(edge => finishes_per_edge * (per_finish + edge.move_count))
}

// The work that the main search does alone, before any goes to a forecast or a scout. A problem
// that takes much less than a forecast would gain nothing by one.
fn head_start(problem: Problem) -> Int { work_to_forecast(problem) / 2 }

// Decides when a search is worth a forecast, and what to do with one.
//
// Most questions are answered before they get one. On the others, the search takes turns with wider
// and wider forecasts. The turns go by the work that's been done, and never by the limit.

part of search

const first_width = 4

// A forecast that's twice as wide usually takes up to four times the work. It may have this many
// times what the last one did, and is dropped if that isn't enough.
const room_to_grow = 6

// The search's turn, as a multiple of the last forecast's work. Forecasts don't help with some hard
// catalogs, and there they only get a small share.
const turn_after_help = 2
const turn_otherwise = 24

// Returns the best chain that meets the watched requirements, or none if there's no such chain.
fn solve(problem: Problem, edit race: Race, edit budget: Budget) -> List<Size>? {
  proved require problem.prospects.has_true_edges(problem.network)
  claim identical(race.whole, old race.whole)
  claim if fails work.Exhausted(_) { budget.is_limited() }
  claim if fails Overtaken(scout) { race.whole.is_last_word(scout.best) }
  claim if succeeds { problem.is_answer(result) }
  decreases if problem.fields.any(field => field.importance > 0) { 2 } else { 0 }

  var allowance = work_to_forecast(problem)
  var search = Search.new(problem, none, edit budget)
  var width = first_width
  var turn: Int? = allowance / 2
  var guide: Forecast? = none
  loop {
    // Any forecast's estimates are safe, so a search may go on under a new guide.
    invariant search.is_underway(problem) and problem.may_trust(guide)

    reached = match search.run_against(edit race, problem, guide, turn, edit budget) {
      :ended(best) => return best?.edges
      :paused(reached) => reached
    }

    var portion = budget.portion(allowance)
    attempt: Forecast? = Forecast.new(problem, width, edit portion) catch work.Exhausted(_) { none }
    cost = budget.settle(portion)
    allowance = max(allowance, cost * room_to_grow)
    turn = cost * turn_otherwise
    race.do_forecasts_help = false
    forecast = attempt else continue
    width *= 2

    start = problem.start(edit budget)
    prove every walk: List<Size> {
      if problem.is_rival(walk) { problem.is_foretold_from(forecast, start, walk) }
    }

    hope = try forecast.estimate(problem, problem.from, start.values, start.populated, edit budget)
    race.main_has_reached(hope)
    race.do_forecasts_help = hope >= reached
    if hope.damage >= reached.damage and problem.fields.any(field => field.importance > 0) {
      best =
        best_as_hoped(problem, forecast.hopes(problem, start, edit budget), edit race, edit budget)
      if best is not none { return best }
    }

    // Starting again costs nothing if the forecast already knows all that the search has found out.
    if hope >= reached {
      search = Search.new(problem, forecast, edit budget)
      turn = cost * turn_after_help
    }

    if not forecast.is_blurred { turn = none }
    if hope >= reached or not forecast.is_blurred { guide = forecast }
  }
}

// This is about what a narrow forecast takes.
fn work_to_forecast(problem: Problem) -> Int {
  problem.network.edges.sum(edge => 16 * ((problem.fields.size + 8) * storing + edge.move_count))
}

// Shares a call's work between the main search and a scout. Whichever ends first has the answer.
//
// Each is quick on some questions that the other would never finish. Forecasts see through a row of
// stages, whatever order the fields are in, but in a web they get more optimistic each time round a
// cycle. Floors don't mind cycles, but one chain that avoids a conflict hides it from them. Each
// goes just as it would alone, so a question takes no more than a fixed multiple of the lesser
// work.

part of search

// The main search gets this many times as much work as the scout. A scout that's no help usually
// adds a sixth to a call. It adds much less while forecasts help, since they can need nearly all of
// the default limit, and it gets an equal share while it knows of more damage than the main search.
const usual_odds = 6
const odds_while_forecasts_help = 24
const odds_while_floors_help = 1

// The scout ended first. It's a failure so that it gets out of the main search from any depth.
data Overtaken { best: List<Size>? }

type Race {
  whole: Problem,

  // There's none until its first turn, which most questions never get to.
  scout: Scout? = none,

  // The main search does this much work between the scout's turns, and last began at this total.
  stint: Int,
  resumed_at: Int,

  // The work that the scout has still to do. It's negative if a step took it past its turn.
  credit: Int = 0,

  // The damage that each has found to be unavoidable.
  main_damage: Int = 0,
  scout_damage: Int = 0,

  // Whether the latest forecast knew all that the main search had found out.
  do_forecasts_help: Bool = false,
}
  claim @whole.prospects.has_true_edges(@whole.network)
  claim if @scout is some(scout) { scout.is_underway(@whole) }

fn Race.new(take whole: Problem, budget: Budget) -> Race {
  proved require whole.prospects.has_true_edges(whole.network)
  claim identical(result.whole, old whole)

  Race { stint: head_start(whole), resumed_at: budget.spent, whole }
}

// Runs the main search as `Search.run` does, but lets the scout keep up. Only the search's own work
// counts toward the turn.
fn Race.run(
  edit self,
  edit search: Search,
  problem: Problem,
  forecast: Forecast?,
  turn: Int?,
  edit budget: Budget,
) -> Progress {
  proved require problem.prospects.has_true_edges(problem.network) and search.is_underway(problem)
  proved require problem.may_trust(forecast)
  claim identical(@whole, old @whole)
  claim if fails work.Exhausted(_) { budget.is_limited() }
  claim if fails Overtaken(scout) { @whole.is_last_word(scout.best) }
  claim if succeeds { search.has_got_to(problem, result) }

  var left = turn else Int.max_value()
  @let_scout_keep_up(edit budget)
  loop {
    began = budget.spent
    progress = search.run(problem, forecast, min(left, @stint), edit budget)
    :paused(reached) = progress else return progress
    left -= budget.spent - began
    @main_has_reached(reached)
    @let_scout_keep_up(edit budget)
    if left < 0 { return progress }
  }
}

// Until the next forecast is known to help, the scout gets its share as if there were none.
fn Race.forget_last_forecast(edit self) { @do_forecasts_help = false }

fn Race.note_forecast(edit self, foreseen: Estimate, does_help: Bool) {
  @main_has_reached(foreseen)
  @do_forecasts_help = does_help
}

fn Race.main_has_reached(edit self, estimate: Estimate) {
  @main_damage = max(@main_damage, estimate.damage)
}

// Gives the scout its share of the work since its last turn, if that comes to a stint.
fn Race.let_scout_keep_up(edit self, edit budget: Budget) {
  claim identical(@whole, old @whole)
  claim if fails work.Exhausted(_) { budget.is_limited() }
  claim if fails Overtaken(scout) { @whole.is_last_word(scout.best) }

  waited = budget.spent - @resumed_at
  if waited < @stint { return }
  @credit += waited / @odds_against_scout()

  began = budget.spent
  var scout = @scout.take() else Scout.new(@whole, edit budget)
  match scout.run(@whole, @credit, edit budget) {
    :ended(best) => fail Overtaken { best: best?.edges }
    :paused(reached) => @scout_damage = max(@scout_damage, reached.damage)
  }

  @scout = scout
  @credit -= budget.spent - began
  @resumed_at = budget.spent
}

fn Race.odds_against_scout(self) -> Int {
  if @do_forecasts_help { return odds_while_forecasts_help }
  if @scout_damage > @main_damage { odds_while_floors_help } else { usual_odds }
}

// Shares a call's work between the main search and a scout. Whichever ends first has the answer.
//
// Each is quick on some questions that the other would never finish. Forecasts see through a row of
// stages, whatever order the fields are in, but in a web they get more hopeful each time round a
// cycle. Floors don't mind cycles, but one chain that avoids a conflict hides it from them. Each
// goes just as it would alone, so a question takes no more than a fixed multiple of the lesser
// work.

part of search

// The scout ended first. It's a failure so that it gets out of the main search from any depth.
data Overtaken { best: List<Size>? }

type Race {
  whole: Problem,

  // There's none until its first turn, which most questions never get to.
  scout: Scout? = none,

  // The main search does this much work between the scout's turns, and last began at this total.
  stint: Int,
  resumed_at: Int,

  // The work that the scout has still to do. It's negative if a step took it past its turn.
  credit: Int = 0,

  // The damage that each has found to be unavoidable.
  main_damage: Int = 0,
  scout_damage: Int = 0,

  // Whether the latest forecast knew all that the main search had found out.
  do_forecasts_help: Bool = false,
}
  claim @whole.prospects.has_true_edges(@whole.network)
  claim if @scout is some(scout) { scout.is_underway(@whole) }

// Like `run`, but it lets the scout keep up. Only the search's own work counts toward the turn.
fn Search.run_against(
  edit self,
  edit race: Race,
  problem: Problem,
  forecast: Forecast?,
  turn: Int?,
  edit budget: Budget,
) -> Progress {
  proved require problem.prospects.has_true_edges(problem.network) and @is_underway(problem)
  proved require problem.may_trust(forecast)
  claim identical(race.whole, old race.whole)
  claim if fails work.Exhausted(_) { budget.is_limited() }
  claim if fails Overtaken(scout) { race.whole.is_last_word(scout.best) }
  claim if succeeds { @has_got_to(problem, result) }

  var left = turn else Int.max_value()
  race.let_scout_keep_up(edit budget)
  loop {
    began = budget.spent
    progress = @run(problem, forecast, min(left, race.stint), edit budget)
    :paused(reached) = progress else return progress
    left -= budget.spent - began
    race.main_has_reached(reached)
    race.let_scout_keep_up(edit budget)
    if left < 0 { return progress }
  }
}

fn Race.main_has_reached(edit self, estimate: Estimate) {
  @main_damage = max(@main_damage, estimate.damage)
}

// Gives the scout its share of the work since its last turn, if that comes to a stint.
fn Race.let_scout_keep_up(edit self, edit budget: Budget) {
  claim identical(@whole, old @whole)
  claim if fails work.Exhausted(_) { budget.is_limited() }
  claim if fails Overtaken(scout) { @whole.is_last_word(scout.best) }

  waited = budget.spent - @resumed_at
  if waited < @stint { return }
  @credit += waited / @odds_against_scout()

  began = budget.spent
  var scout = @scout.take() else Scout.new(@whole, edit budget)
  match scout.run(@whole, @credit, edit budget) {
    :ended(best) => fail Overtaken { best: best?.edges }
    :paused(reached) => @scout_damage = max(@scout_damage, reached.damage)
  }

  @scout = scout
  @credit -= budget.spent - began
  @resumed_at = budget.spent
}

// The main search gets this many times as much work as the scout. If the scout knows of more
// damage, then its floors are helping.
fn Race.odds_against_scout(self) -> Int {
  if @do_forecasts_help { 24 } else if @scout_damage > @main_damage { 1 } else { 6 }
}

// Why a forecast never rules out a contender, or says that it's worse than it is. The finish in the
// target fits the end of each contender, and each edge takes a fitting finish back by one step.

part of search

// The finish is no worse than the rest of the walk after these steps.
spec fn Problem.fits(self, finish: Finish, columns: [Column], walk: [Size], steps: Int) -> Bool {
  opaque
  finish.steps <= walk.size - steps
    and (every slot in finish.needs { is_held(@network, @at_start, walk, steps, slot) })
    and every field in 0..@fields.size { @fits_field(finish, columns, walk, steps, field) }
}

spec fn Problem.fits_field(
  self,
  finish: Finish,
  columns: [Column],
  walk: [Size],
  steps: Int,
  field: Int,
) -> Bool {
  if not (0 <= field < @fields.size) { return true }
  loss = loss_on(@network, @from, walk, @fields[field])
  loss == 100 or any now: Position {
    left = left_in_column(finish.loss_left, column_of(columns, now.slot))
    @puts(walk, steps, field, now)
      and is_set(@prospects.may_arrive, now.slot)
      and left < 100
      and min(now.percent_lost + left, 99) <= loss
  }
}

spec fn Problem.has_fit(
  self,
  finishes: [Finish],
  columns: [Column],
  walk: [Size],
  steps: Int,
) -> Bool {
  any finish in finishes { @fits(finish, columns, walk, steps) }
}

spec fn Problem.foretells_at(self, forecast: Forecast, walk: [Size], steps: Int) -> Bool {
  forecast.finishes.get(format_at(@network, @from, walk, steps)) is some(listed)
    and @has_fit(listed, forecast.columns, walk, steps)
}

spec fn Problem.foretells(self, forecast: Forecast, walk: [Size]) -> Bool {
  every at in 0..walk.size { @foretells_at(forecast, walk, at) }
}

spec fn Problem.may_trust(self, forecast: Forecast?) -> Bool {
  every walk: List<Size> {
    if forecast is some(ahead) and @is_contender(walk) { @foretells(ahead, walk) }
  }
}

spec fn MainSearch.is_underway(self, problem: Problem) -> Bool {
  @search.is_underway(problem) and problem.may_trust(@guide)
}

// A record like this could take the rest of the walk after these steps, and end at least as well.
spec fn Problem.is_level(
  self,
  format: Format,
  values: [Value],
  populated: Set<Slot>,
  walk: [Size],
  steps: Int,
) -> Bool {
  0 <= steps < walk.size
    and format == format_at(@network, @from, walk, steps)
    and @are_ahead(values, walk, steps)
    and @has_watched_values(populated, walk, steps)
}

// The site's best case is as good as the walk's values after these steps.
spec fn Problem.is_site_on(self, site: Site, columns: [Column], walk: [Size], steps: Int) -> Bool {
  @are_ahead(site.best_case.all, walk, steps)
    and are_columns_of(site.value_columns, site.best_case.all, columns)
}

spec fn are_sites_of(sites: [Site], best: [Values], columns: [Column]) -> Bool {
  sites.size <= best.size and every format, site in sites {
    identical(site.best_case, best[format])
      and are_columns_of(site.value_columns, site.best_case.all, columns)
  }
}

spec fn Problem.are_sites_on(self, sites: [Site], columns: [Column], walk: [Size]) -> Bool {
  every at in 0..walk.size + 1 {
    sites.get(format_at(@network, @from, walk, at)) is some(site)
      and @is_site_on(site, columns, walk, at)
  }
}

spec fn Problem.is_working_back(
  self,
  forecast: Forecast,
  sites: [Site],
  is_stale: [Bool],
  walk: [Size],
) -> Bool {
  opaque
  @are_sites_on(sites, forecast.columns, walk)
    and @foretells_at(forecast, walk, walk.size)
    and every at in 0..walk.size {
      if @foretells_at(forecast, walk, at + 1) {
        is_set(is_stale, walk[at]) or @foretells_at(forecast, walk, at)
      }
    }
}

proof fn best_cases_are_ahead(problem: Problem, best: [Values], walk: [Size], steps: Int) {
  require problem.is_contender(walk), 0 <= steps <= walk.size
  require are_best_cases(best, problem.network, problem.prospects)
  require problem.from < best.size, problem.are_ahead(best[problem.from].all, walk, 0)
  claim every at in 0..steps + 1 {
    best.get(format_at(problem.network, problem.from, walk, at)) is some(values)
      and problem.are_ahead(values.all, walk, at)
  }

  if steps > 0 {
    best_cases_are_ahead(problem, best, walk, steps - 1)
    edge = edge_at(problem.network, walk, steps - 1)
    moves_keep_ahead(problem, best[edge.from].all, best[edge.to].all, walk, steps - 1)
  }
}

proof fn sites_are_ahead(
  problem: Problem,
  best: [Values],
  sites: [Site],
  columns: [Column],
  walk: [Size],
) {
  require problem.is_contender(walk), are_best_cases(best, problem.network, problem.prospects)
  require problem.from < best.size, problem.are_ahead(best[problem.from].all, walk, 0)
  require sites.size == best.size, are_sites_of(sites, best, columns)
  claim problem.are_sites_on(sites, columns, walk)

  best_cases_are_ahead(problem, best, walk, walk.size)
}

proof fn fit_is_foreseen(
  problem: Problem,
  finish: Finish,
  values: [Value],
  value_columns: [Column],
  columns: [Column],
  walk: [Size],
  steps: Int,
) {
  require problem.is_contender(walk), problem.fits(finish, columns, walk, steps)
  require problem.are_ahead(values, walk, steps), are_columns_of(value_columns, values, columns)
  claim problem.foresees_all(FinishOutlook { finish, value_columns }, values, walk)
  claim damage_on(problem.network, problem.from, walk, problem.fields) < Int.max_value()
  claim steps + finish.steps <= walk.size
  claim every slot in finish.needs {
    is_held(problem.network, problem.at_start, walk, steps, slot)
  }
}

proof fn stand_in_fits(
  problem: Problem,
  finishes: [Finish],
  others: [Finish],
  columns: [Column],
  walk: [Size],
  steps: Int,
) {
  require stand_for(finishes, others)
  claim if problem.has_fit(others, columns, walk, steps) {
    problem.has_fit(finishes, columns, walk, steps)
  }
}

proof fn fit_steps_back(
  problem: Problem,
  found: [Finish],
  later: [Finish],
  columns: [Column],
  walk: [Size],
  at: Int,
) {
  spec edge = edge_at(problem.network, walk, at)

  require problem.is_contender(walk),
    0 <= at < walk.size,
    problem.has_fit(later, columns, walk, at + 1)
  require every rest in later {
    if can_supply(edge, rest.needs) {
      any finish in found { goes_before(finish, edge, rest, columns) }
    }
  }

  claim problem.has_fit(found, columns, walk, at)

  prove every rest in later {
    every finish in found {
      if problem.fits(rest, columns, walk, at + 1) and goes_before(finish, edge, rest, columns) {
        problem.fits(finish, columns, walk, at)
      }
    }
  } by {
    finish_steps_back(problem, finish, rest, columns, walk, at)
  }
}

proof fn finish_steps_back(
  problem: Problem,
  finish: Finish,
  rest: Finish,
  columns: [Column],
  walk: [Size],
  at: Int,
) {
  require problem.is_contender(walk), 0 <= at < walk.size, problem.fits(rest, columns, walk, at + 1)
  require goes_before(finish, edge_at(problem.network, walk, at), rest, columns)
  claim problem.fits(finish, columns, walk, at)

  prove prospects.marks_sources_on(problem.prospects.may_arrive, edge_at(problem.network, walk, at))
  prove every field in 0..problem.fields.size {
    problem.fits_field(finish, columns, walk, at, field)
  } by {
    prove problem.fits_field(rest, columns, walk, at + 1, field)
  }
}

spec fn Problem.lists(self, format: Format, index: Size) -> Bool {
  @prospects.outgoing.get(format) is some(leaving) and leaving.has(index)
}

spec fn Problem.is_listed_in(self, incoming: [List<Size>], index: Size) -> Bool {
  @network.edges.get(index) is some(edge)
    and incoming.get(edge.to) is some(listed)
    and listed.has(index)
}

// The walk is a contender that's at this site before a step, and has a finish after it.
spec fn Problem.can_step_back(self, forecast: Forecast, site: Site, walk: [Size], at: Int) -> Bool {
  @is_contender(walk)
    and @foretells_at(forecast, walk, at + 1)
    and @is_site_on(site, forecast.columns, walk, at)
}

// For each of the walk's edges that's no longer stale, there's a finish among those found.
spec fn Problem.is_taken_back(
  self,
  forecast: Forecast,
  site: Site,
  found: [Finish],
  was_stale: [Bool],
  is_stale: [Bool],
  walk: [Size],
) -> Bool {
  every at in 0..walk.size {
    if is_set(was_stale, walk[at])
        and not is_set(is_stale, walk[at])
        and @can_step_back(forecast, site, walk, at) {
      @has_fit(found, forecast.columns, walk, at)
    }
  }
}

spec fn Forecast.has_added(self, before: Forecast, format: Format, found: [Finish]) -> Bool {
  @columns == before.columns
    and @finishes.size == before.finishes.size
    and every each, listed in @finishes {
      if each == format {
        stand_for(listed, before.finishes[each]) and stand_for(listed, found)
      } else {
        identical(listed, before.finishes[each])
      }
    }
}

proof fn working_back_goes_on(
  problem: Problem,
  before: Forecast,
  after: Forecast,
  sites: [Site],
  format: Format,
  found: [Finish],
  was_stale: [Bool],
  left_stale: [Bool],
  is_stale: [Bool],
  walk: [Size],
) {
  require problem.is_contender(walk), problem.prospects.has_true_edges(problem.network)
  require problem.is_working_back(before, sites, was_stale, walk), format < sites.size
  require problem.is_taken_back(before, sites[format], found, was_stale, left_stale, walk)
  require after.has_added(before, format, found), format < after.finishes.size
  require every index: Size {
    is_set(left_stale, index) == is_set(was_stale, index) or problem.lists(format, index)
  }

  require every index: Size {
    if is_set(left_stale, index) { is_set(is_stale, index) }
  }

  require identical(after.finishes, before.finishes) or every at in 0..walk.size {
    if edge_at(problem.network, walk, at).to == format { is_set(is_stale, walk[at]) }
  }

  claim problem.is_working_back(after, sites, is_stale, walk)

  prove every at in 0..walk.size + 1 {
    if problem.foretells_at(before, walk, at) { problem.foretells_at(after, walk, at) }
  } by {
    stand_in_fits(problem, after.finishes[format], before.finishes[format], after.columns, walk, at)
  }

  prove every at in 0..walk.size {
    if problem.has_fit(found, after.columns, walk, at) {
      problem.has_fit(after.finishes[format], after.columns, walk, at)
    }
  } by {
    stand_in_fits(problem, after.finishes[format], found, after.columns, walk, at)
  }
}

proof fn working_back_ends(
  problem: Problem,
  forecast: Forecast,
  sites: [Site],
  is_stale: [Bool],
  walk: [Size],
  first: Int,
) {
  require problem.is_working_back(forecast, sites, is_stale, walk), not is_stale.has(true)
  require 0 <= first <= walk.size
  claim every at in first..walk.size + 1 { problem.foretells_at(forecast, walk, at) }
  decreases walk.size - first

  if first < walk.size {
    working_back_ends(problem, forecast, sites, is_stale, walk, first + 1)
  }
}

// Works back from the target, to list the ways to finish from each format.
//
// Prospects let each field take its own way, so they can't see that two fields exclude each other.
// The search would then try every way of harming the lesser fields before it gave one of them up.
// A forecast keeps the ways apart, and so it sees that from the start. It costs much more to make.

part of search

type Forecast {
  // For each slot.
  columns: List<Column>,

  // For each format. Any allowed way on from there has a finish that stands for it.
  finishes: List<List<Finish>>,

  // Whether some format had too many ways to finish, so that a wider forecast would say more.
  is_blurred: Bool = false,
}

// What a forecast needs to know of one format while it's being made.
data Site {
  // The best that the fields can be here, and the column of each of those values.
  best_case: Values,
  value_columns: List<Column>,

  // How much each column matters.
  weights: List<F64>,
}

// Lists up to `width` finishes for each format.
fn Forecast.new(problem: Problem, width: Size, edit budget: Budget) -> Forecast {
  proved require problem.prospects.has_true_edges(problem.network)
  claim every walk: List<Size> {
    if succeeds and problem.is_contender(walk) { problem.foretells(result, walk) }
  }

  network = problem.network
  budget.spend(
    (network.formats.size + network.edges.size) * allocation + network.slots.size * lookup
  )
  order = formats_from_last(problem)
  var columns = problem.prospects.may_arrive.map(may => if may { unreached } else { dead_end })
  sites = sites_for(problem, order.reversed(), edit columns, edit budget)
  var forecast = Forecast.at_target(problem, columns)

  // An edge is stale until the finishes after it have been taken back along it.
  incoming = incoming_edges(problem)
  var is_stale = List.filled(network.edges.size, false)
  mark(incoming[problem.to], edit is_stale)
  while is_stale.has(true) {
    invariant every walk: List<Size> {
      if problem.is_contender(walk) { problem.is_working_back(forecast, sites, is_stale, walk) }
    }

    budget.spend((order.size + 2 * is_stale.size) * glance)
    for format in order {
      invariant every walk: List<Size> {
        if problem.is_contender(walk) { problem.is_working_back(forecast, sites, is_stale, walk) }
      }

      spec before = forecast
      spec was_stale = is_stale
      found = forecast.take_back(problem, format, sites[format], edit is_stale, edit budget)
      spec taken = is_stale
      spec all_found = found
      if forecast.add(format, found, sites[format].weights, width, edit budget) {
        mark(incoming[format], edit is_stale)
      }

      prove every walk: List<Size> {
        if problem.is_contender(walk) { problem.is_working_back(forecast, sites, is_stale, walk) }
      } by {
        working_back_goes_on(
          problem, before, forecast, sites, format, all_found, was_stale, taken, is_stale, walk,
        )
      }
    }
  }

  prove every walk: List<Size> {
    if problem.is_contender(walk) { problem.foretells(forecast, walk) }
  } by {
    working_back_ends(problem, forecast, sites, is_stale, walk, 0)
  }

  forecast
}

// Returns a site for each format, and gives a column to each slot that a field can get to.
fn sites_for(
  problem: Problem,
  order: [Format],
  edit columns: [Column],
  edit budget: Budget,
) -> List<Site> {
  claim every walk: List<Size> {
    if succeeds and problem.is_contender(walk) { problem.are_sites_on(result, columns, walk) }
  }

  start = problem.start(edit budget).values
  best = best_cases(problem.network, problem.prospects, problem.from, start, order, edit budget)
  weights = best.map(values => give_columns(problem, values, edit columns))
  var sites = List<Site>()
  spec cases = best
  for format, best_case in take best {
    invariant sites.size == format and are_sites_of(sites, cases, columns)

    value_columns = columns_of(best_case, columns, edit budget)
    sites.push(Site { best_case, value_columns, weights: weights[format] })
  }

  prove every walk: List<Size> {
    if problem.is_contender(walk) { problem.are_sites_on(sites, columns, walk) }
  } by {
    sites_are_ahead(problem, cases, sites, columns, walk)
  }

  sites
}

// So far there's only the target's finish, which has nothing left to do.
fn Forecast.at_target(problem: Problem, take columns: List<Column>) -> Forecast {
  claim result.columns == old columns
  claim every format, listed in result.finishes { format == problem.to or listed.is_empty() }
  claim every walk: List<Size> {
    if problem.is_contender(walk) { problem.foretells_at(result, walk, walk.size) }
  }

  var finishes = List.filled(problem.network.formats.size, List<Finish>())
  nothing_left = List.filled(Int(columns.max() else dead_end) + 1, u8(0))
  finish = Finish { loss_left: nothing_left, needs: Set(), steps: 0 }

  finishes[problem.to].push(finish)
  Forecast { columns, finishes }
}

// Returns the finishes that begin with a stale edge from this format.
fn Forecast.take_back(
  self,
  problem: Problem,
  format: Format,
  site: Site,
  edit is_stale: [Bool],
  edit budget: Budget,
) -> List<Finish> {
  claim every index in 0..is_stale.size {
    is_stale[index] == (old is_stale)[index] or problem.lists(format, index)
  }

  claim every walk: List<Size> {
    if succeeds and problem.is_contender(walk) {
      problem.is_taken_back(self, site, result, old is_stale, is_stale, walk)
    }
  }

  var found = List<Finish>()
  for index in problem.prospects.outgoing[format] {
    if not replace(edit is_stale[index], false) { continue }
    found.append(@finishes_by(problem, index, site, edit budget))
  }

  found
}

// Returns the finishes that begin with one edge. It leaves out any that would lose more of a field
// than is allowed, even in the best case.
fn Forecast.finishes_by(
  self,
  problem: Problem,
  index: Size,
  site: Site,
  edit budget: Budget,
) -> List<Finish> {
  claim every walk: List<Size> {
    every at in 0..walk.size {
      if succeeds and walk[at] == index and problem.can_step_back(self, site, walk, at) {
        problem.has_fit(result, @columns, walk, at)
      }
    }
  }

  edge = problem.network.edges[index]
  later = @finishes[edge.to]
  all = by_way_of(edge, later, @columns, site.weights.size, problem.is_watched, edit budget)
  prove every walk: List<Size> {
    every at in 0..walk.size {
      if walk[at] == index and problem.can_step_back(self, site, walk, at) {
        problem.has_fit(all, @columns, walk, at)
      }
    }
  } by {
    fit_steps_back(problem, all, later, @columns, walk, at)
  }

  var allowed = List<Finish>()
  for done, finish in all {
    invariant every walk: List<Size> {
      every at in 0..walk.size {
        if problem.can_step_back(self, site, walk, at)
            and problem.has_fit(all[..done], @columns, walk, at) {
          problem.has_fit(allowed, @columns, walk, at)
        }
      }
    }

    outlook = FinishOutlook { finish, value_columns: site.value_columns }
    prove every walk: List<Size> {
      every at in 0..walk.size {
        if problem.can_step_back(self, site, walk, at)
            and problem.fits(finish, @columns, walk, at) {
          problem.foresees_all(outlook, site.best_case.all, walk)
            and damage_on(problem.network, problem.from, walk, problem.fields) < Int.max_value()
        }
      }
    } by {
      fit_is_foreseen(problem, finish, site.best_case.all, site.value_columns, @columns, walk, at)
    }

    budget.spend(allocation)
    damage = least_damage_by(problem, outlook, site.best_case, Int.max_value(), edit budget)
    if damage is not none { allowed.push(finish) }
  }

  allowed
}

// Returns whether that changed the format's finishes.
fn Forecast.add(
  edit self,
  format: Format,
  take found: List<Finish>,
  weights: [F64],
  width: Size,
  edit budget: Budget,
) -> Bool {
  claim if succeeds {
    @has_added(old self, format, old found) and (result or identical(@finishes, old @finishes))
  }

  var has_changed = false
  for done, finish in take found {
    invariant @has_added(old self, format, (old found)[..done])
    invariant has_changed or identical(@finishes, old @finishes)

    budget.spend(glance)
    if offer(edit @finishes[format], finish, edit budget) { has_changed = true }
  }

  if has_changed and @finishes[format].size > width {
    @finishes[format] = blurred(@finishes[format], weights, width, edit budget)
    @is_blurred = true
  }

  has_changed
}

// The least that a record with these values can end with, going by the finishes that it can take.
fn Forecast.estimate(
  self,
  problem: Problem,
  format: Format,
  values: Values,
  populated: Set<Slot>,
  edit budget: Budget,
) -> Estimate? {
  claim succeeds or budget.is_limited()
  claim if succeeds and result is some(least) {
    least.damage <= problem.fields.size * most_damage_per_field
  }

  claim every walk: List<Size> {
    every at in 0..walk.size {
      if succeeds
          and problem.is_contender(walk)
          and problem.foretells(self, walk)
          and problem.is_level(format, values.all, populated, walk, at) {
        result is some(least) and problem.ranks_with(least.damage, at + least.steps, walk)
      }
    }
  }

  value_columns = columns_of(values, @columns, edit budget)
  var least: Estimate? = none
  for done, finish in @finishes[format] {
    invariant every walk: List<Size> {
      every at in 0..walk.size {
        if problem.is_contender(walk)
            and problem.is_level(format, values.all, populated, walk, at)
            and problem.has_fit(@finishes[format][..done], @columns, walk, at) {
          least is some(so_far) and problem.ranks_with(so_far.damage, at + so_far.steps, walk)
        }
      }
    }

    outlook = FinishOutlook { finish, value_columns }
    prove every walk: List<Size> {
      every at in 0..walk.size {
        if problem.is_contender(walk)
            and problem.is_level(format, values.all, populated, walk, at)
            and problem.fits(finish, @columns, walk, at) {
          problem.foresees_all(outlook, values.all, walk)
            and damage_on(problem.network, problem.from, walk, problem.fields) < Int.max_value()
            and at + finish.steps <= walk.size
            and every slot in finish.needs {
              not is_set(problem.is_watched, slot) or populated.has(slot)
            }
        }
      }
    } by {
      fit_is_foreseen(problem, finish, values.all, value_columns, @columns, walk, at)
    }

    budget.spend((2 + values.span()) * glance + finish.needs.size * lookup)
    if not finish.is_open_to(populated, problem.is_watched) { continue }
    to_beat = if least is some(so_far) { so_far.damage + 1 } else { Int.max_value() }
    damage = least_damage_by(problem, outlook, values, to_beat, edit budget) else continue
    found = Estimate { damage, steps: finish.steps }
    least = min(least else found, found)
  }

  least
}

// Gives a column to each slot that these values are in, and returns the weights of the columns. A
// field with no importance still counts for something, since it has to get through.
fn give_columns(problem: Problem, values: Values, edit columns: [Column]) -> List<F64> {
  var weights = List.filled(Int(unreached) + 1, 0.0)
  for value in values.all {
    if columns[value.slot] <= unreached {
      columns[value.slot] = Column(weights.size)
      weights.push(0.0)
    }

    weights[Int(columns[value.slot])] += F64(max(problem.fields[value.field].importance, 1))
  }

  weights
}

// Lists the formats on the way, each after those that it leads to, except where there's a cycle.
fn formats_from_last(problem: Problem) -> List<Format> {
  var order = List<Format>(), is_seen = List.filled(problem.network.formats.size, false)
  var path: List<(Format, Size)> = [(problem.from, 0)]
  is_seen[problem.from] = true
  while path.pop() is some((format, tried)) {
    index = problem.prospects.outgoing[format].get(tried) else {
      order.push(format)
      continue
    }

    path.push((format, tried + 1))
    next = problem.network.edges[index].to
    if not replace(edit is_seen[next], true) { path.push((next, 0)) }
  }

  order
}

// The indexes of the edges into each format that might be part of a route.
fn incoming_edges(problem: Problem) -> List<List<Size>> {
  claim every leaving in problem.prospects.outgoing {
    every index in leaving { problem.is_listed_in(result, index) }
  }

  var incoming = List.filled(problem.network.formats.size, List<Size>())
  for leaving in problem.prospects.outgoing {
    for index in leaving { incoming[problem.network.edges[index].to].push(index) }
  }

  incoming
}

fn mark(indexes: [Size], edit flags: [Bool]) {
  claim every index: Size {
    is_set(flags, index) == (is_set(old flags, index) or indexes.has(index))
  }

  for index in indexes { flags[index] = true }
}

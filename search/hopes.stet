// A short cut for when a forecast is right about the damage, and only the fewest steps are unknown.
//
// A chain that does the least damage that's hoped for has to lose just what one of the finishes
// does, so those losses can be made ceilings. The search then needn't compare ways of harming
// fields that will be lost anyway, and its forecasts leave out the short ways that it can't take.

part of search

// For each field, the least percentage that it would lose by one finish.
type Hope = List<u8>

// Returns the hopes of the finishes that are open to the record at the start.
fn hopes_of(forecast: Forecast, problem: Problem, start: State, edit budget: Budget) -> List<Hope> {
  claim succeeds or budget.is_limited()
  claim every walk: List<Size> {
    if succeeds and problem.is_foretold_from(forecast, start, walk) {
      any hope in result { problem.loses_at_least(hope, walk) }
    }
  }

  values = start.values
  value_columns = columns_of(values, forecast.columns, edit budget)
  var hopes = Set<Hope>()
  for done, finish in forecast.finishes[problem.from] {
    invariant every walk: List<Size> {
      if problem.is_foretold_from(forecast, start, walk)
          and problem.has_fit(forecast.finishes[problem.from][..done], forecast.columns, walk, 0) {
        any hope in hopes { problem.loses_at_least(hope, walk) }
      }
    }

    outlook = FinishOutlook { finish, value_columns }
    prove every walk: List<Size> {
      if problem.is_foretold_from(forecast, start, walk)
          and problem.fits(finish, forecast.columns, walk, 0) {
        problem.foresees_all(outlook, values.all, walk) and every slot in finish.needs {
          not is_set(problem.is_watched, slot) or start.populated.has(slot)
        }
      }
    } by {
      fit_is_foreseen(problem, finish, values.all, value_columns, forecast.columns, walk, 0)
    }

    budget.spend(allocation + (finish.needs.size + 2 * values.span()) * lookup)
    if finish.is_open_to(start.populated, problem.is_watched) {
      hopes.add(hope_by(problem, outlook, values))
    }
  }

  hopes.into_list()
}

// It says nothing of fields with no importance, so that fewer hopes differ.
fn hope_by(problem: Problem, outlook: FinishOutlook, start: Values) -> Hope {
  claim every walk: List<Size> {
    if problem.foresees_all(outlook, start.all, walk) { problem.loses_at_least(result, walk) }
  }

  var hope = List.filled(problem.fields.size, u8(all_lost))
  for done, value in start.all {
    invariant hope.size == problem.fields.size and every percent in hope { percent <= 100 }
    invariant every at, each in start.all[..done] {
      each.field < hope.size
        and (problem.fields[each.field].importance == 0
          or hope[each.field] <= outlook.left_for(at, each))
    }

    if problem.fields[value.field].importance == 0 { continue }
    hope[value.field] = min(hope[value.field], outlook.loss_left_for(done, value))
  }

  hope
}

// Returns the best chain, if it does no more damage than the best of these hopes.
fn best_as_hoped(
  problem: Problem,
  hopes: [Hope],
  edit race: Race,
  edit budget: Budget,
) -> List<Size>? {
  proved require problem.prospects.has_true_edges(problem.network)
  proved require every walk: List<Size> {
    if problem.is_contender(walk) {
      any hope in hopes { problem.loses_at_least(hope, walk) }
    }
  }

  claim identical(race.whole, old race.whole)
  claim if fails work.Exhausted(_) { budget.is_limited() }
  claim if fails Overtaken(scout) { race.whole.is_last_word(scout.best) }
  claim if succeeds and result is not none { problem.is_answer(result) }
  decreases 1  // The searches that this starts have no important fields, so they don't call it.

  damages = hopes.map(hope => damage_of_hope(problem, hope))
  least = try damages.min()

  var shortest: List<Size>? = none
  for done, hope in hopes {
    invariant if shortest is some(chain) { problem.keeps_within(least, chain) }
    invariant every walk: List<Size> {
      every at in 0..done {
        if problem.is_contender(walk)
            and problem.keeps_within(least, walk)
            and problem.loses_at_least(hopes[at], walk) {
          shortest is some(chain) and chain.size <= walk.size
        }
      }
    }

    if damages[done] > least { continue }
    held = held_to(problem, hope, edit budget)
    tighter = Problem { ..problem, fields: held, floors: [] }
    prove every walk: List<Size> {
      if problem.is_contender(walk)
          and problem.keeps_within(least, walk)
          and problem.loses_at_least(hope, walk) {
        tighter.is_contender(walk)
      }
    }

    chain = solve(tighter, edit race, edit budget) else continue
    prove every walk: List<Size> { damage_on(problem.network, problem.from, walk, held) == 0 }
    if chain.size < (shortest?.size else Int.max_value()) { shortest = chain }
  }

  shortest
}

fn damage_of_hope(problem: Problem, hope: Hope) -> Int {
  claim result == hoped_damage(problem.fields, hope, problem.fields.size)
  claim every walk: List<Size> {
    if problem.loses_at_least(hope, walk) {
      result <= damage_on(problem.network, problem.from, walk, problem.fields)
    }
  }

  var damage = 0
  for at, field in problem.fields {
    if hope[at] > all_lost { panic("a hope is made of percentages") }
    damage = add_damage(damage, field, hope[at])
  }

  damage
}

// Returns the fields that matter once each has its hope for a ceiling, and no importance.
fn held_to(problem: Problem, hope: Hope, edit budget: Budget) -> List<Field> {
  claim succeeds or budget.is_limited()
  claim if succeeds { problem.is_held_to(result, hope, problem.fields.size) }

  budget.spend(problem.fields.sum(field => work.of_name(field.name)))
  var held = List<Field>()
  for at, field in problem.fields {
    hoped = Int(hope[at])
    var bound = Field { ..field, importance: 0 }
    if field.importance > 0 and hoped < most_loss(field) { bound.ceiling = hoped }
    proof holding_goes_on(problem, held, hope, bound, at)
    if matters(bound) { held.push(bound) }
  }

  held
}

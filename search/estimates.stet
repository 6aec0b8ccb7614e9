// Works out the least damage that a chain can end with, from the values that it has so far.

part of search

// A chain ends with more damage than this, or with as much and at least this many steps.
data Estimate { damage: Int, steps: Size }

Estimate is Ordered

// The least damage that a chain can end with once its fields have these values. It's exact in the
// target, and none if a field is sure to lose more than it may.
fn least_damage_ahead(problem: Problem, values: Values, edit budget: Budget) -> Int? {
  claim succeeds or budget.is_limited()
  claim if succeeds and result is some(least) { problem.is_paid_for(values.all, least) }
  claim every walk: List<Size> {
    every at in 1..walk.size + 1 {
      if succeeds and problem.is_rival(walk) and problem.are_ahead(values.all, walk, at) {
        result is some(least)
          and least <= damage_on(problem.network, problem.from, walk, problem.fields)
      }
    }
  }

  prove every walk: List<Size> {
    every at in 1..walk.size + 1 {
      if problem.is_rival(walk) and problem.are_ahead(values.all, walk, at) {
        any ending in problem.prospects.endings { problem.foresees_all(ending, values.all, walk) }
      }
    }
  }

  var least: Int? = none
  for at, ending in problem.prospects.endings {
    invariant every walk: List<Size> {
      every earlier in problem.prospects.endings[..at] {
        if problem.foresees_all(earlier, values.all, walk) {
          least is some(so_far)
            and so_far <= damage_on(problem.network, problem.from, walk, problem.fields)
        }
      }
    }

    budget.spend(2 * glance)
    damage = least_damage_by(problem, ending, values, least else Int.max_value(), edit budget)
      else continue
    least = damage
  }

  least
}

// Returns none as soon as a field has lost more than it may, or the damage has reached `to_beat`.
fn least_damage_by(
  problem: Problem,
  ending: Ending,
  values: Values,
  to_beat: Int,
  edit budget: Budget,
) -> Int? {
  claim if result is some(least) {
    problem.is_paid_for(values.all, least) and least <= max(to_beat, 0)
  }

  claim every walk: List<Size> {
    if problem.foresees_all(ending, values.all, walk) {
      if result is some(least) {
        least <= damage_on(problem.network, problem.from, walk, problem.fields)
      } else {
        to_beat <= damage_on(problem.network, problem.from, walk, problem.fields)
      }
    }
  }

  var damage = 0, next: Size = 0
  for at, field in problem.fields {
    invariant damage <= at * most_damage_per_field

    // The values that have been read are just those of the earlier fields.
    invariant next <= values.all.size
      and every index, value in values.all { (index < next) == (value.field < at) }

    // The estimate lies between the damage that's already done and what any rival ends with.
    invariant damage >= damage_in(problem.fields, values.all, at)
      and are_tolerable(problem.fields, values.all, at)
    invariant every walk: List<Size> {
      if problem.foresees_all(ending, values.all, walk) {
        damage <= damage_on(problem.network, problem.from, walk, problem.fields[..at])
      }
    }

    var percent_lost = all_lost
    while values.all.get(next) is some(value) and value.field == at {
      invariant next <= values.all.size and every index, each in values.all {
        if index < next { each.field <= at } else { each.field >= at }
      }

      invariant loss_in(values.all, at) <= percent_lost <= all_lost
      invariant every each in values.all[..next] {
        if each.field == at { percent_lost <= hope_for(each, ending) }
      }

      next += 1
      left = ending.loss_left[value.slot]
      if left >= all_lost { continue }
      percent_lost = min(min(percent_lost, most_coarsened), Int(value.percent_lost) + left)
    }

    damage = add_damage(damage, field, percent_lost)
    if at + 1 < problem.floors.size { damage = max(damage, problem.floors[at + 1]) }
    prove every walk: List<Size> {
      if problem.foresees_all(ending, values.all, walk) {
        percent_lost <= loss_on(problem.network, problem.from, walk, field)
          and damage <= damage_on(problem.network, problem.from, walk, problem.fields[..at + 1])
          and damage <= damage_on(problem.network, problem.from, walk, problem.fields)
      }
    }

    if damage >= to_beat or percent_lost > most_loss(field) {
      budget.count(max(at, next - 1) * 2 * glance)
      return none
    }
  }

  budget.count(values.span() * 2 * glance)
  damage
}

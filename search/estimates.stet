// Works out the least damage that a chain can end with, from the values that it has so far.

part of search

// A chain ends with more damage than this, or with as much and at least this many steps.
data Estimate { damage: Int, steps: Size }

Estimate is Ordered

// What some values have still to lose, on one way to the target. An ending knows that by slot and a
// finish by column, so each looks a value up for itself.
trait Outlook {
  // The value is the one at this index.
  loss_left_for(self, at: Size, value: Value) -> u8

  // The same for claims, where it's 100 if there's no such entry.
  spec left_for(self, at: Int, value: Value) -> Int
}

Ending is Outlook {
  fn loss_left_for(self, _at: Size, value: Value) -> u8 { @loss_left[value.slot] }

  spec fn left_for(self, _at: Int, value: Value) -> Int { left_in(@loss_left, value.slot) }
}

// A finish, for values that are in these columns.
type FinishOutlook { finish: read Finish, value_columns: [Column] }

FinishOutlook is Outlook {
  fn loss_left_for(self, at: Size, _value: Value) -> u8 {
    @finish.loss_left[Int(@value_columns[at])]
  }

  spec fn left_for(self, at: Int, _value: Value) -> Int {
    if not (0 <= at < @value_columns.size) { return 100 }
    left_in_column(@finish.loss_left, @value_columns[at])
  }
}

// The least damage that a chain can end with once its fields have these values. It's exact in the
// target, and none if a field is sure to lose more than it may.
fn least_damage_ahead(problem: Problem, values: Values, edit budget: Budget) -> Int? {
  claim succeeds or budget.is_limited()
  claim if succeeds and result is some(least) { problem.is_paid_for(values.all, least) }
  claim every walk: List<Size> {
    every at in 1..walk.size + 1 {
      if succeeds and problem.is_contender(walk) and problem.are_ahead(values.all, walk, at) {
        result is some(least)
          and least <= damage_on(problem.network, problem.from, walk, problem.fields)
      }
    }
  }

  prove every walk: List<Size> {
    every at in 1..walk.size + 1 {
      if problem.is_contender(walk) and problem.are_ahead(values.all, walk, at) {
        any ending in problem.prospects.endings { problem.foresees_all(ending, values.all, walk) }
      }
    }
  }

  var least: Int? = none
  for at, ending in problem.prospects.endings {
    invariant every walk: List<Size> {
      every earlier in problem.prospects.endings[..at] {
        if problem.foresees_all(earlier, values.all, walk) {
          least is some(so_far)
            and so_far <= damage_on(problem.network, problem.from, walk, problem.fields)
        }
      }
    }

    budget.spend(2 * glance)
    damage = least_damage_by(problem, ending, values, least else Int.max_value(), edit budget)
      else continue
    least = damage
  }

  least
}

// Returns none as soon as a field has lost more than it may, or the damage has reached `to_beat`.
fn least_damage_by(
  problem: Problem,
  outlook: any Outlook,
  values: Values,
  to_beat: Int,
  edit budget: Budget,
) -> Int? {
  claim if result is some(least) {
    problem.is_paid_for(values.all, least) and least <= max(to_beat, 0)
  }

  claim every walk: List<Size> {
    if problem.foresees_all(outlook, values.all, walk) {
      if result is some(least) {
        least <= damage_on(problem.network, problem.from, walk, problem.fields)
      } else {
        to_beat <= damage_on(problem.network, problem.from, walk, problem.fields)
      }
    }
  }

  var damage = 0, next: Size = 0
  for at, field in problem.fields {
    invariant damage <= at * most_damage_per_field

    // The values that have been read are just those of the earlier fields.
    invariant next <= values.all.size
      and every index, value in values.all { (index < next) == (value.field < at) }

    // The estimate lies between the damage that's already done and what any contender ends with.
    invariant damage >= damage_in(problem.fields, values.all, at)
      and are_tolerable(problem.fields, values.all, at)
    invariant every walk: List<Size> {
      if problem.foresees_all(outlook, values.all, walk) {
        damage <= damage_on(problem.network, problem.from, walk, problem.fields[..at])
      }
    }

    var percent_lost = all_lost
    while values.all.get(next) is some(value) and value.field == at {
      invariant next <= values.all.size and every index, each in values.all {
        if index < next { each.field <= at } else { each.field >= at }
      }

      invariant loss_in(values.all, at) <= percent_lost <= all_lost
      invariant every index, each in values.all[..next] {
        if each.field == at {
          percent_lost <= least_at_end(each, outlook.left_for(index, each))
        }
      }

      left = outlook.loss_left_for(next, value)
      next += 1
      at_end = min(Int(value.percent_lost) + left, most_coarsened)
      if left < all_lost { percent_lost = min(percent_lost, at_end) }
    }

    damage = add_damage(damage, field, percent_lost)
    if at + 1 < problem.floors.size { damage = max(damage, problem.floors[at + 1]) }
    if damage >= to_beat or percent_lost > most_loss(field) {
      budget.count(max(at, next - 1) * 2 * glance)
      return none
    }
  }

  budget.count(values.span() * 2 * glance)
  damage
}

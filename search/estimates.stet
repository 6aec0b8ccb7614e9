// Works out the least damage that a chain can end with, from the values that it has so far.

part of search

// A chain ends with more damage than this, or with as much and at least this many steps.
data Estimate { damage: Int, steps: Size }

Estimate is Ordered

// The least damage that a chain can end with once its fields have these values. It's exact in the
// target, and none if a field is sure to lose more than it may.
fn Problem.least_damage(self, values: Values, edit budget: Budget) -> Int? {
  claim succeeds or budget.is_limited()
  claim if succeeds and result is some(least) { @is_paid_for(values.all, least) }
  claim every walk: List<Size> {
    every at in 1..walk.size + 1 {
      if succeeds and @is_rival(walk) and @are_ahead(values.all, walk, at) {
        result is some(least) and least <= damage_on(@network, @from, walk, @fields)
      }
    }
  }

  prove every walk: List<Size> {
    every at in 1..walk.size + 1 {
      if @is_rival(walk) and @are_ahead(values.all, walk, at) {
        any ending in @prospects.endings { @foresees_all(ending, values.all, walk) }
      }
    }
  }

  var least: Int? = none
  for at, ending in @prospects.endings {
    invariant every walk: List<Size> {
      every earlier in @prospects.endings[..at] {
        if @foresees_all(earlier, values.all, walk) {
          least is some(so_far) and so_far <= damage_on(@network, @from, walk, @fields)
        }
      }
    }

    budget.spend(2 * glance)
    damage = @least_damage_by(ending, values, least else Int.max_value(), edit budget) else continue
    least = damage
  }

  least
}

// Returns none as soon as a field has lost more than it may, or the damage has reached `to_beat`.
fn Problem.least_damage_by(
  self,
  ending: Ending,
  values: Values,
  to_beat: Int,
  edit budget: Budget,
) -> Int? {
  claim if result is some(least) { @is_paid_for(values.all, least) and least <= max(to_beat, 0) }
  claim every walk: List<Size> {
    if @foresees_all(ending, values.all, walk) {
      if result is some(least) {
        least <= damage_on(@network, @from, walk, @fields)
      } else {
        to_beat <= damage_on(@network, @from, walk, @fields)
      }
    }
  }

  var damage = 0, next: Size = 0
  for at, field in @fields {
    invariant damage <= at * most_damage_per_field

    // The values that have been read are just those of the earlier fields.
    invariant next <= values.all.size
      and every index, value in values.all { (index < next) == (value.field < at) }

    // The estimate lies between the damage that's already done and what any rival ends with.
    invariant damage >= damage_in(@fields, values.all, at)
      and are_tolerable(@fields, values.all, at)
    invariant every walk: List<Size> {
      if @foresees_all(ending, values.all, walk) {
        damage <= damage_on(@network, @from, walk, @fields[..at])
      }
    }

    var percent_lost = all_lost
    while values.all.get(next) is some(value) and value.field == at {
      invariant next <= values.all.size and every index, each in values.all {
        if index < next { each.field <= at } else { each.field >= at }
      }

      invariant loss_in(values.all, at) <= percent_lost <= all_lost
      invariant every each in values.all[..next] {
        if each.field == at { percent_lost <= hope_for(each, ending) }
      }

      next += 1
      left = ending.loss_left[value.slot]
      if left >= all_lost { continue }
      percent_lost = min(min(percent_lost, most_coarsened), Int(value.percent_lost) + left)
    }

    damage = add_damage(damage, field, percent_lost)
    if at + 1 < @floors.size { damage = max(damage, @floors[at + 1]) }
    prove every walk: List<Size> {
      if @foresees_all(ending, values.all, walk) {
        percent_lost <= loss_on(@network, @from, walk, field)
          and damage <= damage_on(@network, @from, walk, @fields[..at + 1])
          and damage <= damage_on(@network, @from, walk, @fields)
      }
    }

    if damage >= to_beat or percent_lost > most_loss(field) {
      budget.count(max(at, next - 1) * 2 * glance)
      return none
    }
  }

  budget.count(values.span() * 2 * glance)
  damage
}

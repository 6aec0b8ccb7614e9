// In a web of formats, fields that exclude each other don't make the search try every way of
// harming the lesser fields.

import routes { NoRoute }
import ./orders { in_any_order, with_converters_in_any_order }
import ./questions { Question, numbered, size_and_damage, tenth_of_default }
import ./webs { large_web, strict_web, the_four, web }

test "a web gets its best route when a few fields matter much more than the rest" {
  (importance, best) = each((1_000, (4, 32_220)), (100, (4, 5_220)), (1, (3, 1_910)))
  question = web(4, 19).with_importance(u32(importance), the_four)
  expect size_and_damage(in_any_order(question).ask(tenth_of_default)) == best
}

test "the best route through a web may have to harm two weighty fields" {
  question = web(2, 14).with_importance(1_000, the_four)
  expect size_and_damage(in_any_order(question).ask(tenth_of_default)) == (7, 63_720)
}

test "fields that every converter in a web keeps make no difference, whatever their rank" {
  others = numbered("e", 30)
  weighty = web(4, 19).with_importance(1_000, the_four)
  question = each(
    weighty.with_bystanders(others[..20], 1).with_essential(others),
    weighty.with_bystanders(others, 1_000),
    weighty.with_bystanders(others, 1).with_ceiling(50, others),
  )

  expect size_and_damage(in_any_order(question).ask(tenth_of_default)) == (4, 32_220)
}

test "a short route through a large web takes a hundredth of the default limit" {
  question = large_web(1, 15).with_importance(1_000, the_four)
  limit = each(tenth_of_default, :at_most(routes.default_work_limit / 100))
  expect size_and_damage(in_any_order(question).ask(limit)) == (2, 103_340)
}

test "essential fields that exclude each other in a web are reported" {
  question = strict_web(12, 17).with_essential(the_four)
  expect in_any_order(question).ask(tenth_of_default) fails :essentials_conflict
}

test "the first essential field that can't get through a web is reported" {
  question = with_converters_in_any_order(strict_web(7, 7).with_essential(the_four))
  expect question.ask(tenth_of_default) fails :essential_lost("x0")

  reversed = Question { ..question, fields: question.fields.reversed() }
  expect reversed.ask(tenth_of_default) fails :essential_lost("x3")
}

test "ceilings that exclude each other in a web are reported" {
  question = strict_web(6, 16).with_ceiling(10, the_four)
  expect in_any_order(question).ask(tenth_of_default) fails :ceilings_conflict
}

test "a ceiling that can't be met in a web is reported" {
  question = strict_web(9, 29).with_ceiling(10, the_four)
  expect in_any_order(question).ask(tenth_of_default) fails :over_ceiling("x2")
}

test "the default limit is enough to get to every format of six webs" {
  set_time_limit(120s)
  seed = each(1..=6)
  var question = web(seed, 1).with_importance(1_000, the_four), steps = 0, damage = 0
  for to in 1..30 {
    question.to = "f{to}"
    if seed == 4 and to == 8 {
      expect question.ask() fails :not_connected
      continue
    }

    route = question.ask()
    steps += route.steps.size
    damage += route.damage
  }

  if seed == 4 { expect (steps, damage) == (114, 340_350) }
}

// The search as it was at commit 6c9faac answered each of the other seeds below 700 within a
// fortieth of the default limit. The totals that are expected below are of its answers.
const harder_seeds: List<Int> = [
  65, 82, 135, 144, 252, 293, 321, 384, 397, 462, 470, 479, 500, 555, 647, 680, 694,
]

test "random webs of many shapes and sizes get their best routes, or the reasons why there are none" {
  set_time_limit(300s)
  var found = List<(Int, Int)>(), refusals = List<NoRoute>()
  for seed in 0..700 {
    if harder_seeds.has(seed) { continue }
    question = webs.random_web(u64(seed))
    route = question.ask(:at_most(routes.default_work_limit / 4)) catch refusal {
      expect (seed, refusal) != (seed, :gave_up)
      refusals.push(refusal)
      continue
    }

    found.push(size_and_damage(route))
  }

  expect found.size == 479
  expect found.sum(((steps, _)) => steps) == 2_120
  expect found.sum(((_, damage)) => damage) == 13_740_654
  expect refusals.count(reason => reason is :not_connected) == 46
  expect refusals.count(reason => reason is :requirements_unmet) == 49
  expect refusals.count(reason => reason is :essential_lost(_)) == 22
  expect refusals.count(reason => reason is :essentials_conflict) == 23
  expect refusals.count(reason => reason is :over_ceiling(_)) == 34
  expect refusals.count(reason => reason is :ceilings_conflict) == 30
}

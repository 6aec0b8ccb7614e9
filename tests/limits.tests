// What a caller gets under each limit on the work of a call.

import routes { Field, WorkLimit }
import ./catalogs { detours, ladder, stamps }
import ./questions { Question, size_and_damage }

const least: WorkLimit = :at_most(0)

// Each is a quarter more than the last, from the least to well past what these questions need.
fn rising_limits() -> List<Size> {
  var limits: List<Size> = [0]
  while limits.last() is some(last) and last < 1_000_000_000 { limits.push(last + last / 4 + 1) }
  limits
}

test "the default limit gives the route that no limit does, and the least gives up" {
  question = ladder(20)
  route = question.ask()
  expect size_and_damage(route) == (13, 4_300)
  expect question.ask(:unlimited).steps == route.steps
  expect question.ask(least) fails :gave_up
}

test "once a limit is high enough, so is every higher one, and they all get the same route" {
  (question, expected) = each((stamps(8), (9, 0)), (detours(20).with_rival_pairs(3), (47, 400_000)))
  best = question.ask(:unlimited)
  expect size_and_damage(best) == expected

  var answered = List<Bool>()
  for limit in rising_limits() {
    route = question.ask(:at_most(limit)) catch :gave_up {
      answered.push(false)
      continue
    }

    expect route.steps == best.steps
    answered.push(true)
  }

  expect answered.is_sorted() and answered.first() == false and answered.last() == true
}

test "a limit that runs out while a refusal is being explained doesn't change the reason" {
  question = detours(30).with_essential(["p", "q"])
  expect question.ask() fails :essentials_conflict

  for limit in rising_limits() {
    _ = question.ask(:at_most(limit)) catch :gave_up | :essentials_conflict { continue }
    panic("a route kept two essential fields that exclude each other")
  }
}

test "no limit hides a mistake in the question, or a route with no steps" {
  question = ladder(40)
  twice = question.fields + [Field { name: "x0" }]
  expect Question { ..question, from: "v40", to: "v0" }.ask(least) fails :not_connected
  expect Question { ..question, to: "v41" }.ask(least) fails :unknown_format("v41")
  expect Question { ..question, fields: twice }.ask(least) fails :duplicate_field("x0")
  expect Question { ..question, from: "v7", to: "v7" }.ask(least).steps.is_empty()
}

test "the default limit is enough for a ladder on which every field has a coarse copy" {
  route = catalogs.backed_up_ladder(20).ask()
  expect size_and_damage(route) == (14, 2_150)
  expect route.outcomes.all(outcome => outcome.fate is not :lost(_))
}

test "the default limit is enough for a ladder with coarse copies and ceilings" {
  question = catalogs.backed_up_ladder(20)
  expect size_and_damage(question.with_every_ceiling(50).ask()) == (14, 2_150)
  expect size_and_damage(question.with_ceiling(49, ["x1", "x2"]).ask()) == (13, 2_250)
}

// Each of these has 40,000 values at some point, from a few hundred copies, or else makes 125,000
// at each step. With one copy for each field, the same limit is plenty.
test "following copies and listing places count as work, whether or not the fields do" {
  limit: WorkLimit = :at_most(3_000_000)
  importance = u32(each(0, 1))
  expect catalogs.hourglass(200, 1, importance).ask(limit).places.all(places => places.size == 1)
  expect catalogs.hourglass(200, 200, importance).ask(limit) fails :gave_up
  expect catalogs.hourglass(200, 200, importance).ask().places.all(places => places.size == 200)
  expect catalogs.mixer(50, 2, importance).ask(limit) fails :gave_up
}

test "each way that a copy is followed counts as work, even if few places are left to list" {
  question = catalogs.crossing_copies(200, 100)
  route = question.ask()
  expect size_and_damage(route) == (4, 0)
  expect route.outcomes.all(outcome => outcome.fate == :coarsened("z1", 3))
  expect question.ask(:at_most(10_000_000)) fails :gave_up
}

// What a caller gets under each limit on the work of a call.

import random
import routes { Field, WorkLimit }
import ./catalogs { detours, ladder, rounding_detours, stamps }
import ./questions { Question, numbered, size_and_damage }
import ./webs { strict_web, the_four, web }

const least: WorkLimit = :at_most(0)

// Each is a quarter more than the last, from the least to well past what these questions need.
fn rising_limits() -> List<Size> {
  var limits: List<Size> = [0]
  while limits.last() is some(last) and last < 1_000_000_000 { limits.push(last + last / 4 + 1) }
  limits
}

test "the default limit gives the route that no limit does, and the least gives up" {
  question = ladder(20)
  route = question.ask()
  expect size_and_damage(route) == (13, 4_300)
  expect question.ask(:unlimited).steps == route.steps
  expect question.ask(least) fails :gave_up
}

test "once a limit is high enough, so is every higher one, and they all get the same route" {
  (question, expected) = each((stamps(8), (9, 0)), (detours(20).with_rival_pairs(3), (47, 400_000)))
  best = question.ask(:unlimited)
  expect size_and_damage(best) == expected

  var answered = List<Bool>()
  for limit in rising_limits() {
    route = question.ask(:at_most(limit)) catch :gave_up {
      answered.push(false)
      continue
    }

    expect route.steps == best.steps
    answered.push(true)
  }

  expect answered.is_sorted() and answered.first() == false and answered.last() == true
}

test "a limit that runs out while a refusal is being explained doesn't change the reason" {
  question = detours(30).with_essential(["p", "q"])
  expect question.ask() fails :essentials_conflict

  for limit in rising_limits() {
    _ = question.ask(:at_most(limit)) catch :gave_up | :essentials_conflict { continue }
    panic("a route kept two essential fields that exclude each other")
  }
}

test "no limit hides a mistake in the question, or a route with no steps" {
  question = ladder(40)
  twice = question.fields + [Field { name: "x0" }]
  expect Question { ..question, from: "v40", to: "v0" }.ask(least) fails :not_connected
  expect Question { ..question, to: "v41" }.ask(least) fails :unknown_format("v41")
  expect Question { ..question, fields: twice }.ask(least) fails :duplicate_field("x0")
  expect Question { ..question, from: "v7", to: "v7" }.ask(least).steps.is_empty()
}

// This is several times the work that's needed. A search that tried every way of harming thirty
// lesser fields would run out of it at once, however fast the machine.
const tight: WorkLimit = :at_most(20_000_000)

test "weighty fields that exclude each other don't make the search weigh the lesser ones" {
  question = detours(30)
  route = question.ask(tight)
  expect size_and_damage(route) == (62, 100_000)
  expect route.outcomes[..30].all(outcome => outcome.fate == :kept)
  expect question.ask().steps == route.steps
}

test "that holds whatever their importances are, and in whatever order they're listed" (seed: u64) {
  var rng = random.new(seed), question = detours(30)
  for edit field in question.fields[..30] { field.importance = u32(1 + rng.below(9)) }
  for edit field in question.fields[30..] { field.importance = u32(10 + rng.below(1_000)) }
  lighter = min(question.fields[30].importance, question.fields[31].importance)
  rng.shuffle(edit question.fields)
  expect size_and_damage(question.ask(tight)) == (62, Int(lighter) * 100)
}

test "the default limit is enough for a ladder on which every field has a coarse copy" {
  route = catalogs.backed_up_ladder(20).ask()
  expect size_and_damage(route) == (14, 2_150)
  expect route.outcomes.all(outcome => outcome.fate is not :lost(_))
}

test "and for the same ladder with ceilings" {
  question = catalogs.backed_up_ladder(20)
  expect size_and_damage(question.with_every_ceiling(50).ask()) == (14, 2_150)
  expect size_and_damage(question.with_ceiling(49, ["x1", "x2"]).ask()) == (13, 2_250)
}

test "weighty fields that exclude each other don't make it weigh lesser ones that have ceilings" {
  question =
    rounding_detours(30, ["p", "q"], 1_000).with_ceiling(each(0, 9, 10, 99), numbered("x", 30))
  expect size_and_damage(question.ask(tight)) == (62, 100_000)
}

// The rivals are listed last and are no more important than the others, some of which may have
// ceilings too.
fn with_trifles(rivals: [Text]) -> Question {
  rounding_detours(30, rivals, u32(each(0, 1))).with_ceiling(99, numbered("x", each(0, 2)))
}

test "a conflict between ceilings is found without weighing the other fields" {
  rivals = numbered("id", each(2, 5))
  expect with_trifles(rivals).with_ceiling(50, rivals).ask(tight) fails :ceilings_conflict
}

test "so is a weighty loss that a ceiling on a trifle forces" {
  var question = with_trifles(["id", "p"]).with_ceiling(50, ["id"])
  question.fields[31].importance = 1_000
  expect size_and_damage(question.ask(tight)) == (62, 100_000)
}

// Each of these has 40,000 values at some point, from a few hundred copies, or else makes 125,000
// at each step. With one copy for each field, the same limit is plenty.
test "following copies and listing places count as work, whether or not the fields do" {
  limit: WorkLimit = :at_most(3_000_000)
  importance = u32(each(0, 1))
  expect catalogs.hourglass(200, 1, importance).ask(limit).places.all(places => places.size == 1)
  expect catalogs.hourglass(200, 200, importance).ask(limit) fails :gave_up
  expect catalogs.hourglass(200, 200, importance).ask().places.all(places => places.size == 200)
  expect catalogs.mixer(50, 2, importance).ask(limit) fails :gave_up
}

test "each way that a copy is followed counts as work, even if few places are left to list" {
  question = catalogs.crossing_copies(200, 100)
  route = question.ask()
  expect size_and_damage(route) == (4, 0)
  expect route.outcomes.all(outcome => outcome.fate == :coarsened("z1", 3))
  expect question.ask(:at_most(10_000_000)) fails :gave_up
}

test "the default limit is enough for rivals in a record of 30,000 fields" {
  set_time_limit(120s)
  question = detours(30).with_bystanders(numbered("e", 29_968), 1)
  expect size_and_damage(question.ask()) == (62, 100_000)
}

test "a route through a web needs exactly the work that it does today" {
  question = web(4, 19).with_importance(1_000, the_four)
  expect size_and_damage(question.ask(:at_most(6_612_493))) == (4, 32_220)
  expect question.ask(:at_most(6_612_492)) fails :gave_up
}

test "a refusal in a web needs exactly the work that it does today" {
  question = strict_web(6, 16).with_ceiling(10, the_four)
  expect question.ask(:at_most(23_858_792)) fails :ceilings_conflict
  expect question.ask(:at_most(23_858_791)) fails :gave_up
}

// Each limit is just what its question needs, so a new price that reaches them will show here.
test "a catalog with no copies pays nothing for them" {
  (question, limit) = each(
    (ladder(12), 10_891_744),
    (stamps(8), 6_095_364),
    (catalogs.exports(50, 10), 154_468),
    (catalogs.corridor(20, 500, 100), 1_264_409),
    (catalogs.wheels([3, 4, 5], 100), 2_289_663),
    (catalogs.funnel(200, 200), 1_108_521),
  )

  expect question.ask(:at_most(limit)).steps == question.ask(:unlimited).steps
}

// These limits are exact too.
test "a record with no ceilings pays nothing for them" {
  (question, limit) = each(
    (catalogs.backed_up_ladder(10), 14_204_017),
    (detours(30), 2_617_370),
    (catalogs.spare_copies(6, 10), 224_482),
  )

  expect question.ask(:at_most(limit)).steps == question.ask(:unlimited).steps
  expect catalogs.lone_essentials(50).ask(:at_most(1_134_637)) fails :essentials_conflict
}

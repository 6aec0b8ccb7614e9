// Weighty fields or ceilings that exclude each other don't make the search try every way of harming
// the lesser fields, whatever else is in the catalog and the record.

import random
import routes { Catalog, Converter, WorkLimit }
import ./catalogs { Question, detours, link, numbered, rounding_detours }

// This is several times the work that's needed, and a small part of the default.
const modest: WorkLimit = :at_most(100_000_000)

const p_and_q: List<Text> = ["p", "q"]
const xs = numbered("x", 30)

fn rounding() -> Question { rounding_detours(30, p_and_q, 1_000) }

fn in_any_order(question: Question) -> Question {
  var rng = random.new(1)
  each(
    question,
    Question { ..question, fields: question.fields.reversed() },
    Question { ..question, catalog: Catalog.new(question.catalog.converters.reversed()) },
    question.shuffled(edit rng),
  )
}

fn size_and_damage(question: Question) -> (Int, Int) {
  route = in_any_order(question).ask(modest)
  (route.steps.size, route.damage)
}

fn with_export(keeps: [Text]) -> Question {
  detours(30).with_converters([link("s0", "end", keeps)])
}

test "a quick export of the rivals is taken if it does less damage" {
  quick = with_export(p_and_q)
  question = each(quick, quick.with_essential(p_and_q), quick.with_importance(30, p_and_q))
  expect size_and_damage(question) == (1, 3_000)
}

test "it isn't taken if it does more" {
  expect size_and_damage(with_export(p_and_q).with_importance(29, p_and_q)) == (62, 2_900)
}

test "it may keep some of the lesser fields" {
  expect size_and_damage(with_export(p_and_q + xs[..24])) == (1, 600)
}

test "a few small fields may be lost along with each rival" {
  ys = numbered("y", 4)
  zs = numbered("z", 4)
  var question =
    detours(30).with_bystanders(ys + zs, 1).with_companions("p", ys).with_companions("q", zs)
  question.fields = question.fields[8..] + question.fields[..8]
  expect size_and_damage(question) == (62, 100_400)
}

test "fields that every converter keeps make no difference" {
  question = each(
    detours(30).with_bystanders(numbered("e", 20), 1).with_essential(numbered("e", 20)),
    detours(30).with_bystanders(numbered("e", 30), 1_000),
    rounding().with_bystanders(numbered("e", 6), 1_000).with_ceiling(99, xs),
  )

  expect size_and_damage(question) == (62, 100_000)
}

test "the lesser fields may be essential" {
  route = in_any_order(rounding().with_essential(xs)).ask(modest)
  expect route.steps.size == 62 and route.damage == 100_000
  expect xs.all(name => route.fate(name) == :kept)
}

test "two ceilings that conflict are found among many" {
  question = rounding().with_importance(1, p_and_q).with_ceilings(50)
  expect in_any_order(question).ask(modest) fails :ceilings_conflict
}

test "so is a ceiling that forces a weighty loss" {
  question = rounding().with_importance(1, ["p"]).with_ceiling(50, xs + ["p"])
  route = in_any_order(question).ask(modest)
  expect route.steps.size == 62 and route.damage == 100_000
  expect route.fate("p") == :kept and route.fate("q") == :lost(60)
}

test "a stricter twin of a converter makes no difference" {
  twin = Converter { ..link("t", "end", xs + p_and_q), name: "strict", requires: xs }
  (importance, steps) = each((1, 62), (0, 32))
  question = detours(30).with_converters([twin]).with_importance(u32(importance), xs)
  expect size_and_damage(question) == (steps, 100_000)
}

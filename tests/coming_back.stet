// Checks that a call comes back in reasonable time and memory, however hard its question is.
// test/hard_questions.sh runs it.

import routes { Catalog, Converter }
import tasks
import ./catalogs
import ./questions { Question, numbered, size_and_damage }

pub const usual_time = 10s

// Returns the route's length and damage, or none if the call gave up.
fn answer(question: Question) -> (Int, Int)? {
  route = question.ask() catch :gave_up { return none }
  size_and_damage(route)
}

// The call may give up. If it doesn't, it has to agree with the best route, where that's known.
pub fn comes_back(
  title: Str,
  question: Question,
  best: (Int, Int)? = none,
  time: Duration = usual_time,
) -> Bool {
  limits = tasks.Limits { cpu: :total(time), memory: 1_000_000_000 }
  start = Clock.monotonic()
  found = tasks.isolated(limits: limits, () => answer(question)) catch tasks.StopReport(report) {
    Console.print("{title}: STOPPED, since {report.reason}")
    return false
  }

  said = if found is some((steps, damage)) { "{steps} steps, damage {damage}" } else { "gave up" }
  Console.print("{title}: {said} ({(Clock.monotonic() - start).ms()} ms)")
  found is none or best is none or found == best
}

fn with_long_names(question: Question) -> Question {
  converters =
    question.catalog.converters.map(each => Converter { ..each, name: each.name.pad_end(500_000) })

  Question { ..question, catalog: Catalog.new(converters) }
}

fn main() -> u8 {
  results = [
    comes_back("ladder(40)", catalogs.ladder(40)),
    comes_back("stamps(16)", catalogs.stamps(16), best: (17, 0)),

    // The README's exponential kinds, at twice their size there.
    comes_back("forced choices", catalogs.forced_choices(40)),
    comes_back("defaults in any order", catalogs.stamps(28)),
    comes_back("renamings in any order", catalogs.renamings(28), best: (29, 0)),
    comes_back(
      "many pairs of rivals",
      catalogs.detours(30).with_rival_pairs(20),
      best: (84, 2_100_000),
    ),

    // Forecasts have to list the ways to finish, and the best cases, for every format.
    comes_back(
      "rivals in a wide record",
      catalogs.detours(30).with_rival_pairs(6).with_bystanders(numbered("e", 20_000), 1),
      best: (70, 700_000),
    ),
    comes_back("rivals after many copies", catalogs.mixer(100, 20, 1).with_rival_pairs(20)),

    // Only a forecast can tell these two ways apart in time.
    comes_back("false starts", catalogs.false_starts(28), best: (57, 0)),

    // These are slow in other places: before the search, in its states, and after it.
    comes_back("many exports", catalogs.exports(50_000, 3)),
    comes_back("a value that goes round and round", catalogs.conveyor(200_000)),
    comes_back("a wide record on a long way", catalogs.corridor(5_000, 100_000, 1)),
    comes_back("a search for each essential field", catalogs.lone_essentials(20_000)),
    comes_back("a long route of large converters", catalogs.wheels([7, 9, 10, 11], 10_000)),
    comes_back("many fates on a long route", catalogs.funnel(100_000, 50_000)),

    // A route repeats a name for each field that arrives under it, and each step that mentions it.
    comes_back("steps with a long name", with_long_names(catalogs.wheels([7, 9, 10, 11], 0))),
    comes_back("fates with a long name", catalogs.renamed_funnel(100_000, 40_000), best: (2, 0)),

    // Copies multiply a field's values, in the search or only in the report.
    comes_back("a ladder with copies", catalogs.backed_up_ladder(40)),
    comes_back("a choice of spare copies", catalogs.spare_copies(28, 0), best: (31, 1)),
    comes_back("many copies in every state", catalogs.spare_copies(28, 20_000)),
    comes_back(
      "many copies that are soon dropped",
      catalogs.dropped_copies(100_000, 1_000).with_essential(["p", "q"]),
      best: (4, 1),
    ),
    comes_back(
      "many values to weigh",
      catalogs.hourglass(100_000, 100_000, 1).with_essential(numbered("x", 100_000)),
    ),
    comes_back("many places to list", catalogs.hourglass(100_000, 100_000, 0)),
    comes_back("places with long names", catalogs.hourglass(100_000, 1, 0, "y".repeat(100_000))),
    comes_back("copies that merge, in the search", catalogs.mixer(300, 20, 1)),
    comes_back("copies that merge, in the report", catalogs.mixer(300, 20, 0)),

    // A field with a ceiling is always followed, and may need its own search to explain a refusal.
    comes_back(
      "many ceilings on a long route",
      catalogs.funnel(100_000, 50_000).with_every_ceiling(1),
    ),
    comes_back(
      "many values to check",
      catalogs.hourglass(100_000, 100_000, 0).with_every_ceiling(50),
    ),
    comes_back("a search for each ceiling", catalogs.lone_ceilings(20_000)),
  ]

  if results.has(false) { 1 } else { 0 }
}

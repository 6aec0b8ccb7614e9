// Checks that the default limit leaves room for each kind of question, at a size that takes up to
// about a second. The work is counted, so the machine's own speed doesn't matter.

import ../tests/catalogs
import ../tests/questions { Question, numbered }

fn is_answered(title: Str, question: Question) -> Bool {
  _ = question.ask() catch refusal {
    if refusal == :gave_up { Console.print("{title}: GAVE UP") }
    return refusal != :gave_up
  }

  true
}

fn main() -> u8 {
  lesser = numbered("x", 30)
  results = [
    is_answered("ladder", catalogs.ladder(24)),
    is_answered("forced choices", catalogs.forced_choices(18)),
    is_answered("defaults in any order", catalogs.stamps(12)),
    is_answered("renamings in any order", catalogs.renamings(12)),
    is_answered("pairs of rivals", catalogs.detours(30).with_rival_pairs(8)),
    is_answered("a hundred rivals", catalogs.rounding_detours(30, numbered("r", 100), 1_000)),
    is_answered(
      "pairs of rivals, after essential fields",
      catalogs.rounding_detours(30, ["p", "q"], 1_000).with_rival_pairs(8).with_essential(lesser),
    ),
    is_answered(
      "a hundred rivals, after essential fields",
      catalogs.rounding_detours(30, numbered("r", 100), 1_000).with_essential(lesser),
    ),
    is_answered("rivals after a ladder", catalogs.ladder(20).with_rival_pairs(4)),
    is_answered("false starts", catalogs.false_starts(14)),
    is_answered("many exports", catalogs.exports(4_000, 10)),
    is_answered("a value that goes round and round", catalogs.conveyor(2_000)),
    is_answered("a wide record on a long way", catalogs.corridor(1_000, 30_000, 1)),
    is_answered("the largest record", catalogs.corridor(10, 1_000_000, 0)),
    is_answered("a search for each essential field", catalogs.lone_essentials(2_500)),
    is_answered("a long route of large converters", catalogs.wheels([7, 9, 10], 5_000)),
    is_answered("many fates on a long route", catalogs.funnel(10_000, 10_000)),
    is_answered("a ladder with copies", catalogs.backed_up_ladder(22)),
    is_answered("a choice of spare copies", catalogs.spare_copies(14, 0)),
    is_answered("a million places", catalogs.hourglass(1_000, 1_000, 1)),
    is_answered("copies that merge", catalogs.mixer(30, 100, 1)),
    is_answered("a ladder with ceilings", catalogs.backed_up_ladder(22).with_every_ceiling(50)),
    is_answered(
      "many ceilings on a long route",
      catalogs.funnel(10_000, 1_000).with_every_ceiling(1),
    ),
    is_answered("a search for each ceiling", catalogs.lone_ceilings(2_500)),
    is_answered("ceilings that only conflict all together", catalogs.rival_ceilings(12)),
    is_answered(
      "the largest record, with ceilings",
      catalogs.corridor(1, 1_000_000, 1_000_000).with_every_ceiling(0),
    ),
  ]

  if results.has(false) { 1 } else { 0 }
}

// The limit on work bounds a call's memory, however long the names are. tests/coming_back.stet
// measures the memory of the largest such questions.

import random
import routes { Catalog, Coarsening, Converter, Copying, Field, Route }
import ./catalogs { renamed_funnel }
import ./questions { Question, numbered }

test "many fields can be merged under a name of ordinary length" {
  route = renamed_funnel(100_000, 20).ask()
  expect route.steps.size == 2 and route.damage == 0
  expect route.outcomes.all(outcome => outcome.fate == :coarsened("y".repeat(20), 1))
}

// The fates and places would take 16 MB.
test "a low limit doesn't allow for a long name in every fate" {
  expect renamed_funnel(2_000, 4_000).ask(:at_most(10_000_000)) fails :gave_up
}

// Each name is long one time in eight. Many fields are merged into one, and that goes round a loop
// before it's exported, so a route repeats whatever is in the loop or at the end.
fn long_named_question(seed: u64) -> Question {
  var rng = random.new(seed)
  name = List.filled_by(12, at => "{at}.".repeat(if rng.below(8) == 0 { 2_500 } else { 1 }))
  fields = numbered(name[0], 1 + rng.below(100))
  turns = rng.below(100)
  merge = Converter {
    name: "merge",
    from: name[1],
    to: name[2],
    coarsens: fields.map(from => Coarsening { from, to: "at 0", percent_lost: 1 }),
    defaults: [name[3]],
  }

  turn = Converter {
    name: name[4],
    from: name[2],
    to: name[2],
    requires: [name[3]],
    keeps: [name[5]],
    renames: List.filled_by(turns, at => ("at {at}", "at {at + 1}")) + [(name[6], name[7])],
    loses: [name[8]],
    defaults: [name[3], name[9]],
  }

  var last = Converter { name: "export", from: name[2], to: name[10] }
  match rng.below(3) {
    0 => last.renames.push(("at {turns}", name[11]))
    1 => last.coarsens.push(Coarsening { from: "at {turns}", to: name[11], percent_lost: 1 })
    else => last.copies.push(Copying { from: "at {turns}", to: name[11] })
  }

  Question {
    catalog: Catalog.new([merge, turn, last]),
    from: name[1],
    to: name[10],
    fields: fields.map(each => Field { name: each }),
  }
}

fn bytes_of(route: Route) -> Int {
  route.steps.sum(step => "{step}".size)
    + route.outcomes.sum(outcome => outcome.field.name.size + "{outcome.fate}".size)
    + route.places.sum(places => places.sum(place => place.name.size))
}

// At that rate, the default limit comes to 1 GB.
test "wherever the long names are, a route costs at least four units for each of its bytes" (
  seed: u64,
) {
  question = long_named_question(seed)
  expect question.ask(:at_most(4 * bytes_of(question.ask()))) fails :gave_up
}

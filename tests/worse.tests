// Converters that are plainly worse than others change neither the route nor, by much, the time to
// find it, wherever they're declared. With thirty stages, a search that tried them in combination
// would never finish.

import random
import routes { Catalog, Coarsening, Converter, Field }
import ./questions { numbered }

const stages = 30

fn without(names: [Text], name: Str) -> List<Text> { names.filter(each => each != name) }

// The stage's best converter passes on this field of the record, and supplies this id.
fn worsened(edit rng: random.Rng, best: Converter, field: Str, id: Str) -> Converter {
  var worse = Converter { ..best, name: "{best.name}, worse for {field}" }
  match rng.below(4) {
    0 => worse.defaults = without(best.defaults, id)
    1 => worse.keeps = without(best.keeps, field)
    else => {
      worse.keeps = without(best.keeps, field)
      worse.coarsens.push(Coarsening { from: field, to: field, percent_lost: 1 + rng.below(3) })
    }
  }

  worse
}

// After the stages, the record has to give up x or y, which the estimates can't foresee.
fn last_steps(all: [Text], requires: [Text]) -> List<Converter> {
  [
    Converter { name: "drop x", from: "{stages}", to: "m", keeps: without(all, "x") },
    Converter { name: "drop y", from: "{stages}", to: "m", keeps: without(all, "y") },
    Converter { name: "finish", from: "m", to: "z", keeps: copy all, requires: copy requires },
  ]
}

// The damage and the length of the route, or else the refusal.
fn summary(take converters: List<Converter>, fields: [Field]) -> Text {
  route = Catalog.new(converters).find_route("0", "z", fields) catch refusal { return "{refusal}" }
  "{route.damage} in {route.steps.size} steps"
}

test "worse converters make no difference, in any order" (seed: u64) {
  var rng = random.new(seed)
  names = numbered("field ", 2 * stages)
  ids = numbered("id ", stages)
  others = numbered("other ", rng.below(100))
  all = names + ["x", "y"] + others + ids

  var required = List<Text>()
  if rng.below(2) == 0 { required.extend(names) }
  if rng.below(2) == 0 { required.extend(ids) }
  var best = last_steps(all, required)
  var worse = List<Converter>()
  for at, id in ids {
    stage = Converter {
      name: "stage {at}",
      from: "{at}",
      to: "{at + 1}",
      keeps: all,
      defaults: [id],
    }

    for field in names[2 * at..2 * at + 2] { worse.push(worsened(edit rng, stage, field, id)) }
    best.push(stage)
  }

  importance = u32(rng.below(3))
  are_essential = rng.below(3) == 0
  must_keep_both = rng.below(4) == 0
  fields = names.map(name => Field { name, importance, is_essential: are_essential })
    + ["x", "y"].map(name => Field { name, is_essential: must_keep_both })
    + others.map(name => Field { name })

  var mixed = best + worse
  rng.shuffle(edit mixed)
  expect summary(mixed, fields) == summary(best, fields)
}

// Questions that make the search work hard, each in its own way. The tests and scripts share them.

import routes { Catalog, Coarsening, Converter, Copying, Field }
import ./questions { Question, link, numbered, question }

// Versions of a schema, where a converter may skip one or two, and loses more if it does.
pub fn ladder(versions: Size) -> Question {
  names = List.filled_by(199, at => "x{at}")
  var converters = List<Converter>()
  for a in 0..versions {
    for b in a + 1..=min(a + 3, versions) {
      lost = List.filled_by(3 * (b - a), at => names[(a * b + (at + 1) * (a + b)) % 199])
      converters.push(link("v{a}", "v{b}", names, lost))
    }
  }

  question(converters, "v0", "v{versions}", names)
}

// The last converter requires many defaults, which each take a step of their own, in any order.
pub fn stamps(count: Size) -> Question {
  ids = numbered("d", count)
  all = ids + ["x"]
  var converters = ids.map(id => Converter { ..link("in", "in", all, [id]), defaults: [id] })
  converters.push(Converter { ..link("in", "out", ["x"]), requires: ids })
  question(converters, "in", "out", ["x"])
}

// Each stage has a short way that loses a small field, and a detour that doesn't. Then one of two
// weighty rivals has to go.
pub fn detours(stages: Size) -> Question {
  stages_then_rivals(stages, ["p", "q"], 1_000, can_round: false)
}

// The same with any rivals, and each stage has a further short way that rounds its field by 10%.
pub fn rounding_detours(stages: Size, rivals: [Text], importance: u32) -> Question {
  stages_then_rivals(stages, rivals, importance, can_round: true)
}

fn stages_then_rivals(stages: Size, rivals: [Text], importance: u32, can_round: Bool) -> Question {
  all = numbered("x", stages) + rivals
  var converters = List<Converter>()
  for i in 1..=stages {
    losing = link("s{i - 1}", "s{i}", all, ["x{i}"])
    converters.push(losing)
    if can_round {
      rounded = Coarsening { from: "x{i}", to: "x{i}", percent_lost: 10 }
      converters.push(Converter { ..losing, name: "round x{i}", coarsens: [rounded] })
    }

    converters.extend([link("s{i - 1}", "m{i}", all), link("m{i}", "s{i}", all)])
  }

  for name in rivals { converters.push(link("s{stages}", "t", all, [name])) }
  converters.push(link("t", "end", all))
  question(converters, "s0", "end", all).with_importance(importance, rivals)
}

// Each stage forces a choice of which field to lose.
pub fn forced_choices(stages: Size) -> Question {
  all = numbered("x", 2 * stages)
  converters = List.filled_by(all.size, at => link("s{at / 2}", "s{at / 2 + 1}", all, [all[at]]))
  question(converters, "s0", "s{stages}", all)
}

// Each converter gives one field the new name that the last one keeps, in any order.
pub fn renamings(count: Size) -> Question {
  olds = numbered("old ", count)
  news = numbered("new ", count)
  all = olds + news
  converters = List.filled_by(count, at => Converter {
    ..link("in", "in", all, [olds[at], news[at]]),
    renames: [(olds[at], news[at])],
  })

  question(converters + [link("in", "out", news)], "in", "out", olds)
}

// Each stage has two ways that start alike, and only the second goes on to supply a default that's
// required at the end.
pub fn false_starts(stages: Size) -> Question {
  ids = numbered("d", stages)
  var converters = List<Converter>()
  for at, id in ids {
    for way in ["worse {at}", "better {at}"] { converters.push(link("s{at}", way, ids)) }
    converters.push(link("worse {at}", "s{at + 1}", ids))
    converters.push(Converter { ..link("better {at}", "s{at + 1}", ids), defaults: [id] })
  }

  converters.push(Converter { ..link("s{stages}", "end", []), requires: ids })
  question(converters, "s0", "end", [])
}

// Many converters lead into the target, each from its own format.
pub fn exports(count: Size, width: Size) -> Question {
  names = numbered("x", width)
  converters =
    numbered("m", count).flat_map(format => [link("a", format, names), link(format, "z", names)])
  question(converters, "a", "z", names)
}

// Every field has its own way through, and no way keeps two.
fn lone_fields(count: Size) -> Question {
  names = numbered("x", count)
  converters = names.map(name => Converter { name, from: "a", to: "m", keeps: [name] })
  question(converters + [link("m", "z", names)], "a", "z", names)
}

// Each of those fields is essential, so it takes its own search to show that it can get through.
pub fn lone_essentials(count: Size) -> Question {
  lone_fields(count).with_essential(numbered("x", count))
}

// The same, with a ceiling on each field in place of its being essential.
pub fn lone_ceilings(count: Size) -> Question { lone_fields(count).with_every_ceiling(0) }

// Any one of these ceilings has to be broken, and the other fields offer many choices on the way.
pub fn rival_ceilings(count: Size) -> Question {
  rivals = numbered("id", count)
  rounding_detours(30, rivals, 0).with_ceiling(50, rivals)
}

// A value has to go round one converter once for each of its names, which are declared last first.
pub fn conveyor(length: Size) -> Question {
  renames = List.filled_by(length, at => ("x{length - at - 1}", "x{length - at}"))
  converters: List<Converter> = [
    Converter { name: "shift", from: "a", to: "a", renames },
    link("a", "z", ["x{length}"]),
  ]

  question(converters, "a", "z", ["x0"])
}

// There's nothing to choose, but the record is wide and the way is long.
pub fn corridor(length: Size, width: Size, kept: Size) -> Question {
  names = numbered("x", width)
  converters = List.filled_by(length, at => link("s{at}", "s{at + 1}", names[..kept]))
  question(converters, "s0", "s{length}", names)
}

// One converter turns several wheels, each of which carries a field round a prime number of names.
// The fields only get out when all the wheels line up, so a tiny catalog has a huge route.
pub fn wheels(sizes: [Size], ballast: Size) -> Question {
  var turn = link("a", "a", numbered("b", ballast)), out = link("a", "z", [])
  for size in sizes {
    for at in 0..size {
      turn.renames.push(("{size}.{at}", "{size}.{(at + 1) % size}"))
    }

    out.keeps.push("{size}.{size - 1}")
  }

  question([turn, out], "a", "z", sizes.map(size => "{size}.0"))
}

// Many fields that don't count are merged into one, and each has its fate traced down a long way.
pub fn funnel(width: Size, length: Size) -> Question {
  names = numbered("x", width)
  coarsens = names.map(from => Coarsening { from, to: "x", percent_lost: 1 })
  var converters = List.filled_by(length, at => link("s{at}", "s{at + 1}", ["x"]))
  converters.push(Converter { name: "merge", from: "a", to: "s0", coarsens })
  question(converters, "a", "s{length}", names).with_every_importance(0)
}

// Many fields that don't count are merged into one, which is then given a name of this many bytes.
pub fn renamed_funnel(width: Size, name_size: Size) -> Question {
  merged = funnel(width, 0)
  rename = Converter { ..link("s0", "z", []), renames: [("x", "y".repeat(name_size))] }
  Question { ..merged, catalog: Catalog.new(merged.catalog.converters + [rename]), to: "z" }
}

// The ladder, after a step that gives each field a coarse copy, which every later step keeps.
pub fn backed_up_ladder(versions: Size) -> Question {
  plain = ladder(versions)
  names = plain.fields.map(field => field.name)
  copies =
    List.filled_by(names.size, at => Copying { from: "x{at}", to: "y{at}", percent_lost: 50 })
  rungs = plain.catalog.converters.map(rung => Converter {
    ..rung,
    keeps: rung.keeps + copies.map(each => each.to),
  })

  question([Converter { ..link("in", "v0", names), copies }] + rungs, "in", plain.to, names)
}

fn copies_of(from: Str, names: [Text], percent_lost: routes.Percent = 1) -> List<Copying> {
  names.map(to => Copying { from, to, percent_lost })
}

// Many fields are merged into one, which is copied to many names, so each field has all of those
// places. With no importance, the search ignores them, and only the report has to list them.
pub fn hourglass(width: Size, spread: Size, importance: u32, stem: Str = "y") -> Question {
  names = numbered("x", width)
  merge = Converter { ..link("a", "m", []), copies: names.flat_map(name => copies_of(name, ["x"])) }
  fan = Converter { ..link("m", "z", []), copies: copies_of("x", numbered(stem, spread)) }
  question([merge, fan], "a", "z", names).with_every_importance(importance)
}

// Many fields that don't count are merged into one. That's copied to many names, and each of those
// to as many more, of which the last step keeps one. So it has many ways to follow, but few places.
pub fn crossing_copies(width: Size, spread: Size) -> Question {
  names = numbered("x", width)
  coarsens = names.map(from => Coarsening { from, to: "x", percent_lost: 1 })
  ys = numbered("y", spread)
  zs = numbered("z", spread)
  converters: List<Converter> = [
    Converter { ..link("a", "b", []), coarsens },
    Converter { ..link("b", "c", []), copies: copies_of("x", ys) },
    Converter { ..link("c", "d", []), copies: ys.flat_map(name => copies_of(name, zs)) },
    link("d", "e", ["z1"]),
  ]

  question(converters, "a", "e", names).with_every_importance(0)
}

// Each step copies every name to every other, so most values are made only to be merged again.
pub fn mixer(width: Size, length: Size, importance: u32) -> Question {
  names = numbered("x", width)
  copies = names.flat_map(name => copies_of(name, names))
  converters = List.filled_by(length, at => Converter { ..link("s{at}", "s{at + 1}", []), copies })
  question(converters, "s0", "s{length}", names).with_every_importance(importance)
}

// Each stage offers a choice of two names to copy a field to, and every copy is kept from then on,
// along with some that were made at the start. Then one of two fields has to go.
pub fn spare_copies(stages: Size, ballast: Size) -> Question {
  spares = numbered("c", 2 * stages)
  all = ["p", "q"] + numbered("b", ballast) + spares
  var converters: List<Converter> = [
    Converter { ..link("a", "s0", ["p", "q"]), copies: copies_of("p", numbered("b", ballast)) },
  ]
  for at, name in spares {
    stage = link("s{at / 2}", "s{at / 2 + 1}", all, spares[at / 2 * 2..])
    converters.push(Converter { ..stage, name, copies: copies_of("p", [name]) })
  }

  for name in ["p", "q"] { converters.push(link("s{stages}", "t", all, [name])) }
  converters.push(link("t", "end", all))
  question(converters, "a", "end", ["p", "q"])
}

// A field has many copies, and each of many ways on keeps just one. Then one of two fields has to
// go.
pub fn dropped_copies(spread: Size, ways: Size) -> Question {
  names = numbered("y", spread)
  var converters = names[..ways].map(name => Converter { ..link("m", "n", ["p", "q", name]), name })
  converters.push(Converter { ..link("a", "m", ["p", "q"]), copies: copies_of("p", names) })
  converters.push(Converter { ..link("m", "n", names), name: "keep the copies" })
  converters.extend([link("n", "t", ["p"], ["q"]), link("n", "t", names + ["q"], ["p"])])
  converters.push(link("t", "end", names + ["p", "q"]))
  question(converters, "a", "end", ["p", "q"])
}

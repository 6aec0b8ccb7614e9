// Which route is chosen, as a user of the package sees it.

import routes { Catalog, Coarsening, Converter, Copying, Field, NoRoute, Percent }
import ./questions { link, numbered }

// The names of the route's converters. One that `link` named is just "a to b".
fn chosen(take converters: List<Converter>, fields: [Field]) -> List<Text> {
  route = Catalog.new(converters).find_route("a", "z", fields)
  route.steps.map(step => copy step.name.trim_suffix(", losing []"))
}

const x_and_y: List<Field> = [Field { name: "x" }, Field { name: "y" }]

test "a longer route wins if it keeps more of this record" {
  converters: List<Converter> = [
    link("a", "z", ["x"]),
    link("a", "b", ["x", "y"]),
    link("b", "z", ["x", "y"]),
  ]
  expect chosen(converters, x_and_y) == ["a to b", "b to z"]
  expect chosen(converters, [Field { name: "x" }]) == ["a to z"]
  expect chosen(converters, [Field { name: "y", importance: 0 }]) == ["a to z"]
  expect chosen(converters, []) == ["a to z"]
}

test "importance decides what to give up, but never outweighs an essential field" {
  converters: List<Converter> = [
    link("a", "z", ["x"]),
    link("a", "b", ["y"]),
    link("b", "z", ["y"]),
  ]
  heavy_x = Field { name: "x", importance: u32.max_value() }
  expect chosen(converters, [Field { name: "x" }, Field { name: "y", importance: 2 }])
    == ["a to b", "b to z"]
  expect chosen(converters, [heavy_x, Field { name: "y" }]) == ["a to z"]
  expect chosen(converters, [heavy_x, Field { name: "y", importance: 0, is_essential: true }])
    == ["a to b", "b to z"]
}

test "one point of importance decides, however large the importances are" {
  converters: List<Converter> = [
    link("a", "z", ["x"]),
    link("a", "b", ["y"]),
    link("b", "z", ["y"]),
  ]
  importance = u32(each(1, 255, 1_000, 65_535, 1 << 24, (1 << 31) - 1, (1 << 32) - 2))
  x = Field { name: "x", importance }
  expect chosen(converters, [x, Field { name: "y", importance }]) == ["a to z"]
  expect chosen(converters, [x, Field { name: "y", importance: importance + 1 }])
    == ["a to b", "b to z"]
}

test "a milder coarsening beats a harsher one, which beats a loss" {
  harsh = Converter {
    ..link("a", "z", []),
    name: "harsh",
    coarsens: [Coarsening { from: "x", to: "x", percent_lost: 99 }],
  }

  mild = Converter {
    ..harsh,
    name: "mild",
    coarsens: [Coarsening { from: "x", to: "x", percent_lost: 98 }],
  }

  expect chosen([link("a", "z", []), harsh], x_and_y) == ["harsh"]
  expect chosen([link("a", "z", []), harsh, mild], x_and_y) == ["mild"]
}

test "a route gets no credit for a default" {
  refilling = Converter { ..link("a", "z", ["x"]), defaults: ["y"] }
  detour: List<Converter> = [link("a", "b", ["x", "y"]), link("b", "z", ["x", "y"])]
  expect chosen([refilling] + detour, x_and_y) == ["a to b", "b to z"]
  expect chosen([refilling], [Field { name: "y", is_essential: true }]) fails :essential_lost("y")
}

test "the best way to a format in the middle needn't be part of the best route" {
  converters: List<Converter> = [
    link("a", "m", ["x"]),
    link("a", "b", ["y"]),
    link("b", "m", ["y"]),
    link("m", "z", ["y"]),
  ]
  expect chosen(converters, [Field { name: "x", importance: 9 }, Field { name: "y" }])
    == ["a to b", "b to m", "m to z"]
}

test "a detour that keeps a field only to lose it later isn't taken" {
  converters: List<Converter> = [
    link("a", "b", ["x"]),
    link("b", "m", ["x"]),
    link("a", "m", []),
    link("m", "z", []),
  ]
  expect chosen(converters, x_and_y) == ["a to m", "m to z"]
}

test "a route comes back to a format if that meets a requirement" {
  converters: List<Converter> = [
    Converter { ..link("a", "z", ["x"]), requires: ["id"] },
    Converter { ..link("a", "b", ["x"]), defaults: ["id"] },
    link("b", "a", ["x", "id"]),
  ]

  expect chosen(converters, x_and_y) == ["a to b", "b to a", "a to z"]
  expect chosen(converters, [Field { name: "id", importance: 0 }]) == ["a to z"]
}

test "of two converters that do the same, the first is used" {
  twin = Converter { ..link("a", "z", ["x"]), name: "twin" }
  expect chosen([link("a", "z", ["x"]), twin], x_and_y) == ["a to z"]
  expect chosen([twin, link("a", "z", ["x"])], x_and_y) == ["twin"]
}

fn by_way_of(format: Str) -> List<Converter> {
  [link("a", format, ["x"]), link(format, "z", ["x"])]
}

test "of two routes that do the same, the one that's declared first is used" {
  expect chosen(by_way_of("m") + by_way_of("n"), x_and_y[..1]) == ["a to m", "m to z"]
  expect chosen(by_way_of("n") + by_way_of("m"), x_and_y[..1]) == ["a to n", "n to z"]
}

test "of several fields that are listed twice, the refusal names the first to be repeated" {
  fields = x_and_y + x_and_y.reversed()
  expect chosen(by_way_of("m") + by_way_of("n"), fields) fails :duplicate_field("y")
}

test "a record that's already in the right format needs no steps" {
  route = Catalog.new([]).find_route("a", "a", [Field { name: "x", is_essential: true }])
  expect route.steps.is_empty() and route.damage == 0 and route.fate("x") == :kept
}

test "a mistake in the question is refused" {
  catalog = Catalog.new([link("a", "z", ["x"])])
  expect catalog.find_route("typo", "z", []) fails :unknown_format("typo")
  expect catalog.find_route("a", "typo", []) fails :unknown_format("typo")
  expect catalog.find_route("a", "z", x_and_y + [Field { name: "x" }]) fails :duplicate_field("x")
}

test "a refusal says what's in the way" {
  needy = Converter { ..link("a", "z", ["x"]), requires: ["id"] }
  essential = x_and_y.map(field => Field { ..field, is_essential: true })
  only_y = Converter { ..link("a", "z", ["y"]), name: "only y" }
  expect chosen([link("z", "a", ["x"])], x_and_y) fails :not_connected
  expect chosen([needy], x_and_y) fails :requirements_unmet
  expect chosen([needy, only_y], essential) fails :essential_lost("x")
  expect chosen([link("a", "z", ["x"]), only_y], essential) fails :essentials_conflict
}

test "of several reasons to refuse, the first that applies is given" {
  needy = Converter { ..link("a", "z", []), requires: ["id"] }
  essential = x_and_y.map(field => Field { ..field, is_essential: true })
  expect Catalog.new([]).find_route("a", "z", x_and_y + x_and_y) fails :duplicate_field("x")
  expect Catalog.new([]).find_route("a", "a", x_and_y + x_and_y) fails :duplicate_field("x")
  expect chosen([], essential) fails :unknown_format("a")
  expect chosen(
    [Converter { ..needy, to: "b" }, link("z", "b", [])],
    essential,
  ) fails :not_connected
  expect chosen([needy], essential) fails :requirements_unmet
  expect chosen([link("a", "z", [])], essential) fails :essential_lost("x")
  expect chosen([link("a", "z", [])], essential.reversed()) fails :essential_lost("y")
}

// The proofs don't say that the search ends. Here each field can arrive alone, so the search can't
// tell beforehand that there's no route.
test "a search with no answer ends, though it could go round a cycle forever" {
  blur = Coarsening { from: "x", to: "x", percent_lost: 1 }
  converters: List<Converter> = [
    Converter { ..link("a", "a", ["y"]), coarsens: [blur] },
    Converter { ..link("a", "b", []), renames: [("x", "y"), ("y", "x")] },
    link("b", "a", ["x", "y"]),
    link("a", "m", ["x"]),
    link("b", "m", ["y"]),
    link("m", "z", ["x", "y"]),
  ]

  essential = x_and_y.map(field => Field { ..field, is_essential: true })
  expect chosen(converters, essential) fails :essentials_conflict
}

test "a refusal is explained in words" {
  refusals: List<NoRoute> = [
    :too_many_fields,
    :duplicate_field("x"),
    :unknown_format("csv"),
    :not_connected,
    :gave_up,
    :requirements_unmet,
    :essential_lost("x"),
    :essentials_conflict,
    :over_ceiling("x"),
    :ceilings_conflict,
  ]

  expect refusals.map(refusal => "{refusal}") == [
    "the record has more than 1,000,000 fields",
    "the field x is listed twice",
    "no converter reads or writes the format csv",
    "no chain of converters joins the two formats",
    "the search gave up at its work limit, and a route may still exist",
    "every route requires a field that the record won't have",
    "every route loses the essential field x",
    "no one route keeps all of the essential fields",
    "every route takes the field x over its ceiling",
    "no one route meets all of the ceilings and keeps any essential fields",
  ]
}

test "names are compared exactly" {
  near = each("X", "x ", "xx", "")
  essential = [Field { name: "x", is_essential: true }]
  needy = Converter { ..link("a", "z", ["x"]), requires: [near] }
  expect chosen([link("a", "z", [near])], essential) fails :essential_lost("x")
  expect chosen([needy], essential) fails :requirements_unmet
  expect chosen([link("a", "x", []), link(near, "z", [])], []) fails :not_connected
  expect chosen([needy], essential + [Field { name: near }]) == ["a to z"]
}

test "two encodings of one accented letter are different names" {
  (composed, decomposed) = ("\u{e9}", "e\u{301}")
  fields = [Field { name: composed }, Field { name: decomposed }]
  route = Catalog.new([link("a", "z", [composed])]).find_route("a", "z", fields)
  expect route.outcomes.map(outcome => outcome.fate) == [:kept, :lost(0)]
  expect route.damage == 100
}

// From m, a record has to give up y to keep the essential field, which the search can't foresee.
fn forced_choice() -> List<Converter> {
  [
    link("m", "n", ["x", "id"]),
    Converter { ..link("m", "n", ["x", "y"]), name: "no id" },
    link("n", "z", ["x", "y", "id"]),
  ]
}

const with_id: List<Field> = [
  Field { name: "x" },
  Field { name: "y", importance: 9 },
  Field { name: "id", is_essential: true },
]

test "a short chain isn't set aside for a longer one that only looks better so far" {
  all = with_id.map(field => field.name)
  starts: List<Converter> = [link("a", "b", all), link("b", "m", all), link("a", "m", ["x", "id"])]
  expect chosen(starts + forced_choice(), with_id) == ["a to m", "m to n", "n to z"]
}

fn blurring(name: Str, x: Percent, y: Percent) -> Converter {
  coarsens: List<Coarsening> = [
    Coarsening { from: "x", to: "x", percent_lost: x },
    Coarsening { from: "y", to: "y", percent_lost: y },
  ]
  Converter { ..link("a", "m", ["id"]), name, coarsens }
}

test "two chains that coarsen the same fields are told apart by how much" {
  starts: List<Converter> = [blurring("spare y", 50, 10), blurring("spare x", 10, 50)]
  expect chosen(starts + forced_choice(), with_id) == ["spare x", "m to n", "n to z"]
}

// In these three, each of thirty stages has a worse converter that is declared before a better one.
test "a converter that's plainly worse doesn't hold the search up if it only lacks a default" {
  ids = numbered("id ", 30)
  var converters = List<Converter>()
  for at, id in ids {
    plain = link(if at == 0 { "a" } else { "{at}" }, "{at + 1}", ids)
    converters.extend([plain, Converter { ..plain, name: "add {id}", defaults: [id] }])
  }

  converters.push(Converter { ..link("30", "z", ids), requires: ids })
  expect chosen(converters, []) == ids.map(id => "add {id}") + ["30 to z"]
}

test "a converter that's plainly worse doesn't hold the search up if it only rounds a field" {
  others = numbered("field ", 100)
  all = others + with_id.map(field => field.name)
  var converters = List<Converter>()
  for at, name in others[..30] {
    exact = link(if at == 0 { "a" } else { "{at}" }, if at == 29 { "m" } else { "{at + 1}" }, all)
    keeps = all.filter(each => each != name)
    rounding = Coarsening { from: name, to: name, percent_lost: 2 }
    converters.extend([
      Converter { ..exact, name: "round {name}", keeps, coarsens: [rounding] },
      exact,
    ])
  }

  for ending in forced_choice() {
    converters.push(Converter { ..ending, keeps: ending.keeps + others })
  }

  fields =
    others.map(name => Field { name, importance: if others[..30].has(name) { 10 } else { 1 } })
  route = chosen(converters, with_id + fields)
  expect route.size == 32 and not route.any(name => name.starts_with("round"))
}

test "a converter that's plainly worse doesn't hold the search up if it only lacks a copy" {
  spares = numbered("spare ", 30)
  all = spares + with_id.map(field => field.name)
  var converters = List<Converter>()
  for at, spare in spares {
    keeps = all.filter(name => name != spare)
    plain = link(if at == 0 { "a" } else { "{at}" }, if at == 29 { "m" } else { "{at + 1}" }, keeps)
    copies: List<Copying> = [Copying { from: "y", to: spare, percent_lost: 50 }]
    converters.extend([plain, Converter { ..plain, name: "add {spare}", copies }])
  }

  for ending in forced_choice() {
    converters.push(Converter { ..ending, keeps: ending.keeps + spares })
  }

  route = Catalog.new(converters).find_route("a", "z", with_id, :at_most(20_000_000))
  expect route.steps.size == 32 and route.damage == 9 * 50
}

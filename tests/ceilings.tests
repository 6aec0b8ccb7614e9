// Fields that may only lose so much, as a user of the package sees them.

import routes { Catalog, Coarsening, Converter, Copying, Field, Loss, Percent, Place, Route }

// It goes from a to b, and each field that it coarsens keeps its name.
fn step(name: Str, keeps: [Text], coarsens: [(Text, Percent)] = []) -> Converter {
  Converter {
    name,
    from: "a",
    to: "b",
    keeps: copy keeps,
    coarsens: coarsens.map(((field, percent_lost)) => Coarsening {
      from: field,
      to: field,
      percent_lost,
    }),
  }
}

fn field(name: Str, ceiling: Loss? = none) -> Field { Field { name, ceiling } }

fn essential(name: Str, ceiling: Loss? = none) -> Field {
  Field { name, ceiling, is_essential: true }
}

fn summary(route: Route) -> Text {
  "{route.steps.map(step => step.name).join(", ")}: {route.damage}"
}

test "a ceiling stops an essential field from being coarsened to save a memo" {
  catalog = Catalog.new([step("round", ["memo"], [("amount", 90)]), step("exact", ["amount"])])
  loose: Loss? = each(none, 90)
  expect summary(catalog.find_route("a", "b", [field("memo"), essential("amount", loose)]))
    == "round: 90"

  route = catalog.find_route("a", "b", [field("memo"), essential("amount", each(89, 0))])
  expect summary(route) == "exact: 100" and route.fate("memo") == :lost(0)
}

fn two_steps_or_one(each_step: Percent, direct: Percent, ceiling: Loss) -> Text {
  catalog = Catalog.new([
    step("ab", ["note"], [("t", each_step)]),
    Converter { ..step("bc", ["note"], [("t", each_step)]), from: "b", to: "c" },
    Converter { ..step("ac", [], [("t", direct)]), to: "c" },
  ])

  summary(catalog.find_route("a", "c", [field("t", ceiling), field("note")]))
}

test "a ceiling is on what's lost along the whole way" {
  expect two_steps_or_one(20, 30, ceiling: 40) == "ab, bc: 40"
  expect two_steps_or_one(20, 30, ceiling: 39) == "ac: 130"
}

test "what's lost adds up to at most 99" {
  expect two_steps_or_one(60, 98, ceiling: 99) == "ab, bc: 99"
  expect two_steps_or_one(60, 98, ceiling: 98) == "ac: 198"
}

test "a field with a ceiling has to get through, even if it has no importance" {
  catalog = Catalog.new([
    Converter { ..step("ac", ["body"]), to: "c" },
    step("ab", ["body", "id"]),
    Converter { ..step("bc", ["body"], [("id", 70)]), from: "b", to: "c" },
  ])

  id = Field { name: "id", importance: 0 }
  short = catalog.find_route("a", "c", [field("body"), id])
  expect summary(short) == "ac: 0" and short.fate("id") == :lost(0)

  long = catalog.find_route("a", "c", [field("body"), Field { ..id, ceiling: 99 }])
  expect summary(long) == "ab, bc: 0" and long.fate("id") == :coarsened("id", 70)
}

test "only a field's best value has to be within its ceiling, and it may have any name" {
  catalog = Catalog.new([
    Converter {
      ..step("split", ["note"]),
      coarsens: [Coarsening { from: "time", to: "date", percent_lost: 40 }],
      copies: [Copying { from: "time", to: "extra", percent_lost: 10 }],
    },
    Converter { ..step("rename", []), renames: [("time", "stamp")] },
  ])

  split = catalog.find_route("a", "b", [field("time", 10), field("note")])
  expect summary(split) == "split: 10"
  expect split.places[0]
    == [Place { name: "extra", percent_lost: 10 }, Place { name: "date", percent_lost: 40 }]

  intact = catalog.find_route("a", "b", [field("time", 0), field("note")])
  expect summary(intact) == "rename: 100" and intact.fate("time") == :renamed("stamp")
}

test "each further ceiling gives the next best route" {
  catalog = Catalog.new([
    step("first", ["q", "r"], [("p", 10)]),
    step("second", ["p", "r"], [("q", 20)]),
    step("third", [], [("p", 5), ("q", 5)]),
  ])

  expect summary(catalog.find_route("a", "b", [field("p"), field("q"), field("r")])) == "first: 10"
  expect summary(catalog.find_route("a", "b", [field("p", 5), field("q"), field("r")]))
    == "second: 20"
  expect summary(catalog.find_route("a", "b", [field("p", 5), field("q", 5), field("r")]))
    == "third: 110"
}

test "a default doesn't meet a ceiling, and a route with no steps meets them all" {
  catalog = Catalog.new([Converter { ..step("replace", []), loses: ["x"], defaults: ["x"] }])
  expect catalog.find_route("a", "b", [field("x", 99)]) fails :over_ceiling("x")
  expect catalog.find_route("a", "a", [field("x", 0)], :at_most(0)).steps.is_empty()
}

// No route keeps z, and x and y can't both arrive intact. Only the first keeps p, and the other q.
fn ask(fields: [Field]) -> Route {
  Catalog.new([
    step("round y", ["x", "p"], [("t", 30), ("y", 10)]),
    step("round x", ["y", "q"], [("t", 20), ("x", 10)]),
  ]).find_route("a", "b", fields)
}

test "a refusal names the first field whose ceiling can't be met, or else says that they conflict" {
  expect ask([field("t", 20), field("x", 0), field("z", 99)]) fails :over_ceiling("z")
  expect ask([field("x", 0), field("y", 0), essential("t", 19)]) fails :over_ceiling("t")
  expect ask([field("t", 19), field("z", 99)]) fails :over_ceiling("t")
  expect ask([field("z", 99), field("t", 19)]) fails :over_ceiling("z")
  expect ask([field("x", 0), field("y", 9)]) fails :ceilings_conflict
  expect ask([field("x", 0), essential("q")]) fails :ceilings_conflict
}

test "ceilings aren't blamed if there would be no route without them" {
  expect ask([field("t", 0), essential("z", 50)]) fails :essential_lost("z")
  expect ask([field("t", 0), essential("p"), essential("q")]) fails :essentials_conflict

  needy = Catalog.new([Converter { ..step("needy", []), requires: ["id"] }])
  expect needy.find_route("a", "b", [field("x", 0)]) fails :requirements_unmet
}

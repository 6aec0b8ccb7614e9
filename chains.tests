import ./converters { Coarsening }
import ./tests/questions { link }

fn route_by(from: Str, to: Str, take steps: List<Converter>, fields: [Field]) -> Route? {
  var budget = Budget.new(:unlimited)
  follow(from, to, steps, fields, edit budget)
}

test "the steps have to lead from one format to the other" {
  expect route_by("a", "c", [link("a", "b"), link("b", "c")], []) is not none
  expect route_by("a", "a", [], []) is not none
  expect route_by("a", "b", [], []) is none
  expect route_by("a", "c", [link("b", "c")], []) is none
  expect route_by("a", "c", [link("a", "b")], []) is none
  expect route_by("a", "d", [link("a", "b"), link("c", "d")], []) is none
}

test "an essential field may be coarsened, but not lost" {
  fields = [Field { name: "x", is_essential: true }]
  rounding = Converter {
    ..link("a", "b"),
    coarsens: [Coarsening { from: "x", to: "x", percent_lost: 99 }],
  }

  replacing = Converter { ..link("a", "b"), loses: ["x"], defaults: ["x"] }
  expect route_by("a", "b", [rounding], fields) is not none
  expect route_by("a", "b", [replacing], fields) is none
}

test "a field may lose as much as its ceiling, but no more" {
  rounding = Converter {
    ..link("a", "b"),
    coarsens: [Coarsening { from: "x", to: "x", percent_lost: 30 }],
  }

  x = Field { name: "x", is_essential: each(false, true) }
  expect route_by("a", "b", [rounding], [Field { ..x, ceiling: 30 }]) is not none
  expect route_by("a", "b", [rounding], [Field { ..x, ceiling: 29 }]) is none
  expect route_by("a", "b", [link("a", "b")], [Field { ..x, ceiling: 99 }]) is none
}

test "a requirement is met by what's populated at that step" {
  needy = Converter { ..link("b", "c"), requires: ["y"] }
  fields = [Field { name: "x" }]
  giving = each(
    Converter { ..link("a", "b"), renames: [("x", "y")] },
    Converter { ..link("a", "b"), coarsens: [Coarsening { from: "x", to: "y", percent_lost: 5 }] },
    Converter { ..link("a", "b"), defaults: ["y"] },
  )

  expect route_by("a", "c", [giving, needy], fields) is not none
  expect route_by("a", "c", [Converter { ..link("a", "b"), keeps: ["y"] }, needy], fields) is none
  expect route_by("a", "c", [link("a", "b"), needy], [Field { name: "y" }]) is none
  expect route_by("b", "c", [Converter { ..needy, defaults: ["y"] }], fields) is none
}

test "a route reports each fate, its places, the damage and the defaults" {
  step = Converter {
    ..link("a", "b"),
    keeps: ["id", "unpopulated"],
    coarsens: [Coarsening { from: "time", to: "day", percent_lost: 30 }],
    defaults: ["id", "notes"],
  }

  fields = [
    Field { name: "id", importance: 9 },
    Field { name: "time", importance: 5 },
    Field { name: "notes", importance: 2 },
  ]

  route = route_by("a", "b", [step], fields) else panic("the chain is allowed")
  expect route.outcomes.map(outcome => outcome.fate) == [:kept, :coarsened("day", 30), :lost(0)]
  expect route.fate("notes") == :lost(0) and route.fate("day") is none
  expect route.places
    == [[Place { name: "id", percent_lost: 0 }], [Place { name: "day", percent_lost: 30 }], []]
  expect route.places_of("time") == route.places[1] and route.places_of("day") is none
  expect route.places_of("notes") is some([])
  expect route.defaulted == ["notes"]
  expect route.damage == 5 * 30 + 2 * 100
}

test "a fate is looked up by the field's exact name" {
  step = Converter { ..link("a", "b"), keeps: ["name"], renames: [("Name", "title")] }
  fields = ["name 2", "surname", "name ", "Name", "name"].map(name => Field { name })
  route = route_by("a", "b", [step], fields) else panic("the chain is allowed")
  expect route.fate("name") == :kept and route.fate("Name") == :renamed("title")
  expect route.fate("name ") == :lost(0)
  expect route.fate(each("", "nam", "names", "NAME", "title")) is none
}

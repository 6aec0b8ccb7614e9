// Fields that go to several places, as a user of the package sees them.

import routes { Catalog, Coarsening, Converter, Copying, Field, Loss, Percent, Route }
import ./questions { link }

fn copied(from: Str, to: Str, percent_lost: Loss = 0) -> Copying {
  Copying { from, to, percent_lost }
}

fn coarsened(from: Str, to: Str, percent_lost: Percent) -> Coarsening {
  Coarsening { from, to, percent_lost }
}

fn places(route: Route, field: Str) -> Text {
  listed = route.places_of(field) else panic("the record has that field")
  listed.map(place => "{place.name} {place.percent_lost}").join(", ")
}

const only_x: List<Field> = [Field { name: "x" }]

test "a copy carries an essential field and meets a requirement, if its source is populated" {
  catalog = Catalog.new([
    Converter {
      ..link("crm", "vcard"),
      renames: [("name", "FN"), ("email", "EMAIL")],
      copies: [copied("name", "N", 10)],
    },
    Converter {
      ..link("vcard", "phone"),
      requires: ["N"],
      renames: [("N", "name"), ("EMAIL", "email")],
    },
  ])

  fields = [Field { name: "email" }, Field { name: "name", importance: 5, is_essential: true }]
  vcard = catalog.find_route("crm", "vcard", fields)
  expect vcard.damage == 0 and vcard.fate("name") == :renamed("FN")
  expect places(vcard, "name") == "FN 0, N 10"

  phone = catalog.find_route("crm", "phone", fields)
  expect phone.damage == 50 and phone.fate("name") == :coarsened("name", 10)
  expect phone.defaulted.is_empty()
  expect catalog.find_route("crm", "phone", fields[..1]) fails :requirements_unmet
}

test "a longer route wins if it follows a better copy of a field that counts" {
  catalog = Catalog.new([
    Converter {
      ..link("a", "b"),
      coarsens: [coarsened("time", "date", 40)],
      copies: [copied("time", "extra")],
    },
    link("b", "c", ["date"]),
    Converter { ..link("b", "m"), renames: [("extra", "time")] },
    link("m", "c", ["time"]),
  ])

  exact = catalog.find_route("a", "c", [Field { name: "time" }])
  expect exact.steps.size == 3 and exact.damage == 0 and exact.fate("time") == :kept

  short = catalog.find_route("a", "c", [Field { name: "time", importance: 0 }])
  expect short.steps.size == 2 and short.fate("time") == :coarsened("date", 40)
}

test "two halves count as one, even if they're merged again" {
  catalog = Catalog.new([
    Converter {
      ..link("a", "b"),
      copies: [copied("name", "last", 50), copied("name", "first", 50)],
    },
    Converter {
      ..link("b", "c"),
      coarsens: [coarsened("first", "full", 5), coarsened("last", "full", 1)],
    },
  ])

  split = catalog.find_route("a", "b", [Field { name: "name" }])
  expect split.damage == 50 and split.fate("name") == :coarsened("first", 50)
  expect places(split, "name") == "first 50, last 50"

  merged = catalog.find_route("a", "c", [Field { name: "name" }])
  expect merged.damage == 51 and places(merged, "name") == "full 51"
}

test "a field is lost with its last value, and a copy of a default doesn't bring it back" {
  catalog = Catalog.new([
    Converter {
      ..link("a", "b", ["x"]),
      copies: [copied("x", "p"), copied("x", "Q"), copied("x", "A", 30)],
    },
    Converter { ..link("b", "c", ["p", "Q"]), defaults: ["x"] },
    Converter { ..link("c", "d", ["x"]), copies: [copied("x", "z")] },
  ])

  to_b = catalog.find_route("a", "b", only_x)
  expect to_b.fate("x") == :kept and places(to_b, "x") == "x 0, Q 0, p 0, A 30"

  to_c = catalog.find_route("a", "c", only_x)
  expect to_c.fate("x") == :renamed("Q") and places(to_c, "x") == "Q 0, p 0"
  expect to_c.defaulted == ["x"]

  to_d = catalog.find_route("a", "d", only_x)
  expect to_d.fate("x") == :lost(2) and places(to_d, "x") == ""
  expect to_d.damage == 100 and to_d.defaulted.sorted() == ["x", "z"]
  expect catalog.find_route("a", "d", [
    Field { name: "x", is_essential: true },
  ]) fails :essential_lost("x")
}

test "copies of copies lose more each time, but never everything" {
  copies = List.filled_by(9, at => copied("x{at + 1}", "x{at + 2}", 15))
  catalog = Catalog.new([Converter { ..link("a", "a", ["x1"]), copies }, link("a", "b", ["x10"])])
  route = catalog.find_route("a", "b", [Field { name: "x1" }])
  expect route.steps.size == 10 and route.damage == 99 and route.fate("x1") == :coarsened("x10", 99)
}

test "places that have reached 99 are equals, whatever their sums were" {
  catalog = Catalog.new([
    Converter {
      ..link("a", "b"),
      copies: [copied("x", "p", 90), copied("x", "q", 60), copied("x", "x", 95)],
    },
    Converter {
      ..link("b", "c"),
      coarsens: ["q", "p", "x"].map(name => coarsened(name, name, 50)),
    },
  ])

  expect places(catalog.find_route("a", "b", only_x), "x") == "q 60, p 90, x 95"
  expect places(catalog.find_route("a", "c", only_x), "x") == "x 99, p 99, q 99"
}

test "equal places go by their bytes, and a repeated one is listed once" {
  copies = ["é", "z", "a2", "a10", "", "z", "Z"].map(name => copied("x", name))
  route = Catalog.new([Converter { ..link("a", "b"), copies }]).find_route("a", "b", only_x)
  expect places(route, "x") == " 0, Z 0, a10 0, a2 0, z 0, é 0"
}

test "no place is listed as defaulted, even if it isn't the first" {
  step = Converter { ..link("a", "b", ["x"]), copies: [copied("x", "y", 5)], defaults: ["y", "z"] }
  expect Catalog.new([step]).find_route("a", "b", only_x).defaulted == ["z"]
}

test "extra values don't earn a longer route" {
  catalog = Catalog.new([
    link("a", "m", ["x"]),
    Converter { ..link("m", "z", ["x"]), copies: [copied("x", "y")] },
    link("a", "z", ["x"]),
  ])

  expect catalog.find_route("a", "z", only_x).steps.size == 1
}

test "with no steps, a field's one place is its own name" {
  expect places(Catalog.new([]).find_route("a", "a", only_x, :at_most(0)), "x") == "x 0"
}

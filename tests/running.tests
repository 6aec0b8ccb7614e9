// Running a route through the user's own conversion function.

import routes { Catalog, Converter, Field, Route }

data Jammed { step: Text }

fn route_to(format: Str) -> Route {
  catalog = Catalog.new([
    Converter { name: "third", from: "c", to: "d" },
    Converter { name: "first", from: "a", to: "b" },
    Converter { name: "second", from: "b", to: "c" },
  ])

  catalog.find_route("a", format, [])
}

fn stamp(step: Converter, take record: Text) -> Text { "{record} {step.name}" }

test "each step gets what the one before it returned" {
  record: Text = "start"
  expect route_to("d").run(record, stamp) == "start first second third"
  expect route_to("a").run(record, stamp) == "start"
}

test "a failure stops the run, and reaches the caller" {
  var called = List<Text>()
  expect route_to("d").run(0, (step, count) => {
    called.push(step.name)
    if step.name == "second" { fail Jammed { step: step.name } }
    count + 1
  }) fails Jammed { step: "second" }

  expect called == ["first", "second"]
}

test "a converter that a route takes several times is called each time, until a call fails" {
  renames: List<(Text, Text)> = [("x0", "x1"), ("x1", "x2"), ("x2", "x3")]
  route = Catalog.new([
    Converter { name: "shift", from: "a", to: "a", renames },
    Converter { name: "export", from: "a", to: "z", keeps: ["x3"] },
  ]).find_route("a", "z", [Field { name: "x0" }])

  expect route.damage == 0 and route.fate("x0") == :renamed("x3")
  record: Text = "start"
  expect route.run(record, stamp) == "start shift shift shift export"

  var called = List<Text>()
  expect route.run(0, (step, count) => {
    called.push(step.name)
    if count == 2 { fail Jammed { step: step.name } }
    count + 1
  }) fails Jammed { step: "shift" }

  expect called == ["shift", "shift", "shift"]
}

unique type Upload { bytes: Int }

test "a record needn't be copyable" {
  result = route_to("c").run(Upload { bytes: 1 }, (_, upload) => Upload { bytes: upload.bytes * 2 })
  expect result.bytes == 4
}

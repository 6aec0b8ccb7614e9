// Running a route through the user's own conversion function.

import routes { Catalog, Converter, Route }

data Jammed { step: Text }

fn route_to(format: Str) -> Route {
  catalog = Catalog.new([
    Converter { name: "third", from: "c", to: "d" },
    Converter { name: "first", from: "a", to: "b" },
    Converter { name: "second", from: "b", to: "c" },
  ])

  catalog.find_route("a", format, [])
}

fn stamp(step: Converter, take record: Text) -> Text { "{record} {step.name}" }

test "each step gets what the one before it returned" {
  record: Text = "start"
  expect route_to("d").run(record, stamp) == "start first second third"
  expect route_to("a").run(record, stamp) == "start"
}

test "a failure stops the run, and reaches the caller" {
  var called = List<Text>()
  expect route_to("d").run(0, (step, count) => {
    called.push(step.name)
    if step.name == "second" { fail Jammed { step: step.name } }
    count + 1
  }) fails Jammed { step: "second" }

  expect called == ["first", "second"]
}

unique type Upload { bytes: Int }

test "a record needn't be copyable" {
  result = route_to("c").run(Upload { bytes: 1 }, (_, upload) => Upload { bytes: upload.bytes * 2 })
  expect result.bytes == 4
}

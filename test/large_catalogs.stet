// Times the search on catalogs that are too large for the model, and checks that its answers agree
// with each other.

import random
import routes { Catalog, Coarsening, Converter, Field, Route }

data Shape { formats: Size, converters: Size, fields: Size, percent_harmed: Int }

fn field_names(count: Size) -> List<Text> { List.filled_by(count, index => "field {index}") }

// The converters join formats that are near each other on a ring, so that routes are long. Each
// loses or coarsens a few fields, and some require or supply one.
fn random_converters(shape: Shape) -> List<Converter> {
  var rng = random.new(1)
  names = field_names(shape.fields)
  List.filled_by(shape.converters, index => {
    from = index % shape.formats
    to = (from + rng.below(11) - 5).floor_mod(shape.formats)
    var converter = Converter {
      name: "converter {index}",
      from: "format {from}",
      to: "format {to}",
    }

    for name in names {
      if rng.below(100) >= shape.percent_harmed {
        converter.keeps.push(name)
      } else if rng.below(2) == 0 {
        converter.coarsens.push(Coarsening {
          from: name,
          to: name,
          percent_lost: 1 + rng.below(60),
        })
      }
    }

    if rng.below(5) == 0 { converter.requires.push(names[rng.below(names.size)]) }
    if rng.below(5) == 0 { converter.defaults.push(names[rng.below(names.size)]) }
    converter
  })
}

fn record(shape: Shape) -> List<Field> {
  var rng = random.new(2)
  field_names(shape.fields).map(name => Field { name, importance: u32(1 + rng.below(10)) })
}

// The same converters, and one to the format "end" for each list of fields to drop.
fn with_exports(shape: Shape, dropped: [[Text]]) -> Catalog {
  var converters = random_converters(shape)
  for index, loses in dropped {
    keeps = field_names(shape.fields).filter(name => not loses.has(name))
    from = "format {shape.formats / 2}"
    converters.push(Converter { name: "export {index}", from, to: "end", keeps })
  }

  Catalog.new(converters)
}

fn timed(title: Str, catalog: Catalog, fields: [Field]) -> Route {
  start = Clock.monotonic()
  route = catalog.find_route("format 0", "end", fields)
  Console.print("  {title}: {route.steps.size} steps in {(Clock.monotonic() - start).ms()} ms")
  route
}

// With a choice of two exports, the route has to be as good as the better one gives by itself.
fn check_choice(title: Str, shape: Shape, fields: [Field], a: [Text], b: [Text]) {
  alone = [a, b].map(loses => with_exports(shape, [loses]).find_route("format 0", "end", fields))
  route = timed(title, with_exports(shape, [a, b]), fields)
  if alone.map(each => (each.damage, each.steps.size)).min() != (route.damage, route.steps.size) {
    panic("the choice of exports changed the best route")
  }
}

fn check_shape(shape: Shape) {
  Console.print("{shape}")
  names = field_names(shape.fields)
  var fields = record(shape)
  _ = timed("one export", with_exports(shape, [names[..0]]), fields)

  tenth = names.size / 10
  check_choice("two lossy exports", shape, fields, names[..tenth], names[tenth..2 * tenth])

  for edit field in fields[..2] { field.importance = 1000 }
  check_choice("two vital fields in conflict", shape, fields, names[..1], names[1..2])

  for edit field in fields[..2] { field.is_essential = true }
  catalog = with_exports(shape, [names[..1], names[1..2]])
  _ = catalog.find_route("format 0", "end", fields) catch :essentials_conflict { return }
  panic("a route kept two essential fields that exclude each other")
}

fn main() {
  check_shape(Shape { formats: 20, converters: 100, fields: 30, percent_harmed: 10 })
  check_shape(Shape { formats: 50, converters: 300, fields: 50, percent_harmed: 5 })
  check_shape(Shape { formats: 100, converters: 600, fields: 100, percent_harmed: 3 })
  check_shape(Shape { formats: 10, converters: 50, fields: 5000, percent_harmed: 5 })
}

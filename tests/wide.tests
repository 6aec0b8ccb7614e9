// Records with very many fields, where there's little to choose. Each test runs into its limit if
// the work grows with the square of the record.

import routes { Catalog, Converter, Field }

test "a record of 250,000 fields gets its route" {
  names = List.filled_by(250_000, index => "field {index}")
  catalog = Catalog.new([Converter { name: "export", from: "a", to: "z", keeps: names }])
  route = catalog.find_route("a", "z", names.map(name => Field { name }))
  expect route.steps.size == 1 and route.outcomes.all(outcome => outcome.fate == :kept)
}

test "a record of 20,000 essential fields is told which one can't get through" {
  names = List.filled_by(20_000, index => "field {index}")
  keeps = copy names[..names.size - 1]
  catalog = Catalog.new([Converter { name: "export", from: "a", to: "z", keeps }])
  fields = names.map(name => Field { name, is_essential: true })
  expect catalog.find_route("a", "z", fields) fails :essential_lost("field 19999")
}

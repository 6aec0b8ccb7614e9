// Checks that no record is so large that its damage overflows.

import routes { Catalog, Converter, Field }

fn heaviest_fields(count: Size) -> List<Field> {
  List.filled_by(count, index => Field { name: "{index}", importance: u32.max_value() })
}

fn check_refused(catalog: Catalog, to: Str, fields: [Field]) {
  _ = catalog.find_route("a", to, fields) catch :too_many_fields { return }
  panic("a record with too many fields wasn't refused")
}

fn main() {
  catalog = Catalog.new([Converter { name: "keep nothing", from: "a", to: "b" }])
  var fields = heaviest_fields(1_000_000)
  route = catalog.find_route("a", "b", fields, :unlimited)
  if route.steps.size != 1 or route.damage != 429_496_729_500_000_000 {
    panic("the largest record got the wrong route")
  }

  // This reason comes before a duplicate, an unknown format and a route with no steps.
  for name in ["one more", "0"] {
    fields.push(Field { name })
    for to in ["b", "a", "unknown"] { check_refused(catalog, to, fields) }
    _ = fields.pop()
  }

  // Losing all of these would do more damage than an Int can hold.
  check_refused(catalog, "b", heaviest_fields(22_000_000))
}

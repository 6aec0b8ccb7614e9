// Checks that no record is so large that its damage overflows.

import routes { Catalog, Converter, Field }

fn heaviest_fields(count: Size) -> List<Field> {
  List.filled_by(count, index => Field { name: "{index}", importance: u32.max_value() })
}

fn main() {
  catalog = Catalog.new([Converter { name: "keep nothing", from: "a", to: "b" }])

  // Losing all of these would do more damage than an Int can hold.
  _ = catalog.find_route("a", "b", heaviest_fields(22_000_000)) catch _ { return }
  panic("a record of 22 million fields wasn't refused")
}

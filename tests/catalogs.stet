// Questions that make the search work hard, each in its own way. The tests and scripts share them.

import routes { Catalog, Converter, Field }

pub data Question { catalog: Catalog, from: Text, to: Text, fields: List<Field> }

fn question(take converters: List<Converter>, from: Str, to: Str, names: [Text]) -> Question {
  Question { catalog: Catalog.new(converters), from, to, fields: names.map(name => Field { name }) }
}

pub fn numbered(word: Str, count: Size) -> List<Text> {
  List.filled_by(count, at => "{word}{at + 1}")
}

// A converter that keeps all of these fields, but for those that it loses.
pub fn link(from: Str, to: Str, all: [Text], loses: [Text] = []) -> Converter {
  Converter {
    name: "{from} to {to}, losing {loses}",
    from,
    to,
    keeps: all.filter(name => not loses.has(name)),
  }
}

// Versions of a schema, where a converter may skip one or two, and loses more if it does.
pub fn ladder(versions: Size) -> Question {
  names = List.filled_by(199, at => "x{at}")
  var converters = List<Converter>()
  for a in 0..versions {
    for b in a + 1..=min(a + 3, versions) {
      lost = List.filled_by(3 * (b - a), at => names[(a * b + (at + 1) * (a + b)) % 199])
      converters.push(link("v{a}", "v{b}", names, lost))
    }
  }

  question(converters, "v0", "v{versions}", names)
}

// The last converter requires many defaults, which each take a step of their own, in any order.
pub fn stamps(count: Size) -> Question {
  ids = numbered("d", count)
  all = ids + ["x"]
  var converters = ids.map(id => Converter { ..link("in", "in", all, [id]), defaults: [id] })
  converters.push(Converter { ..link("in", "out", ["x"]), requires: ids })
  question(converters, "in", "out", ["x"])
}

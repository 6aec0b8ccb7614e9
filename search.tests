import ./converters { Converter }

// The short way to m loses x, and the detour doesn't. From there, p or q has to go.
fn estimate_at_start(fields: [Field], width: Size) -> (Estimate?, Bool) {
  network = Network.new([
    Converter { name: "short", from: "a", to: "m", keeps: ["p", "q"] },
    Converter { name: "out", from: "a", to: "b", keeps: ["x", "p", "q"] },
    Converter { name: "back", from: "b", to: "m", keeps: ["x", "p", "q"] },
    Converter { name: "keep p", from: "m", to: "z", keeps: ["x", "p"] },
    Converter { name: "keep q", from: "m", to: "z", keeps: ["x", "q"] },
  ])

  // The formats are numbered as they're first mentioned: a, m, b and z.
  var budget = Budget.new(:unlimited)
  prospects = Prospects.new(network, 0, 3, [], edit budget)
  is_watched = List.filled(network.slots.size, false)
  problem = Problem { network, prospects, from: 0, to: 3, at_start: [], fields, is_watched }
  forecast = Forecast.new(problem, width, edit budget)
  start = problem.start(edit budget)
  (forecast.estimate(problem, 0, start.values, start.populated, edit budget), forecast.is_blurred)
}

const x = Field { name: "x" }
const p = Field { name: "p", importance: 5 }
const q = Field { name: "q", importance: 7 }

test "a forecast sees from the start that two fields exclude each other, if it's wide enough" {
  expect estimate_at_start([x, p, q], 2) == (Estimate { damage: 500, steps: 2 }, false)
  expect estimate_at_start([x, p, q], 1) == (Estimate { damage: 0, steps: 2 }, true)
}

test "ways that break a ceiling take no room in it, and their steps don't count" {
  capped = [x, p].map(field => Field { ..field, ceiling: 0 })
  expect estimate_at_start(capped + [q], 1) == (Estimate { damage: 700, steps: 3 }, false)
  expect estimate_at_start(capped + [Field { ..q, is_essential: true }], 1) == (none, false)
}

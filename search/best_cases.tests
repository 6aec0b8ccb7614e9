import ../converters { Coarsening, Converter }

test "each field has the best that any way brings it, in whatever order the formats are taken" {
  rounded = Coarsening { from: "y", to: "y", percent_lost: 10 }
  network = Network.new([
    Converter { name: "short", from: "a", to: "m", keeps: ["x"] },
    Converter { name: "out", from: "a", to: "b", coarsens: [rounded] },
    Converter { name: "again", from: "b", to: "b", coarsens: [rounded] },
    Converter { name: "back", from: "b", to: "m", coarsens: [rounded] },
    Converter { name: "last", from: "m", to: "z", keeps: ["x", "y"] },
  ])

  // The formats are numbered as they're first mentioned: a, m, b and z.
  var budget = Budget.new(:unlimited)
  prospects = Prospects.new(network, 0, 3, [], edit budget)
  start = Values.new([network.slot(0, "x"), network.slot(0, "y")])
  order: List<Format> = each([0, 2, 1, 3], [3, 1, 2, 0])
  best = best_cases(network, prospects, 0, start, order, edit budget)
  expect best[2].all.map(value => (value.field, value.percent_lost)) == [(1, 10)]
  expect best[3].all.map(value => (value.field, value.percent_lost)) == [(0, 0), (1, 20)]
}

import ../converters { Converter }

// The short way to m loses x, and the detour doesn't. From there, p or q has to go.
// The formats are numbered as they're first mentioned: a, m, b, z and end.
fn choice_of_rivals() -> Network {
  Network.new([
    Converter { name: "short", from: "a", to: "m", keeps: ["p", "q"] },
    Converter { name: "out", from: "a", to: "b", keeps: ["x", "p", "q"] },
    Converter { name: "back", from: "b", to: "m", keeps: ["x", "p", "q"] },
    Converter { name: "keep p", from: "m", to: "z", keeps: ["x", "p"] },
    Converter { name: "keep q", from: "m", to: "z", keeps: ["x", "q"] },
    Converter { name: "export", from: "z", to: "end", keeps: ["x", "p", "q"] },
  ])
}

fn estimate_at_start(fields: [Field], width: Size) -> (Estimate?, Bool) {
  network = choice_of_rivals()
  var budget = Budget.new(:unlimited)
  prospects = Prospects.new(network, 0, 3, [], edit budget)
  is_watched = List.filled(network.slots.size, false)
  problem = Problem { network, prospects, from: 0, to: 3, at_start: [], fields, is_watched }
  forecast = Forecast.new(problem, width, edit budget)
  start = problem.start(edit budget)
  (forecast.estimate(problem, 0, start.values, start.populated, edit budget), forecast.is_blurred)
}

const x = Field { name: "x" }
const p = Field { name: "p", importance: 5 }
const q = Field { name: "q", importance: 7 }

test "a forecast sees from the start that two fields exclude each other, if it's wide enough" {
  expect estimate_at_start([x, p, q], 2) == (Estimate { damage: 500, steps: 2 }, false)
  expect estimate_at_start([x, p, q], 1) == (Estimate { damage: 0, steps: 2 }, true)
}

test "ways that break a ceiling take no room in a forecast, and their steps don't count" {
  capped = [x, p].map(field => Field { ..field, ceiling: 0 })
  expect estimate_at_start(capped + [q], 1) == (Estimate { damage: 700, steps: 3 }, false)
  expect estimate_at_start(capped + [Field { ..q, is_essential: true }], 1) == (none, false)
}

// Returns where a search has got to after its first step, and the damage that it ends with.
fn progress_on(floors: [Int]) -> (Int, Int) {
  network = choice_of_rivals()
  var budget = Budget.new(:unlimited)
  prospects = Prospects.new(network, 0, 4, [], edit budget)
  is_watched = List.filled(network.slots.size, false)
  fields: List<Field> = [q, p, x]
  problem = Problem { network, prospects, from: 0, to: 4, at_start: [], fields, is_watched, floors }
  var search = Search.new(problem, none, edit budget)
  :paused(reached) = search.run(problem, none, 0, edit budget) else panic("it had no more time")
  :ended(some(best)) = search.run(problem, none, none, edit budget) else panic("there's a chain")
  (reached.damage, best.damage)
}

test "a floor under the first few fields shows their conflict early, and changes no damage" {
  expect progress_on([]) == (0, 500)
  expect progress_on([0, 0, 500]) == (500, 500)
}

// Runs a scout in very short turns. Returns its answer, and the fields that it ended by following.
fn scouted(network: Network, to: Format, fields: [Field]) -> (Chain?, List<Text>) {
  var budget = Budget.new(:unlimited)
  at_start = fields.filter_map(field => network.slot(0, field.name))
  prospects = Prospects.new(network, 0, to, at_start, edit budget)
  whole = Problem { network, prospects, from: 0, to, at_start, fields, is_watched: [] }
  var scout = Scout.new(whole, edit budget)
  loop {
    :ended(best) = scout.run(whole, 0, edit budget) else continue
    return (best, scout.shortlist.problem(whole).fields.map(field => field.name))
  }
}

test "a scout ends with the best chain for all of the fields" {
  (best, followed) = scouted(choice_of_rivals(), 4, [q, p, x])
  expect best == Chain { edges: [1, 2, 4, 5], damage: 500 }
  expect followed == ["q", "p", "x"]
}

test "a scout finds a conflict between essential fields without following the others" {
  essential = [q, p].map(field => Field { ..field, is_essential: true })
  expect scouted(choice_of_rivals(), 4, essential + [x]) == (none, ["q", "p"])
}

test "fields whose ceilings are broken get half of the next places on a scout's shortlist" {
  others = ["u", "v", "w"].map(name => Field { name })
  capped = [p, q].map(field => Field { ..field, ceiling: 0 })
  expect scouted(choice_of_rivals(), 4, others + [x] + capped) == (none, ["q", "u", "p", "v"])
}

test "a scout doesn't end with a chain that breaks a requirement" {
  network = Network.new([
    Converter { name: "keep x", from: "a", to: "m", keeps: ["x"] },
    Converter { name: "stamp", from: "a", to: "m", defaults: ["id"] },
    Converter { name: "strict", from: "m", to: "z", requires: ["id"], keeps: ["x"] },
  ])

  expect scouted(network, 2, [x]).0 == Chain { edges: [1, 2], damage: 100 }
}

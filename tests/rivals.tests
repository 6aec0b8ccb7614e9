// Rivals are fields that exclude each other, by their weight, by being essential or by their
// ceilings. They don't make the search try every way of harming the lesser fields, whatever else is
// in the catalog and the record. webs.tests shows the same of a web of formats.

import random
import routes { Catalog, Coarsening, Converter, Field, Loss, WorkLimit }
import ./catalogs { detours, rounding_detours }
import ./orders { in_any_order }
import ./questions { Question, link, numbered, size_and_damage, tenth_of_default }

// Each is several times the work that its tests need. A search that tried every way of harming
// thirty lesser fields would run out of it at once, however fast the machine.
const tight: WorkLimit = :at_most(20_000_000)
const modest: WorkLimit = :at_most(100_000_000)

const p_and_q: List<Text> = ["p", "q"]
const xs = numbered("x", 30)

fn rounding() -> Question { rounding_detours(30, p_and_q, 1_000) }

test "weighty rivals don't make the search weigh the lesser fields" {
  question = detours(30)
  route = question.ask(tight)
  expect size_and_damage(route) == (62, 100_000)
  expect route.outcomes[..30].all(outcome => outcome.fate == :kept)
  expect question.ask().steps == route.steps
}

test "weighty rivals are found whatever the fields' importances and order are" (seed: u64) {
  var rng = random.new(seed), question = detours(30)
  for edit field in question.fields[..30] { field.importance = u32(1 + rng.below(9)) }
  for edit field in question.fields[30..] { field.importance = u32(10 + rng.below(1_000)) }
  lighter = min(question.fields[30].importance, question.fields[31].importance)
  rng.shuffle(edit question.fields)
  expect size_and_damage(question.ask(tight)) == (62, Int(lighter) * 100)
}

test "weighty rivals don't make the search weigh lesser fields that have ceilings" {
  question = rounding().with_ceiling(each(0, 9, 10, 99), xs)
  expect size_and_damage(question.ask(tight)) == (62, 100_000)
}

// The rivals are listed last and are no more important than the others, some of which may have
// ceilings too.
fn with_trifles(rivals: [Text]) -> Question {
  rounding_detours(30, rivals, u32(each(0, 1))).with_ceiling(99, numbered("x", each(0, 2)))
}

test "a conflict between ceilings is found without weighing the other fields" {
  rivals = numbered("id", each(2, 5))
  expect with_trifles(rivals).with_ceiling(50, rivals).ask(tight) fails :ceilings_conflict
}

test "a weighty loss that a ceiling on a trifle forces is found without weighing the other fields" {
  var question = with_trifles(["id", "p"]).with_ceiling(50, ["id"])
  question.fields[31].importance = 1_000
  expect size_and_damage(question.ask(tight)) == (62, 100_000)
}

test "the default limit is enough for rivals in a record of 30,000 fields" {
  set_time_limit(120s)
  question = detours(30).with_bystanders(numbered("e", 29_968), 1)
  expect size_and_damage(question.ask()) == (62, 100_000)
}

// There are 2^30 ways through, and no two of them keep the same small fields.
test "a conflict between essential fields is found without weighing the others" {
  stages = catalogs.forced_choices(30).with_bystanders(p_and_q, 1).with_essential(p_and_q)
  exports = p_and_q.map(rival => link("s30", "end", stages.names(), [rival]))
  fields = stages.fields[2..] + stages.fields[..2]
  question = Question { ..stages.with_converters(exports), to: "end", fields }
  expect question.ask() fails :essentials_conflict
}

test "a quick export of the rivals is taken if it does less damage" {
  quick = detours(30).with_export(p_and_q)
  question = each(quick, quick.with_essential(p_and_q), quick.with_importance(30, p_and_q))
  expect size_and_damage(in_any_order(question).ask(modest)) == (1, 3_000)
}

test "a quick export of the rivals isn't taken if it does more damage" {
  question = detours(30).with_export(p_and_q).with_importance(29, p_and_q)
  expect size_and_damage(in_any_order(question).ask(modest)) == (62, 2_900)
}

test "a quick export of the rivals may keep some of the lesser fields" {
  question = detours(30).with_export(p_and_q + xs[..24])
  expect size_and_damage(in_any_order(question).ask(modest)) == (1, 600)
}

test "a few small fields may be lost along with each rival" {
  ys = numbered("y", 4)
  zs = numbered("z", 4)
  var question =
    detours(30).with_bystanders(ys + zs, 1).with_companions("p", ys).with_companions("q", zs)
  question.fields = question.fields[8..] + question.fields[..8]
  expect size_and_damage(in_any_order(question).ask(modest)) == (62, 100_400)
}

test "fields that every converter keeps don't hide the rivals" {
  question = each(
    detours(30).with_bystanders(numbered("e", 20), 1).with_essential(numbered("e", 20)),
    detours(30).with_bystanders(numbered("e", 30), 1_000),
    rounding().with_bystanders(numbered("e", 6), 1_000).with_ceiling(99, xs),
  )

  expect size_and_damage(in_any_order(question).ask(modest)) == (62, 100_000)
}

test "rivals are found if the lesser fields are essential" {
  route = in_any_order(rounding().with_essential(xs)).ask(modest)
  expect size_and_damage(route) == (62, 100_000)
  expect xs.all(name => route.fate(name) == :kept)
}

test "two ceilings that conflict are found among many" {
  question = rounding().with_importance(1, p_and_q).with_every_ceiling(50)
  expect in_any_order(question).ask(modest) fails :ceilings_conflict
}

test "a ceiling that forces a weighty loss is found among many" {
  question = rounding().with_importance(1, ["p"]).with_ceiling(50, xs + ["p"])
  route = in_any_order(question).ask(modest)
  expect size_and_damage(route) == (62, 100_000)
  expect route.fate("p") == :kept and route.fate("q") == :lost(60)
}

test "a stricter twin of a converter doesn't hide the rivals" {
  twin = Converter { ..link("t", "end", xs + p_and_q), name: "strict", requires: xs }
  (importance, steps) = each((1, 62), (0, 32))
  question = detours(30).with_converters([twin]).with_importance(u32(importance), xs)
  expect size_and_damage(in_any_order(question).ask(modest)) == (steps, 100_000)
}

test "the lesser fields may be lost along with the rivals, so that their detours are in vain" {
  question = detours(30).with_companions("p", xs[..15]).with_companions("q", xs[15..])
  expect size_and_damage(in_any_order(question).ask(modest)) == (47, 101_500)
}

test "rivals are found if they're no weightier than the rest" {
  question = rounding().with_importance(1, p_and_q)
  expect size_and_damage(in_any_order(question).ask(modest)) == (62, 100)
}

test "several separate pairs of rivals are found" {
  question = detours(30).with_rival_pairs(3)
  expect size_and_damage(in_any_order(question).ask(modest)) == (67, 400_000)
}

test "thirty ceilings that only conflict all together are found" {
  expect in_any_order(catalogs.rival_ceilings(30)).ask(modest) fails :ceilings_conflict
}

test "rivals are found if they only exclude each other because of a requirement" {
  all = xs + p_and_q
  question = detours(30).with_converters([
    Converter { ..link("s30", "t", all), requires: ["key"] },
    Converter { ..link("s30", "s30", all, p_and_q), defaults: ["key"] },
  ])

  expect size_and_damage(in_any_order(question).ask(modest)) == (62, 100_000)
}

// These stages can harm the lesser fields in a billion ways, of which none is better than another.
test "rivals are found if there are too many ways of harming the lesser fields to list" {
  hard = catalogs.forced_choices(30).with_rival_pairs(1)
  rivals = numbered("rival ", 2)
  question = hard.with_converters([link("s0", "pair 1", rivals)])
  expect size_and_damage(in_any_order(question).ask(modest)) == (2, 6_000)
  expect hard.with_ceiling(99, rivals).ask(modest) fails :ceilings_conflict
}

test "rivals are found if there are too many ways of rounding essential fields to list" {
  lesser = numbered("x", 60)
  rounded = lesser.map(name => Coarsening { from: name, to: name, percent_lost: 10 })
  var converters = catalogs.forced_choices(30).catalog.converters
  for at, edit converter in converters { converter.coarsens.push(rounded[at]) }
  hard = Question {
    ..catalogs.forced_choices(30),
    catalog: Catalog.new(converters),
  }.with_essential(lesser).with_rival_pairs(1)

  quick = Converter { ..link("s0", "pair 1", numbered("rival ", 2)), coarsens: rounded }
  question = hard.with_converters([quick])
  expect size_and_damage(in_any_order(question).ask(modest)) == (2, 600)
}

// One way through the rivals, which loses one of them and some other fields along with it.
data Sacrifice { rival: Text, companions: List<Text> }

// A question like detours(30), with all that's needed to work out its answer by hand.
data Plan {
  fields: List<Field>,

  // The field that each stage's short way loses, and those that it can round by 10% instead.
  staged: List<Text>,
  roundable: List<Text>,

  // The rivals are met after this many stages.
  sacrifices: List<Sacrifice>,
  rivals_at: Size,

  // What a converter straight to the target keeps, if there is one.
  exported: List<Text>?,
}

// Each draw takes a share of its own, from none of them to all.
fn some_of(edit rng: random.Rng, names: [Text]) -> List<Text> {
  share = rng.below(5)
  names.filter(_ => rng.below(4) < share)
}

fn random_plan(edit rng: random.Rng) -> Plan {
  staged = numbered("x", 24 + rng.below(12))
  rivals = numbered("rival ", 2 + rng.below(3))
  others = staged + numbered("e", rng.below(30))
  companions = if rng.below(2) == 0 { some_of(edit rng, others) } else { [] }
  sacrifices = rivals.map(rival => Sacrifice { rival, companions: some_of(edit rng, companions) })

  // Most fields that have to get through are never lost with a rival, so that there's a route.
  safe = others.filter(name => not companions.has(name))
  essential = some_of(edit rng, safe)
    + if rng.below(4) == 0 { some_of(edit rng, rivals) } else { [] }
  capped = some_of(edit rng, safe) + if rng.below(3) == 0 { some_of(edit rng, rivals) } else { [] }
  trifles = some_of(edit rng, others)
  weighty = some_of(edit rng, others) + if rng.below(4) > 0 { rivals } else { [] }
  fields = (others + rivals).map(name => {
    usual = if weighty.has(name) { 1_000 } else { 1 }
    Field {
      name,
      importance: if trifles.has(name) { 0 } else { u32(usual + rng.below(4) / 3) },
      is_essential: essential.has(name),
      ceiling: if capped.has(name) { Loss(rng.below(100)) } else { none },
    }
  })

  Plan {
    fields,
    staged,
    roundable: some_of(edit rng, staged),
    sacrifices,
    rivals_at: if rng.below(2) == 0 { staged.size } else { rng.below(staged.size) },
    exported: if rng.below(2) == 0 { rivals + some_of(edit rng, others) } else { none },
  }
}

fn Plan.converters(self) -> List<Converter> {
  all = @fields.map(field => field.name)
  var converters: List<Converter> = [link("s{@staged.size + 1}", "end", all)]
  for at, name in @staged {
    stage = if at < @rivals_at { at } else { at + 1 }
    short = link("s{stage}", "s{stage + 1}", all, [name])
    converters.extend([short, link(short.from, "m{stage}", all), link("m{stage}", short.to, all)])
    if @roundable.has(name) {
      rounded = Coarsening { from: name, to: name, percent_lost: 10 }
      converters.push(Converter { ..short, name: "round {name}", coarsens: [rounded] })
    }
  }

  for each in @sacrifices {
    converters.push(link("s{@rivals_at}", "s{@rivals_at + 1}", all, each.companions + [each.rival]))
  }

  if @exported is some(keeps) { converters.push(link("s0", "end", keeps)) }
  converters
}

// Adds converters that can't improve any route: stricter twins, and ways back.
fn with_clutter(edit rng: random.Rng, plan: Plan, converters: [Converter]) -> List<Converter> {
  all = plan.fields.map(field => field.name)
  var clutter = List<Converter>()
  for at in 0..rng.below(4) {
    original = converters[if rng.below(2) == 0 { 0 } else { rng.below(converters.size) }]
    clutter.push(Converter { ..original, name: "strict {at}", requires: some_of(edit rng, all) })
  }

  for at in 0..rng.below(2) * rng.below(20) {
    stage = rng.below(plan.staged.size + 1)
    back = link("s{stage + 1}", "s{rng.below(stage + 1)}", all, [all[rng.below(all.size)]])
    clutter.push(Converter { ..back, name: "back {at}" })
  }

  clutter + converters
}

// Returns none if these fields can't all be lost.
fn Plan.damage_of_losing(self, lost: [Text]) -> Int? {
  gone = @fields.filter(field => lost.has(field.name))
  if gone.any(field => field.is_essential or field.ceiling is not none) { return none }
  gone.sum(field => 100 * Int(field.importance))
}

// A stage takes one step if that's allowed and does no more damage, and otherwise two.
fn Plan.steps_when_losing(self, lost: [Text]) -> Int {
  2 + @fields.filter(field => @staged.has(field.name)).sum(field => {
    may_lose = not field.is_essential and field.ceiling is none
    may_round = @roundable.has(field.name) and (field.ceiling else 99) >= 10
    is_short = lost.has(field.name) or (field.importance == 0 and (may_lose or may_round))
    if is_short { 1 } else { 2 }
  })
}

// The least damage and then the fewest steps, or none if there's no route.
fn Plan.best(self) -> (Int, Int)? {
  var routes = List<(Int, Int)>()
  for each in @sacrifices {
    lost = each.companions + [each.rival]
    if @damage_of_losing(lost) is some(damage) { routes.push((damage, @steps_when_losing(lost))) }
  }

  if @exported is some(keeps) {
    lost = @fields.map(field => field.name).filter(name => not keeps.has(name))
    if @damage_of_losing(lost) is some(damage) { routes.push((damage, 1)) }
  }

  routes.min()
}

test "a random question with rivals gets its best route, or is told of the conflict" (seed: u64) {
  set_time_limit(120s)
  var rng = random.new(seed)
  plan = random_plan(edit rng)
  catalog = Catalog.new(with_clutter(edit rng, plan, plan.converters()))
  listed = Question { catalog, from: "s0", to: "end", fields: plan.fields }
  question = if rng.below(2) == 0 { listed } else { listed.shuffled(edit rng) }
  if plan.best() is some(best) {
    route = question.ask(tenth_of_default)
    expect (route.damage, route.steps.size) == best
  } else {
    expect question.ask(tenth_of_default) fails :essentials_conflict | :ceilings_conflict
  }
}

// Compares the package with a model that's written from the spec. The model moves a record through
// the converters in every possible way, and shares no code with the package.

import random
import routes { Catalog, Coarsening, Converter, Copying, Field, NoRoute, Place, Route, WorkLimit }
import ./catalogs
import ./questions
import ./webs

// Each value in a record is one of the original fields or, with no origin, a default.
data Value { name: Text, origin: Text?, percent_lost: Int = 0 }
data Record { format: Text, values: List<Value> }

data Question { converters: List<Converter>, from: Text, to: Text, fields: List<Field> }

fn original(question: Question) -> Record {
  values = question.fields.map(field => Value { name: field.name, origin: field.name })
  Record { format: question.from, values }
}

fn Record.has(self, name: Str) -> Bool { @values.any(value => value.name == name) }

// The field's best value.
fn Record.value_from(self, field: Field) -> Value? {
  try @values.filter(value => value.origin == field.name).min_by(value => value.percent_lost)
}

fn Value.worn(self, name: Str, percent_lost: Int) -> Value {
  sum = if @origin is none { 0 } else { @percent_lost + percent_lost }
  Value { name, origin: @origin, percent_lost: min(sum, 99) }
}

fn converted(record: Record, converter: Converter) -> Record? {
  if converter.from != record.format { return none }
  if converter.requires.any(name => not record.has(name)) { return none }
  var next = Record { format: converter.to, values: [] }
  for value in record.values {
    if converter.keeps.has(value.name) { next.values.push_unique(value) }
    for (from, to) in converter.renames {
      if from == value.name { next.values.push_unique(Value { ..value, name: to }) }
    }

    for each in converter.coarsens {
      if each.from == value.name {
        next.values.push_unique(value.worn(each.to, each.percent_lost))
      }
    }

    for each in converter.copies {
      if each.from == value.name {
        next.values.push_unique(value.worn(each.to, each.percent_lost))
      }
    }
  }

  for name in converter.defaults {
    if not next.has(name) { next.values.push(Value { name, origin: none }) }
  }

  next.values.sort_by(value => (value.name[..], value.origin else "", value.percent_lost))

  // Where two values of one field meet, the better is what that name holds of it.
  next.values.dedup_by(value => (copy value.name, copy value.origin))
  next
}

// Every record that the converters can make in the target format, with the fewest steps it takes.
fn all_results(question: Question) -> List<(Record, Int)> {
  var steps_to = Map.of_pairs([(original(question), 0)]), at = 0
  while at < steps_to.size {
    for converter in question.converters {
      next = converted(steps_to.key_at(at), converter) else continue
      if not steps_to.has(next) { steps_to[next] = steps_to.value_at(at) + 1 }
    }

    at += 1
  }

  steps_to.into_list().filter(((record, _)) => record.format == question.to)
}

fn damage(record: Record, fields: [Field]) -> Int {
  fields.sum(field => Int(field.importance) * (record.value_from(field)?.percent_lost else 100))
}

fn has_essentials(record: Record, fields: [Field]) -> Bool {
  fields.all(field => not field.is_essential or record.value_from(field) is not none)
}

fn meets_ceilings(record: Record, fields: [Field]) -> Bool {
  fields.all(field => {
    ceiling = field.ceiling else return true
    record.value_from(field) is some(best) and best.percent_lost <= ceiling
  })
}

fn is_allowed(record: Record, fields: [Field]) -> Bool {
  has_essentials(record, fields) and meets_ceilings(record, fields)
}

fn obstacle(question: Question, results: [Record]) -> NoRoute {
  for format in [question.from, question.to] {
    if not question.converters.any(each => each.from == format or each.to == format) {
      return :unknown_format(format)
    }
  }

  bare =
    question.converters.map(each => Converter { name: each.name, from: each.from, to: each.to })
  if all_results(Question { ..question, converters: bare }).is_empty() { return :not_connected }
  if results.is_empty() { return :requirements_unmet }
  for field in question.fields {
    if results.all(record => not has_essentials(record, [field])) {
      return :essential_lost(field.name)
    }
  }

  if results.all(record => not has_essentials(record, question.fields)) {
    return :essentials_conflict
  }

  for field in question.fields {
    if results.all(record => not meets_ceilings(record, [field])) {
      return :over_ceiling(field.name)
    }
  }

  :ceilings_conflict
}

fn places_of(record: Record, field: Field) -> List<Place> {
  own = record.values.filter(value => value.origin == field.name)

  // A record's values are already in the order of their names.
  in_order =
    own.filter(value => value.name == field.name) + own.filter(value => value.name != field.name)
  in_order
    .sorted_by(value => value.percent_lost)
    .map(value => Place { name: value.name, percent_lost: value.percent_lost })
}

// Takes the record along the route, and checks all that the route says about it.
fn check_report(question: Question, route: Route) {
  var record = original(question), lost_at = Map<Text, Int>()
  for at, step in route.steps {
    expect question.converters.has(step)
    record = converted(record, step) else panic("the step can't take the record")
    for field in question.fields {
      if record.value_from(field) is none { _ = lost_at.get_or_insert(field.name, at) }
    }
  }

  expect record.format == question.to and is_allowed(record, question.fields)
  expect route.damage == damage(record, question.fields)
  expect route.outcomes.map(outcome => outcome.field) == question.fields
  expect route.places == question.fields.map(field => places_of(record, field))
  for at, outcome in route.outcomes {
    origin = outcome.field.name
    first = route.places[at].first()
      .map(place => Value { name: place.name, origin, percent_lost: place.percent_lost })
    match outcome.fate {
      :kept => expect first == Value { name: origin, origin }
      :renamed(name) => expect name != origin and first == Value { name, origin }
      :coarsened(name, percent_lost) => expect first == Value { name, origin, percent_lost }
      :lost(step) => expect lost_at.get(origin) == step
    }
  }

  own = record.values.filter(value => value.origin is not none).map(value => value.name)
  expect route.defaulted.sorted()
    == record.values.map(value => value.name).filter(name => not own.has(name))
}

// Returns the route, once it has been checked.
fn compare(question: Question) -> Route? {
  results = all_results(question)
  best = results
    .filter(((record, _)) => is_allowed(record, question.fields))
    .map(((record, steps)) => (damage(record, question.fields), steps))
    .min()

  catalog = Catalog.new(question.converters)
  route = catalog.find_route(question.from, question.to, question.fields) catch refusal {
    expect best is none
    expect refusal == obstacle(question, results.map(((record, _)) => record))
    return none
  }

  expect best == (route.damage, route.steps.size)
  check_report(question, route)
  route
}

// Few names and few sizes of coarsening, so that converters interact and routes often tie.
const names: List<Text> = ["p", "q", "r", "s"]

fn random_converter(edit rng: random.Rng, name: Str, from: Int, to: Int) -> Converter {
  var converter = Converter { name, from: "f{from}", to: "f{to}" }, targets = names
  if rng.below(3) == 0 { rng.shuffle(edit targets) }
  var merged: Text? = none
  for at, source in names {
    match rng.below(10) {
      0 => converter.loses.push(source)
      1 => {}
      2 | 3 => {
        target = if rng.below(2) == 0 { merged else targets[at] } else { targets[at] }
        percent_lost = if rng.below(2) == 0 { 33 } else { 66 }
        converter.coarsens.push(Coarsening { from: source, to: target, percent_lost })
        merged = target
      }
      else => if targets[at] == source {
        converter.keeps.push(source)
      } else {
        converter.renames.push((source, targets[at]))
      }
    }

    if rng.below(8) == 0 { converter.requires.push(source) }
    if rng.below(8) == 0 { converter.defaults.push(source) }
  }

  converter
}

// Most converters join neighbors in a row of formats, so that routes are several steps long.
fn random_question(seed: u64) -> Question {
  var rng = random.new(seed), converters = List<Converter>(), fields = List<Field>()
  last = 1 + rng.below(4)
  for index in 0..2 + rng.below(4 * last + 2) {
    from = rng.below(last + 1)
    to = if rng.below(3) == 0 { rng.below(last + 1) } else { (from + 1) % (last + 1) }
    converters.push(random_converter(edit rng, "c{index}", from, to))
  }

  for name in names {
    if rng.below(4) == 0 { continue }
    fields.push(Field { name, importance: u32(rng.below(4)), is_essential: rng.below(6) == 0 })
  }

  Question { converters, from: "f0", to: "f{last}", fields }
}

test "the route is as good as any that the model can find" (seed: u64) {
  set_time_limit(300s)  // On about one seed in a thousand, the model has 100,000 records to try.
  _ = compare(random_question(seed))
}

test "the model agrees on many fixed questions, which include the awkward kinds" {
  set_time_limit(120s)
  found = List.filled_by(1500, seed => seed).filter_map(seed => compare(random_question(u64(seed))))
  expect 500 < found.size < 1250
  expect found.count(route => route.steps.size >= 4) > 50
  expect found.count(route => Set.of(route.steps.map(step => step.from)).size < route.steps.size)
    > 25
  expect found.count(route => not route.defaulted.is_empty()) > 100
}

// The wide questions have any coarsening, importances of every size, and at times more fields than
// the search has bits to tell them apart by. Their converters only lead forward, since the model
// would otherwise go round each cycle once for each percentage.
fn wide_question(seed: u64) -> Question {
  var rng = random.new(seed), converters = List<Converter>(), fields = List<Field>()
  count = if rng.below(8) == 0 { 65 + rng.below(10) } else { 5 + rng.below(10) }
  all = List.filled_by(count, index => "n{index}")
  last = 2 + rng.below(3)
  for from in 0..last {
    for index in 0..2 + rng.below(2) {
      to = if rng.below(6) == 0 { min(from + 2, last) } else { from + 1 }
      plain = Converter { name: "c{from}.{index}", from: "f{from}", to: "f{to}" }
      converters.push(with_random_rules(edit rng, plain, all))
    }
  }

  // Importances that are nearly equal make for close decisions.
  usual = rng.below(1 << (1 + rng.below(32)))
  for name in all {
    if rng.below(count) == 0 { continue }
    importance = if rng.below(3) == 0 { rng.below(usual + 1) } else { max(usual - rng.below(3), 0) }
    fields.push(Field { name, importance: u32(importance), is_essential: rng.below(count) == 0 })
  }

  Question { converters, from: "f0", to: "f{last}", fields }
}

// However many fields there are, it harms about three.
fn with_random_rules(edit rng: random.Rng, take plain: Converter, all: [Text]) -> Converter {
  var converter = plain, targets = copy all
  targets.swap(rng.below(all.size), rng.below(all.size))
  for at, from in all {
    to = targets[at]
    match rng.below(all.size) {
      0 => converter.loses.push(from)
      1 | 2 => converter.coarsens.push(Coarsening { from, to, percent_lost: 1 + rng.below(99) })
      else => if from == to {
        converter.keeps.push(from)
      } else {
        converter.renames.push((from, to))
      }
    }

    if rng.below(all.size) == 0 { converter.requires.push(from) }
    if rng.below(all.size) == 0 { converter.defaults.push(from) }
  }

  converter
}

test "the route is as good as the model's for a wide record" (seed: u64) {
  _ = compare(wide_question(seed))
}

test "the model agrees on many fixed wide questions, which reach the extremes" {
  set_time_limit(120s)
  found = List.filled_by(400, seed => seed).filter_map(seed => compare(wide_question(u64(seed))))
  expect 250 < found.size < 390
  expect found.count(route => route.outcomes.size > 64) > 20
  expect found.count(route => route.damage > u32.max_value()) > 20
  expect found.count(route => route.outcomes.any(each => each.fate is :coarsened(_, 99))) > 20
}

// Gives each converter a few copies, among the names that it has, and turns some rules into splits.
fn with_copies(edit rng: random.Rng, take question: Question, percents: [Int]) -> Question {
  for edit converter in question.converters {
    all = converter.keeps
      + converter.loses
      + converter.defaults
      + converter.coarsens.map(each => each.to)
      + converter.renames.map(((_, to)) => to)
    if all.is_empty() { continue }
    if rng.below(3) == 0 { _ = converter.keeps.pop() }
    for _ in 0..rng.below(2 * all.size + 2) {
      from = all[rng.below(all.size)]
      to = all[rng.below(all.size)]
      converter.copies.push(Copying { from, to, percent_lost: percents[rng.below(percents.size)] })
      _ = Catalog.new([converter]) catch _ { _ = converter.copies.pop() }
    }
  }

  question
}

// Those with cycles have at most two fields, since the model tries every spread of their values.
fn copying_question(seed: u64) -> Question {
  var rng = random.new(~seed)
  if seed % 2 == 0 {
    var question = random_question(seed)
    rng.shuffle(edit question.fields)
    question.fields.truncate(2)
    return with_copies(edit rng, question, [0, 0, 33, 66])
  }

  // Dropping rules leaves free names for the copies to go to, and fields that rely on them.
  var question = wide_question(seed)
  for edit converter in question.converters {
    for _ in 0..3 {
      if converter.keeps.is_empty() { break }
      converter.defaults.push(converter.keeps.swap_remove(rng.below(converter.keeps.size)))
    }
  }

  with_copies(edit rng, question, [0, 0, 1, 1 + rng.below(99), 1 + rng.below(99), 99])
}

test "the route is as good as the model's when converters make copies" (seed: u64) {
  set_time_limit(300s)
  _ = compare(copying_question(seed))
}

test "the model agrees on many fixed questions whose answers often turn on their copies" {
  set_time_limit(120s)
  var spread = 0, changed = 0, refused = 0
  for seed in 0..1200 {
    var question = copying_question(u64(seed))
    route = compare(question) else {
      refused += 1
      continue
    }

    if route.places.any(places => places.size > 2) { spread += 1 }
    for edit converter in question.converters { converter.copies.clear() }
    if compare(question)?.steps.map(step => step.name) != route.steps.map(step => step.name) {
      changed += 1
    }
  }

  expect spread > 250 and changed > 250 and 200 < refused < 500
}

fn plain_question(seed: u64) -> Question {
  if seed % 2 == 0 { random_question(seed) } else { wide_question(seed) }
}

// What each field loses on some route, which is the best for other importances.
fn some_losses(edit rng: random.Rng, question: Question) -> List<Int> {
  fields = question.fields.map(field => Field { name: field.name, importance: u32(rng.below(2)) })
  route = Catalog.new(question.converters).find_route(question.from, question.to, fields) catch _ {
    return fields.map(_ => 100)
  }

  route.outcomes.map(outcome => outcome.fate.percent_lost())
}

// A ceiling is usually just what its field loses on some route, or one less, since those are the
// ones that decide. Most come from the same route, so that they can be met together.
fn ceiling_question(seed: u64) -> Question {
  var rng = random.new(seed ^ 0xce11)
  var question = if rng.below(3) == 0 { copying_question(seed) } else { plain_question(seed) }
  usual = some_losses(edit rng, question)
  other = some_losses(edit rng, question)
  one_in = 1 + rng.below(3)
  for at, edit field in question.fields {
    if rng.below(one_in) > 0 { continue }
    lost = if rng.below(usual.size) == 0 { max(other[at] - rng.below(2), 0) } else { usual[at] }
    if lost < 100 { field.ceiling = lost }
    if rng.below(4) == 0 { field.importance = 0 }
  }

  question
}

test "the route is as good as the model's when fields have ceilings" (seed: u64) {
  set_time_limit(300s)
  _ = compare(ceiling_question(seed))
}

test "the model agrees on many fixed questions whose answers often turn on their ceilings" {
  set_time_limit(120s)
  var changed = 0, exact = 0, over = 0, conflicts = 0
  for seed in 0..1200 {
    var question = ceiling_question(u64(seed))
    catalog = Catalog.new(question.converters)
    route = compare(question) else {
      refused = answer(catalog, question, :unlimited)
      if refused is :refusal(:over_ceiling(_)) { over += 1 }
      if refused is :refusal(:ceilings_conflict) { conflicts += 1 }
      continue
    }

    if route.outcomes.any(each => each.fate is :coarsened(_, lost) and each.field.ceiling == lost) {
      exact += 1
    }

    for edit field in question.fields { field.ceiling = none }
    if catalog.find_route(question.from, question.to, question.fields).damage < route.damage {
      changed += 1
    }
  }

  expect changed > 100 and exact > 250 and over > 30 and conflicts > 60
}

test "a converter's later twin is never used, and the same question gets the same route" (
  seed: u64,
) {
  question = each(plain_question(seed), copying_question(seed), ceiling_question(seed))
  twins = question.converters.map(each => Converter { ..each, name: "twin of {each.name}" })
  all = question.converters + twins.reversed()
  route = Catalog.new(all).find_route(question.from, question.to, question.fields) catch _ {
    return
  }

  expect route.steps.all(step => question.converters.has(step))
  expect Catalog.new(all).find_route(question.from, question.to, question.fields).steps
    == route.steps
}

// The same question, after a hard one that has nothing to do with it. Whatever gets the search past
// that one then has to be right about all the rest.
fn behind(front: questions.Question, question: Question) -> Question {
  own = question.fields.map(field => field.name)
  converters = front.with_bystanders(own, 0).catalog.converters
    + [questions.link(front.to, question.from, own + front.names())]
    + question.converters.map(each => Converter { ..each, keeps: each.keeps + front.names() })
  Question { ..question, converters, from: front.from, fields: question.fields + front.fields }
}

// The hard question's own route has this much damage, and this many steps.
fn compare_behind(front: questions.Question, least_damage: Int, steps: Int, question: Question) {
  longer = behind(front, question)
  twins = longer.converters.map(each => Converter { ..each, name: "twin of {each.name}" })
  catalog = Catalog.new(longer.converters + twins)
  route = compare(question) else {
    refusal = answer(Catalog.new(question.converters), question, :unlimited)
    if refusal is :refusal(:unknown_format(_)) { return }
    expect answer(catalog, longer, :unlimited) == refusal
    return
  }

  found = catalog.find_route(longer.from, longer.to, longer.fields)
  expect found.damage == least_damage + route.damage
  expect found.steps.size == steps + 1 + route.steps.size
  check_report(longer, found)
}

test "the route is as good as the model's when the search needs a forecast" (seed: u64) {
  set_time_limit(300s)
  question = each(plain_question(seed), copying_question(seed), ceiling_question(seed))
  compare_behind(catalogs.rounding_detours(10, ["left", "right"], 1_000), 100_000, 22, question)
}

test "the route is as good as the model's when the search needs a scout" {
  set_time_limit(300s)
  web = webs.web(4, 19).with_importance(1_000, webs.the_four)

  // Its formats and converters mustn't share names with the question's.
  converters = web.catalog.converters.map(each => Converter {
    ..each,
    name: "web {each.name}",
    from: "web {each.from}",
    to: "web {each.to}",
  })

  front = questions.Question {
    ..web,
    catalog: Catalog.new(converters),
    from: "web f0",
    to: "web f19",
  }

  for seed in 0..150 {
    compare_behind(front, 32_220, 4, ceiling_question(u64(seed)))
  }
}

type Answer = steps(List<Converter>) | refusal(NoRoute)

fn answer(catalog: Catalog, question: Question, limit: WorkLimit) -> Answer {
  route = catalog.find_route(question.from, question.to, question.fields, limit) catch refusal {
    return :refusal(refusal)
  }

  :steps(route.steps)
}

// The limits are close enough together to stop the call in each part of its work.
test "a call gives up below some limit, and from there on answers as it does with none" (
  seed: u64,
) {
  question = each(plain_question(seed), copying_question(seed), ceiling_question(seed))
  catalog = Catalog.new(question.converters)
  unlimited = answer(catalog, question, :unlimited)
  expect unlimited != :refusal(:gave_up)

  var limit = 0
  while answer(catalog, question, :at_most(limit)) == :refusal(:gave_up) { limit += 1 + limit / 16 }
  for higher in [limit, limit + 1, limit + limit / 16, 2 * limit, routes.default_work_limit] {
    expect answer(catalog, question, :at_most(higher)) == unlimited
  }

  expect (limit == 0) == (unlimited is :refusal(:unknown_format(_) | :not_connected))
}

// Checks that the time for a question grows in step with the record, where there's little to
// choose. One wide record may only take a few times as long as many narrow ones that have as many
// fields between them, so the machine's own speed doesn't matter.

import routes { Catalog, Coarsening, Converter, Copying, Field, Loss, NoRoute }
import tasks

const narrow = 1_000
const wide = 64_000

// Caches alone can make the wide record twice as slow.
const slack = 6

// What each converter does with the fields.
type Rule = keeps | renames | coarsens | merges | splits | fans_out | loses | ignores

// What else is said about the fields.
type Role = plain | essential | capped | required | defaulted

type Obstacle = duplicate | unknown_format | gap | requirement | loss | conflict | ceiling

data Question { converters: List<Converter>, fields: List<Field>, refusal: NoRoute? = none }

fn field_names(width: Size) -> List<Text> { List.filled_by(width, index => "field {index}") }

fn converter(name: Str, from: Str, to: Str, rule: Rule, names: [Text]) -> Converter {
  var result = Converter { name, from, to }
  for at, field in names {
    match rule {
      :keeps => result.keeps.push(field)
      :renames => result.renames.push((field, names[names.size - 1 - at]))
      :coarsens => result.coarsens.push(Coarsening { from: field, to: field, percent_lost: 10 })
      :merges => result.coarsens.push(Coarsening { from: field, to: names[0], percent_lost: 10 })
      :splits => for half in [field, "more of {field}"] {
        result.copies.push(Copying { from: field, to: half, percent_lost: 10 })
      }
      :fans_out => {
        result.keeps.push(field)
        result.copies.push(Copying { from: names[0], to: "copy {at}" })
      }
      :loses => result.loses.push(field)
      :ignores => {}
    }
  }

  result
}

// The first step has a way that keeps every field, and the second follows the rule.
fn with_a_route(rule: Rule, role: Role, width: Size) -> Question {
  names = field_names(width)
  var converters: List<Converter> = [
    converter("first", "a", "m", rule, names),
    converter("first, intact", "a", "m", :keeps, names),
    converter("second", "m", "z", rule, names),
  ]

  if role == :required { converters[2].requires = names }
  if role == :defaulted { converters[2].defaults = names }
  is_essential = role == :essential and rule is not :loses | :ignores

  // Where the rule costs 10%, only the intact way is within this.
  ceiling: Loss? = if role == :capped and rule is not :loses | :ignores { 10 } else { none }
  Question { converters, fields: names.map(name => Field { name, is_essential, ceiling }) }
}

// Every field is essential or has a ceiling, and where the obstacle concerns one field, that's the
// last.
fn with_no_route(rule: Rule, obstacle: Obstacle, width: Size) -> Question {
  names = field_names(width)
  last = names[width - 1]
  var fields = names.map(name => Field { name, is_essential: true })
  var converters: List<Converter> = [
    converter("first", "a", "m", :keeps, names),
    converter("second", "m", "z", rule, names[..width - 1]),
  ]

  refusal: NoRoute = match obstacle {
    :duplicate => {
      fields.push(Field { name: last })
      :duplicate_field(last)
    }
    :unknown_format => {
      converters[1].to = "y"
      :unknown_format("z")
    }
    :gap => {
      converters[1].from = "n"
      :not_connected
    }
    :requirement => {
      converters[1].requires = names
      converters[1].requires.push("absent")
      :requirements_unmet
    }
    :loss => :essential_lost(last)
    :conflict => {
      converters.push(converter("second, the other way", "m", "z", rule, names[1..]))
      :essentials_conflict
    }
    :ceiling => {
      fields = names.map(name => Field { name, ceiling: 10 })
      :over_ceiling(last)
    }
  }

  Question { converters, fields, refusal }
}

fn answer(question: Question) {
  catalog = Catalog.new(question.converters)
  _ = catalog.find_route("a", "z", question.fields) catch refusal {
    if question.refusal != refusal { panic("the refusal isn't the one that was meant") }
    return
  }

  if question.refusal is not none { panic("there shouldn't be a route") }
}

// Returns false if the wide question had to be stopped.
fn keeps_pace(title: Str, question_of: fn(Size) -> Question) -> Bool {
  small = question_of(narrow)
  large = question_of(wide)
  start = Clock.monotonic()
  for _ in 0..wide / narrow { answer(small) }
  middle = Clock.monotonic()
  limits = tasks.Limits { cpu: :total((middle - start) * slack) }
  tasks.isolated(limits: limits, () => answer(large)) catch tasks.StopReport(_) {
    Console.print("{title}: TOO SLOW")
    return false
  }

  Console.print(
    "{title}: {(middle - start).ms()} ms narrow, {(Clock.monotonic() - middle).ms()} ms wide"
  )
  true
}

fn main() -> u8 {
  var slow = 0
  for rule in Rule.all {
    for role in Role.all {
      if not keeps_pace("{rule}, {role}", width => with_a_route(rule, role, width)) { slow += 1 }
    }

    if rule is :loses | :ignores { continue }
    for obstacle in Obstacle.all {
      if not keeps_pace("{rule}, {obstacle}", width => with_no_route(rule, obstacle, width)) {
        slow += 1
      }
    }
  }

  if slow == 0 { 0 } else { 1 }
}

// What the tests and scripts use to build a question, change it and ask it.

import random
import routes { Catalog, Converter, Field, Loss, Route, WorkLimit }

pub fn numbered(word: Str, count: Size) -> List<Text> {
  List.filled_by(count, at => "{word}{at + 1}")
}

// A converter that keeps all of these fields, but for those that it loses.
pub fn link(from: Str, to: Str, all: [Text] = [], loses: [Text] = []) -> Converter {
  Converter {
    name: "{from} to {to}, losing {loses}",
    from,
    to,
    keeps: all.filter(name => not loses.has(name)),
  }
}

pub fn size_and_damage(route: Route) -> (Int, Int) { (route.steps.size, route.damage) }

pub const tenth_of_default: WorkLimit = :at_most(routes.default_work_limit / 10)

pub data Question { catalog: Catalog, from: Text, to: Text, fields: List<Field> }

// The record has these fields, each with an importance of 1.
pub fn question(take converters: List<Converter>, from: Str, to: Str, names: [Text]) -> Question {
  Question { catalog: Catalog.new(converters), from, to, fields: names.map(name => Field { name }) }
}

pub fn Question.ask(self, limit: WorkLimit = :at_most(routes.default_work_limit)) -> Route {
  @catalog.find_route(@from, @to, @fields, limit)
}

// Gives these fields a ceiling.
pub fn Question.with_ceiling(take self, ceiling: Loss, names: [Text]) -> Question {
  chosen = Set.of(names)
  for edit field in @fields {
    if chosen.has(field.name) { field.ceiling = ceiling }
  }

  self
}

pub fn Question.with_every_ceiling(take self, ceiling: Loss) -> Question {
  for edit field in @fields { field.ceiling = ceiling }
  self
}

pub fn Question.with_importance(take self, importance: u32, names: [Text]) -> Question {
  chosen = Set.of(names)
  for edit field in @fields {
    if chosen.has(field.name) { field.importance = importance }
  }

  self
}

pub fn Question.with_every_importance(take self, importance: u32) -> Question {
  for edit field in @fields { field.importance = importance }
  self
}

pub fn Question.with_essential(take self, names: [Text]) -> Question {
  chosen = Set.of(names)
  for edit field in @fields {
    if chosen.has(field.name) { field.is_essential = true }
  }

  self
}

pub fn Question.names(self) -> List<Text> { @fields.map(field => field.name) }

// Declares these converters before the others.
pub fn Question.with_converters(self, added: [Converter]) -> Question {
  Question { ..self, catalog: Catalog.new(added + @catalog.converters) }
}

// Adds a converter that goes straight to the target, and keeps just these fields.
pub fn Question.with_export(self, keeps: [Text]) -> Question {
  @with_converters([link(@from, @to, keeps)])
}

// Lists these fields before the others, and has every converter keep them.
pub fn Question.with_bystanders(self, names: [Text], importance: u32) -> Question {
  converters = @catalog.converters.map(each => Converter { ..each, keeps: each.keeps + names })
  fields = names.map(name => Field { name, importance }) + @fields
  Question { ..self, catalog: Catalog.new(converters), fields }
}

// A rival is a field that excludes another. Each converter that loses this one loses these too.
pub fn Question.with_companions(self, rival: Text, names: [Text]) -> Question {
  var converters = @catalog.converters
  for edit each in converters {
    if not each.keeps.has(rival) { each.keeps.retain(name => not names.has(name)) }
  }

  Question { ..self, catalog: Catalog.new(converters) }
}

// Adds steps at the end, in which one of each pair of further weighty fields has to go.
pub fn Question.with_rival_pairs(self, count: Size) -> Question {
  rivals = numbered("rival ", 2 * count)
  wider = @with_bystanders(rivals, 1_000)
  all = wider.names()
  var added: List<Converter> = [link(@to, "pair 0", all), link("pair {count}", "out", all)]
  for at, name in rivals {
    added.push(link("pair {at / 2}", "pair {at / 2 + 1}", all, [name]))
  }

  Question { ..wider.with_converters(added), to: "out" }
}

pub fn Question.shuffled(self, edit rng: random.Rng) -> Question {
  var converters = @catalog.converters, fields = @fields
  rng.shuffle(edit converters)
  rng.shuffle(edit fields)
  Question { ..self, catalog: Catalog.new(converters), fields }
}

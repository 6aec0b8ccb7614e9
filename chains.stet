// Decides whether a record may take a chain of converters, and what that does to it. Every Route
// is made here, so a mistake in the search can't produce one that breaks a rule.

import ./converters { Converter, Loss, Transfer, declares, transfers }
import ./fates {
  Fate, Place, Tracker, all_lost, fate_has_its_loss, is_report, loss, most_coarsened, share_lost,
  survives,
}
import ./work { Budget }

// A field that's populated in the record. With an importance of 0, it only serves to meet
// requirements.
pub data Field {
  name: Text,
  importance: u32 = 1,
  is_essential: Bool = false,

  // The greatest percentage of it that a route may lose. A lost field is over every ceiling.
  ceiling: Loss? = none,
}

// The greatest percentage that the field may lose.
pub fn most_loss(field: Field) -> Int {
  claim every percent in 0..=100 { (percent <= result) == tolerates(field, percent) }

  field.ceiling else if field.is_essential { most_coarsened } else { all_lost }
}

// The most fields that a record may have, so that its damage always fits in an Int.
pub const max_fields = 1_000_000

pub data Outcome { field: Field, fate: Fate }

// A chain of converters that a particular record may take.
pub type Route {
  pub readonly from: Text,
  pub readonly to: Text,
  pub readonly steps: List<Converter>,

  // One for each of the record's fields, in the order that they were given.
  pub readonly outcomes: List<Outcome>,

  // For the outcome at the same index, each name in the result that holds something of its field.
  // The one that has lost least comes first, then the field's own name, and then the lowest bytes.
  pub readonly places: List<List<Place>>,

  // The fields of the result that hold a default, and nothing from the record.
  pub readonly defaulted: List<Text>,

  // The sum of each field's importance times the percentage of it that's lost.
  pub readonly damage: Int,
}
  claim leads(@from, @to, @steps)
  claim meets_requirements(@steps, @outcomes.map(outcome => outcome.field))
  claim @places.size == @outcomes.size
  claim every at, outcome in @outcomes {
    is_report(outcome.fate, @places[at], outcome.field.name, @steps)
  }

  claim @damage
    == @outcomes.sum(outcome => Int(outcome.field.importance) * share_lost(outcome.fate))

  // A name is listed if it's populated at the end, and isn't a place of any of the record's fields.
  claim every name: Text {
    @defaulted.has(name)
      == (is_populated(name, @steps, @outcomes.map(outcome => outcome.field))
        and not has_place(@places, name))
  }

  claim every j in 0..@defaulted.size {
    every i in 0..j { @defaulted[i] != @defaulted[j] }
  }

  // An essential field's own value gets to the end, whatever its fate is said to be.
  claim every outcome in @outcomes {
    if outcome.field.is_essential { survives(outcome.field.name, @steps) }
  }

  // No fate is worse than its field's ceiling, and some place really holds that much of the field.
  claim every at, outcome in @outcomes {
    if outcome.field.ceiling is some(ceiling) {
      share_lost(outcome.fate) <= ceiling
        and any place in @places[at] { place.percent_lost <= ceiling }
    }
  }

// Returns the fate of a field, given its name in the original record.
pub fn Route.fate(self, name: Str) -> Fate? {
  claim if result is some(fate) {
    any outcome in @outcomes { outcome.field.name == name and outcome.fate == fate }
  } else {
    every outcome in @outcomes { outcome.field.name != name }
  }

  @outcomes.first_where(outcome => outcome.field.name == name)?.fate
}

// Returns the places of a field, given its name in the original record. A lost field has none, so
// its list is empty.
pub fn Route.places_of(self, name: Str) -> List<Place>? {
  claim if result is some(places) {
    any at, outcome in @outcomes { outcome.field.name == name and @places[at] == places }
  } else {
    every outcome in @outcomes { outcome.field.name != name }
  }

  @places[try @outcomes.find_where(outcome => outcome.field.name == name)]
}

// Passes the record through `convert` once for each step, in order. If a call fails, no later step
// is run, and the failure is passed on. It's up to `convert` to do what each step declares.
pub fn Route.run<Record: Owned, E>(
  self,
  take record: Record,
  convert: fn(Converter, take Record) -> Record fails E,
) -> Record fails E {
  var current = record
  for step in @steps { current = convert(step, current) }
  current
}

// Returns none if the steps don't join up, a requirement isn't met, an essential field is lost or a
// field is over its ceiling.
pub fn follow(
  from: Str,
  to: Str,
  take steps: List<Converter>,
  fields: [Field],
  edit budget: Budget,
) -> Route? {
  proved require fields.size <= max_fields
  claim succeeds or (budget.is_limited() and old steps.size > 0)
  claim if succeeds and result is some(route) {
    route.from == from
      and route.to == to
      and route.steps == old steps
      and route.outcomes.map(outcome => outcome.field) == fields
  }

  claim if succeeds {
    (result is not none) == is_allowed(from, to, old steps, fields)
      and if result is some(route) { route.damage == damage_of(route.steps, fields) }
  }

  if not check_links(from, to, steps) { return none }
  populated = try populated_at_end(steps, fields)
  tracker = Tracker.new(steps)
  var outcomes = List<Outcome>(), places = List<List<Place>>()
  outcomes.reserve_exact(fields.size)
  places.reserve_exact(fields.size)
  for field in fields {
    trace = tracker.trace_of(field.name, edit budget)
    proof fate_has_its_loss(trace.fate, trace.places, field.name, steps)
    outcomes.push(Outcome { field, fate: take trace.fate })
    places.push(take trace.places)
  }

  // Without this, the proof needs the longer search.
  prove every at, field in fields {
    outcomes[at].field == field and share_lost(outcomes[at].fate) == loss(field.name, steps)
  }

  if outcomes.any(outcome => outcome.fate.percent_lost() > most_loss(outcome.field)) { return none }

  defaulted = populated.difference(names_in(places)).into_list()
  Route { from, to, steps, defaulted, damage: total_damage(outcomes), outcomes, places }
}

fn total_damage(outcomes: [Outcome]) -> Int {
  proved require outcomes.size <= max_fields
  claim result == outcomes.sum(outcome => Int(outcome.field.importance) * share_lost(outcome.fate))

  var damage = 0
  for outcome in outcomes {
    damage = add_damage(damage, outcome.field, outcome.fate.percent_lost())
  }

  damage
}

// The damage of losing one field of the greatest importance.
pub const most_damage_per_field = Int(u32.max_value()) * all_lost

// Every damage and every estimate of one is added up here, so that none of them can overflow.
pub fn add_damage(total: Int, field: Field, percent_lost: Int) -> Int {
  proved require 0 <= percent_lost <= all_lost and total <= Int.max_value() - most_damage_per_field
  claim never panics

  total + Int(field.importance) * percent_lost
}

fn check_links(from: Str, to: Str, steps: [Converter]) -> Bool {
  claim result == leads(from, to, steps)

  var format = from
  for step in steps {
    if step.from != format { return false }
    format = step.to
  }

  format == to
}

// Returns none if a step doesn't find the fields that it requires.
fn populated_at_end(steps: [Converter], fields: [Field]) -> Set<Text>? {
  claim (result is not none) == meets_requirements(steps, fields)
  claim if result is some(names) {
    every name: Text { names.has(name) == is_populated(name, steps, fields) }
  }

  var populated = Set.of(fields.map(field => field.name))
  for at, step in steps {
    invariant every name: Text {
      populated.has(name) == is_populated(name, steps[..at], fields)
    }

    if not step.requires.all(name => populated.has(name)) { return none }
    populated = populated_after(step, populated)
  }

  populated
}

fn populated_after(step: Converter, before: Set<Text>) -> Set<Text> {
  claim every name: Text {
    result.has(name)
      == (step.defaults.has(name) or any transfer: Transfer {
        declares(step, transfer) and transfer.to == name and before.has(transfer.from)
      })
  }

  var after = Set.of(step.defaults)
  for transfer in transfers(step) {
    if before.has(transfer.from) { after.add(transfer.to) }
  }

  after
}

fn names_in(places: [List<Place>]) -> Set<Text> {
  claim every name: Text { result.has(name) == has_place(places, name) }

  var names = Set<Text>()
  for listed in places {
    for place in listed { names.add(place.name) }
  }

  names
}

// The claims are written in terms of these definitions.

pub spec fn is_allowed(from: Str, to: Str, steps: [Converter], fields: [Field]) -> Bool {
  leads(from, to, steps)
    and meets_requirements(steps, fields)
    and every field in fields { tolerates(field, loss(field.name, steps)) }
}

// Losing this much of the field doesn't rule a route out. A lost field has lost 100.
pub spec fn tolerates(field: Field, percent_lost: Int) -> Bool {
  (if field.is_essential { percent_lost < 100 })
    and if field.ceiling is some(ceiling) { percent_lost <= ceiling }
}

pub spec fn damage_of(steps: [Converter], fields: [Field]) -> Int {
  claim result >= 0

  fields.sum(field => Int(field.importance) * loss(field.name, steps))
}

// Less damage wins, and then fewer steps.
pub spec fn is_at_most(damage: Int, steps: Int, other_damage: Int, other_steps: Int) -> Bool {
  damage < other_damage or (damage == other_damage and steps <= other_steps)
}

pub spec fn leads(from: Str, to: Str, steps: [Converter]) -> Bool {
  if steps.size == 0 { return from == to }
  steps[0].from == from
    and steps[steps.size - 1].to == to
    and every at in 1..steps.size { steps[at - 1].to == steps[at].from }
}

spec fn has_place(places: [List<Place>], name: Str) -> Bool {
  any listed in places {
    any place in listed { place.name == name }
  }
}

pub spec fn meets_requirements(steps: [Converter], fields: [Field]) -> Bool {
  every at, step in steps {
    every name in step.requires { is_populated(name, steps[..at], fields) }
  }
}

// Whether a record that began with these fields has a value under this name after the steps.
pub spec fn is_populated(name: Str, steps: [Converter], fields: [Field]) -> Bool {
  last = steps.last() else return fields.any(field => field.name == name)
  last.defaults.has(name) or any transfer: Transfer {
    declares(last, transfer)
      and transfer.to == name
      and is_populated(transfer.from, steps[..steps.size - 1], fields)
  }
}

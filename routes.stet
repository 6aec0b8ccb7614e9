// Chooses the chain of converters between two formats that does the least damage to a particular
// record.

pub module

part proofs/routes

import ./chains {
  damage_of, is_allowed, is_at_most, leads, meets_requirements, most_loss, tolerates,
}
import ./converters
import ./fates
import ./network { Format, Network }
import ./search/search
import ./walks { damage_on, may_take, takes }
import ./work { Budget }

pub type Converter = converters.Converter
pub type Coarsening = converters.Coarsening
pub type Copying = converters.Copying
pub type Percent = converters.Percent
pub type Loss = converters.Loss
pub type BadDeclaration = converters.BadDeclaration
pub type Clash = converters.Clash
pub type Field = chains.Field
pub type Route = chains.Route
pub type Outcome = chains.Outcome
pub type Fate = fates.Fate
pub type Place = fates.Place
pub type WorkLimit = work.WorkLimit

pub const max_fields = chains.max_fields

// The units of work that a call may do unless it's told otherwise, which take a few seconds.
pub const default_work_limit = work.default_limit

// A product's converters. Make one catalog, and ask it about any number of records.
pub type Catalog { pub readonly converters: List<Converter>, network: Network }
  claim every converter in @converters { converters.is_unambiguous(converter) }
  claim @network.models(@converters) and @network.only_has_formats_of(@converters)

// If several of these apply, the first is the one that's reported.
pub type NoRoute =
  // The record has more than `max_fields`.
  | too_many_fields
  | duplicate_field(Text)
  | unknown_format(Text)
  // No chain of converters joins the two formats.
  | not_connected
  // The call reached its work limit before it had an answer, so a route may still exist.
  | gave_up
  // Each chain between them has a requirement that this record can't meet.
  | requirements_unmet
  // Each chain that the record can take loses this essential field.
  | essential_lost(Text)
  // Each essential field can get through, but no one chain keeps them all.
  | essentials_conflict
  // Each chain that the record can take loses more of this field than its ceiling.
  | over_ceiling(Text)
  // Each ceiling can be met, but no one chain meets them all and keeps the essential fields.
  | ceilings_conflict

NoRoute is Shown {
  fn text(self) -> Text {
    match self {
      :too_many_fields => "the record has more than {max_fields.with_commas()} fields"
      :duplicate_field(name) => "the field {name} is listed twice"
      :unknown_format(name) => "no converter reads or writes the format {name}"
      :not_connected => "no chain of converters joins the two formats"
      :gave_up => "the search gave up at its work limit, and a route may still exist"
      :requirements_unmet => "every route requires a field that the record won't have"
      :essential_lost(name) => "every route loses the essential field {name}"
      :essentials_conflict => "no one route keeps all of the essential fields"
      :over_ceiling(name) => "every route takes the field {name} over its ceiling"
      :ceilings_conflict => "no one route meets all of the ceilings and keeps any essential fields"
    }
  }
}

pub fn Catalog.new(take declared: List<Converter>) -> Catalog fails BadDeclaration {
  claim succeeds == converters.are_well_declared(old declared)
  claim if succeeds { result.converters == old declared }
  claim if fails BadDeclaration(problem) { converters.has_problem(old declared, problem) }

  converters.check_declarations(declared)
  Catalog { network: Network.new(declared), converters: declared }
}

// Returns the least damaging route for a record that has these fields populated, and the shortest
// one if several do the same damage. If that's more work than the limit allows, it gives up.
pub fn Catalog.find_route(
  self,
  from: Str,
  to: Str,
  fields: [Field],
  work_limit: WorkLimit = :at_most(default_work_limit),
) -> Route fails NoRoute {
  // Route's own claims say the rest.
  claim if succeeds {
    result.from == from
      and result.to == to
      and result.outcomes.map(outcome => outcome.field) == fields
      and @allows(from, to, result.steps, fields)
      and result.damage == damage_of(result.steps, fields)
  }

  // If any chain is allowed, then the call either gives up or has a route. That does less damage,
  // or else the same damage in no more steps.
  claim every other: List<Converter> {
    if fields.size <= 1_000_000
        and have_distinct_names(fields)
        and @allows(from, to, other, fields) {
      if succeeds {
        is_at_most(result.damage, result.steps.size, damage_of(other, fields), other.size)
      } else {
        fails NoRoute(reason) and reason == :gave_up
      }
    }
  }

  claim (fails NoRoute(reason) and reason is :too_many_fields) == (fields.size > 1_000_000)
  claim (fails NoRoute(reason) and reason is :duplicate_field(_))
    == (fields.size <= 1_000_000 and not have_distinct_names(fields))
  claim if fails NoRoute(reason) { @is_true(reason, from, to, fields) }
  claim if fails NoRoute(reason) and reason == :gave_up { work_limit != :unlimited }

  if fields.size > max_fields { fail :too_many_fields }
  var names = Set<Str>()
  for at, field in fields {
    invariant every name: Str {
      names.has(name) == any earlier in 0..at { fields[earlier].name == name }
    }

    if not names.add(field.name) { fail :duplicate_field(field.name) }
  }

  var budget = Budget.new(work_limit)
  {
    steps = if from == to { List<Converter>() } else { @best_steps(from, to, fields, edit budget) }

    prove every field in fields { fates.loss(field.name, []) == 0 } by {
      fates.no_steps_lose_nothing(field.name)
    }

    // This shows that `follow` never refuses them.
    prove is_allowed(from, to, steps, fields)

    // No chain can beat one with no steps.
    prove damage_of([], fields) == 0
    chains.follow(from, to, steps, fields, edit budget)
      else panic("the search only proposes allowed chains")
  } catch work.Exhausted(_) {
    fail :gave_up
  }
}

fn Catalog.best_steps(
  self,
  from: Str,
  to: Str,
  fields: [Field],
  edit budget: Budget,
) -> List<Converter> fails NoRoute | work.Exhausted {
  proved require from != to and fields.size <= max_fields
  claim if fails work.Exhausted(_) { budget.is_limited() and @connects(from, to) }
  claim if succeeds { @is_best(from, to, result, fields) }
  claim if fails NoRoute(reason) {
    reason is not :gave_up and @is_true(reason, from, to, fields) and @allows_none(from, to, fields)
  }

  source = @network.formats.position(from) else fail :unknown_format(from)
  target = @network.formats.position(to) else fail :unknown_format(to)

  // This takes one pass over the catalog, and comes first so that no limit can hide it.
  if not @network.joins(source, target) {
    prove every other: List<Converter> {
      if @offers(other) { not leads(from, to, other) }
    } by {
      chain_has_a_walk(self, other)
      walks.walk_matches_chain(@network, source, target, @walk_for(other), from, to, other, fields)
    }

    fail :not_connected
  }

  proof walk_has_a_chain(self, source, target)

  budget.spend(fields.sum(field => work.of_field(field.name)))
  steps = @search(source, target, fields, edit budget)
    else fail @obstacle(source, target, fields, edit budget)

  // Making a Route of the steps is as much work again as the search paid for them.
  for step in steps { budget.spend(work.of_step(step)) }
  steps
}

fn Catalog.search(
  self,
  source: Format,
  target: Format,
  fields: [Field],
  edit budget: Budget,
) -> List<Converter>? {
  proved require source != target and max(source, target) < @network.formats.size
  proved require fields.size <= max_fields
  spec from = @network.formats.key_at(source)
  spec to = @network.formats.key_at(target)
  claim succeeds or budget.is_limited()
  claim if succeeds {
    if result is some(steps) {
      @is_best(from, to, steps, fields)
    } else {
      @allows_none(from, to, fields)
    }
  }

  prove every other: List<Converter> {
    if @allows(from, to, other, fields) {
      may_take(@network, source, target, @walk_for(other), fields)
        and damage_on(@network, source, @walk_for(other), fields) == damage_of(other, fields)
    }
  } by {
    walks.walk_matches_chain(@network, source, target, @walk_for(other), from, to, other, fields)
  }

  chain = try search.best_chain(@network, source, target, fields, edit budget)
  for index in chain { budget.spend(work.of_step(@converters[index])) }
  steps = chain.map(index => @converters[index])
  proof walks.walk_matches_chain(@network, source, target, chain, from, to, steps, fields)
  steps
}

// Finds out why there's no route, by asking for less and less of one.
fn Catalog.obstacle(
  self,
  source: Format,
  target: Format,
  fields: [Field],
  edit budget: Budget,
) -> NoRoute {
  proved require source != target and max(source, target) < @network.formats.size
  proved require fields.size <= max_fields
  spec from = @network.formats.key_at(source)
  spec to = @network.formats.key_at(target)
  proved require @connects(from, to) and @allows_none(from, to, fields)
  claim succeeds or budget.is_limited()
  claim if succeeds {
    result is not :gave_up and @is_true(result, from, to, fields)
  }

  relaxed = fields.map(field => Field { name: field.name, importance: 0 })
  proof relaxing_keeps_requirements(fields, relaxed)
  if @search(source, target, relaxed, edit budget) is none { return :requirements_unmet }

  essentials = fields.map(field => Field { ..field, importance: 0, ceiling: none })
  proof relaxing_keeps_requirements(fields, essentials)
  if @first_undeliverable(source, target, essentials, relaxed, edit budget) is some(at) {
    return :essential_lost(fields[at].name)
  }

  if fields.all(field => field.ceiling is none)
      or @search(source, target, essentials, edit budget) is none {
    return :essentials_conflict
  }

  ceilings = fields.map(field => Field { ..field, importance: 0, is_essential: false })
  proof relaxing_keeps_requirements(fields, ceilings)
  at = @first_undeliverable(source, target, ceilings, relaxed, edit budget)
    else return :ceilings_conflict
  :over_ceiling(fields[at].name)
}

// Returns the index of the first field that loses more than it may on every chain, even if nothing
// is asked for the others. The relaxed fields have the same names, and ask for nothing.
fn Catalog.first_undeliverable(
  self,
  source: Format,
  target: Format,
  fields: [Field],
  take relaxed: List<Field>,
  edit budget: Budget,
) -> Size? {
  proved require source != target and max(source, target) < @network.formats.size
  proved require fields.size <= max_fields and are_relaxed(fields, relaxed)
  spec from = @network.formats.key_at(source)
  spec to = @network.formats.key_at(target)
  proved require @can_run_any(from, to, fields)
  claim succeeds or budget.is_limited()
  claim if succeeds and result is some(at) {
    at < fields.size and not @can_satisfy(fields[at], from, to, fields)
  }

  claim if succeeds {
    every at in 0..(result else fields.size) { @can_satisfy(fields[at], from, to, fields) }
  }

  // A chain that delivers one field usually delivers many, and those need no search of their own.
  var least_lost = List.filled(fields.size, fates.all_lost)
  for at, field in fields {
    if least_lost[at] <= most_loss(field) { continue }
    bare = replace(edit relaxed[at], field)
    proof relaxing_keeps_requirements(fields, relaxed)
    steps = @search(source, target, relaxed, edit budget) else return at
    relaxed[at] = bare
    for each, lost in fates.losses(fields.map(each => each.name), steps, edit budget) {
      invariant every index, least in least_lost {
        @can_lose_at_most(least, fields[index].name, from, to, fields)
      }

      least_lost[each] = min(least_lost[each], lost)
    }
  }

  none
}

// The claims are written in terms of these definitions.

pub spec fn have_distinct_names(fields: [Field]) -> Bool {
  every j in 0..fields.size {
    every i in 0..j { fields[i].name != fields[j].name }
  }
}

pub spec fn Catalog.offers(self, steps: [Converter]) -> Bool {
  every step in steps { @converters.has(step) }
}

pub spec fn Catalog.allows(self, from: Str, to: Str, steps: [Converter], fields: [Field]) -> Bool {
  @offers(steps) and is_allowed(from, to, steps, fields)
}

pub spec fn Catalog.allows_none(self, from: Str, to: Str, fields: [Field]) -> Bool {
  every steps: List<Converter> { not @allows(from, to, steps, fields) }
}

// The record could take these steps, if it had no essential fields and no ceilings.
pub spec fn Catalog.can_run(self, from: Str, to: Str, steps: [Converter], fields: [Field]) -> Bool {
  @offers(steps) and leads(from, to, steps) and meets_requirements(steps, fields)
}

pub spec fn Catalog.can_deliver(self, name: Text, from: Str, to: Str, fields: [Field]) -> Bool {
  any steps: List<Converter> {
    @can_run(from, to, steps, fields) and fates.loss(name, steps) < 100
  }
}

pub spec fn Catalog.can_meet_ceiling(
  self,
  field: Field,
  from: Str,
  to: Str,
  fields: [Field],
) -> Bool {
  if field.ceiling is some(ceiling) {
    any steps: List<Converter> {
      @can_run(from, to, steps, fields) and fates.loss(field.name, steps) <= ceiling
    }
  }
}

// Some chain would be allowed, if the record had no ceilings.
pub spec fn Catalog.can_keep_essentials(self, from: Str, to: Str, fields: [Field]) -> Bool {
  any steps: List<Converter> {
    @can_run(from, to, steps, fields) and every field in fields {
      if field.is_essential { fates.loss(field.name, steps) < 100 }
    }
  }
}

pub spec fn Catalog.knows(self, format: Str) -> Bool {
  any each in @converters { each.from == format or each.to == format }
}

pub spec fn Catalog.connects(self, from: Str, to: Str) -> Bool {
  any steps: List<Converter> { @offers(steps) and leads(from, to, steps) }
}

pub spec fn Catalog.can_run_any(self, from: Str, to: Str, fields: [Field]) -> Bool {
  any steps: List<Converter> { @can_run(from, to, steps, fields) }
}

pub spec fn Catalog.can_deliver_each(
  self,
  some_fields: [Field],
  from: Str,
  to: Str,
  fields: [Field],
) -> Bool {
  every field in some_fields {
    if field.is_essential { @can_deliver(field.name, from, to, fields) }
  }
}

// What the refusal says is so, and it's the first thing in the way. Without that, "every route
// loses this field" would also be true where there's no route to lose it.
pub spec fn Catalog.is_true(self, reason: NoRoute, from: Str, to: Str, fields: [Field]) -> Bool {
  match reason {
    :too_many_fields => fields.size > 1_000_000
    :duplicate_field(name) => any j in 0..fields.size {
      fields[j].name == name and any i in 0..j { fields[i].name == name }
    }
    :unknown_format(name) => not @knows(name) and (name == from or (name == to and @knows(from)))
    :not_connected => @knows(from) and @knows(to) and not @connects(from, to)
    :gave_up => from != to and @connects(from, to)
    :requirements_unmet => @connects(from, to) and not @can_run_any(from, to, fields)
    :essential_lost(name) => @can_run_any(from, to, fields)
      and not @can_deliver(name, from, to, fields)
      and any at, field in fields {
        field.name == name
          and field.is_essential
          and @can_deliver_each(fields[..at], from, to, fields)
      }
    :essentials_conflict => @can_run_any(from, to, fields)
      and @can_deliver_each(fields, from, to, fields)
      and not @can_keep_essentials(from, to, fields)
    :over_ceiling(name) => @can_keep_essentials(from, to, fields) and any at, field in fields {
      field.name == name
        and not @can_meet_ceiling(field, from, to, fields)
        and every earlier in fields[..at] { @can_meet_ceiling(earlier, from, to, fields) }
    }
    :ceilings_conflict => @can_keep_essentials(from, to, fields)
      and (every field in fields { @can_meet_ceiling(field, from, to, fields) })
      and @allows_none(from, to, fields)
  }
}

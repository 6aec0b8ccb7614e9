// Follows each field through a chain of converters.

part proofs/fates

import ./converters { Converter, Loss, Percent, Transfer, declares, transfers }
import ./few { Few }
import ./work { Budget }

// A name that holds something of a field, and how much of the field was lost on the way there.
pub data Place { name: Text, percent_lost: Loss }

// What has become of a field at the end of a chain, going by its first place.
pub type Fate =
  | kept
  // It's intact, under this name.
  | renamed(Text)
  // It has this name, and has lost this much of its worth.
  | coarsened(Text, Percent)
  // The step at this index dropped its last value.
  | lost(Size)

Fate is Shown {
  fn text(self) -> Text {
    match self {
      :kept => "kept"
      :renamed(name) => "renamed to {name}"
      :coarsened(name, percent) => "coarsened to {name}, losing {percent}%"
      :lost(at) => "lost at step {at + 1}"
    }
  }
}

pub const all_lost = 100

// However often a field is coarsened, that's better than losing it.
pub const most_coarsened = 99

pub fn Fate.percent_lost(self) -> Int {
  claim result == share_lost(self)

  match self {
    :kept | :renamed(_) => 0
    :coarsened(_, percent) => percent
    :lost(_) => all_lost
  }
}

// A chain's transfers, indexed so that following a value takes one lookup for each step.
pub type Tracker { pub readonly steps: [Converter], lookups: List<Lookup>, has_copies: Bool }
  claim @steps.size > 0 or not @has_copies
  claim @lookups.size == @steps.size
  claim every at, step in @steps { is_lookup_for(@lookups[at], step) }

// For each name that a value may come in with, everywhere that one step sends it and at what cost.
type Lookup = Map<Text, Few<Place>>

pub data Trace { fate: Fate, places: List<Place> }

// A field arrives in some places, in no particular order, or is dropped by the step at an index.
type Journey = arrived(List<Place>) | dropped(Size)

pub fn Tracker.new(steps: [Converter]) -> Tracker {
  claim result.steps == steps

  Tracker {
    steps,
    lookups: steps.map(lookup_for),
    has_copies: steps.any(step => not step.copies.is_empty()),
  }
}

fn lookup_for(step: Converter) -> Lookup {
  claim is_lookup_for(result, step)

  all = transfers(step)
  var lookup = Lookup()
  lookup.reserve(all.size)
  spec listed = all
  for at, transfer in take all {
    invariant every name: Text {
      every way: Place {
        sends(lookup, name, way)
          == listed[..at].has(Transfer { from: name, to: way.name, percent_lost: way.percent_lost })
      }
    }

    way = Place { name: take transfer.to, percent_lost: transfer.percent_lost }
    _ = few.add(edit lookup, take transfer.from, way)
  }

  lookup
}

pub fn Tracker.trace_of(self, field: Str, edit budget: Budget) -> Trace {
  claim succeeds or (budget.is_limited() and @steps.size > 0)
  claim if succeeds { is_report(result.fate, result.places, field, @steps) }

  var places = match @follow(field, edit budget) {
    :arrived(reached) => reached
    :dropped(at) => return Trace { fate: :lost(at), places: [] }
  }

  @pay_to_list(places, edit budget)
  places.sort_by(place => (place.percent_lost, place.name != field, place.name[..]))
  Trace { fate: fate_in(places[0], field), places }
}

// With no copies, following the field has paid for its one place, unless that has a long name. Such
// a chain may have no steps, and then mustn't fail.
fn Tracker.pay_to_list(self, places: [Place], edit budget: Budget) {
  claim succeeds or (budget.is_limited() and @steps.size > 0)

  if @has_copies {
    budget.spend(work.of_places(places))
  } else {
    budget.count(work.of_lone_place(places[0].name))
  }
}

// Defaults play no part in this, so they can't bring a lost field back or give it a place.
fn Tracker.follow(self, field: Str, edit budget: Budget) -> Journey {
  claim succeeds or (budget.is_limited() and @steps.size > 0)
  claim if succeeds {
    match result {
      :arrived(places) => places.size > 0 and are_places(places, field, @steps)
      :dropped(at) => is_report(:lost(at), [], field, @steps)
    }
  }

  // Most fields never have a second value, and are many times as quick to follow until they do.
  var name = field, percent_lost: Loss = 0, followed: Size = 0
  while @lookups.get(followed) is some(lookup) {
    // So far, this is the field's only place.
    invariant followed <= @steps.size
      and are_places([Place { name, percent_lost }], field, @steps[..followed])

    budget.spend(work.of_finding(name))
    spec before = [Place { name, percent_lost }]
    ways = lookup.get(name)?.items() else {
      proof places_follow(before, lookup, [], field, @steps, followed)
      proof last_value_is_dropped(before, field, @steps, followed)
      return :dropped(followed)
    }

    [way] = ways else break
    name = way.name
    percent_lost = added(percent_lost, way)
    proof places_follow(before, lookup, [Place { name, percent_lost }], field, @steps, followed)
    followed += 1
  }

  var places: List<Place> = [Place { name, percent_lost }]
  for at in followed..@lookups.size {
    invariant places.size > 0 and are_places(places, field, @steps[..at])

    spec before = places
    places = hand_on(places, @lookups[at], edit budget)
    proof places_follow(before, @lookups[at], places, field, @steps, at)
    if places.is_empty() { return :dropped(at) }
  }

  :arrived(places)
}

fn fate_in(place: Place, field: Str) -> Fate {
  if place.percent_lost > 0 { return :coarsened(place.name, place.percent_lost) }
  if place.name == field { :kept } else { :renamed(place.name) }
}

// Takes a field's values through one step.
fn hand_on(places: [Place], lookup: Lookup, edit budget: Budget) -> List<Place> {
  claim succeeds or budget.is_limited()
  claim if succeeds { are_handed_on(places, lookup, result) }

  budget.spend(2 * work.allocation)  // One is for the map, and one for the result.
  var best = Map<Text, Loss>()
  for at, place in places {
    invariant every name, least in best { is_sent(places, lookup, name, least) }
    invariant are_taken(places[..at], lookup, best)

    budget.spend(work.of_finding(place.name))
    ways = lookup.get(place.name)?.items() else continue
    for done, way in ways {
      invariant every name, least in best { is_sent(places, lookup, name, least) }
      invariant are_taken(places[..at], lookup, best)
      invariant every each in ways[..done] { is_taken(place, each, best) }

      budget.spend(work.of_name(way.name))
      percent_lost = added(place.percent_lost, way)
      edit least = best.get_or_insert(way.name, percent_lost)
      least = min(least, percent_lost)
    }
  }

  best.map((name, percent_lost) => Place { name, percent_lost })
}

fn added(so_far: Loss, way: Place) -> Loss { min(so_far + way.percent_lost, most_coarsened) }

// Returns the percentage of each field that the steps lose.
pub fn losses(fields: [Text], steps: [Converter], edit budget: Budget) -> List<Int> {
  claim succeeds or budget.is_limited()
  claim if succeeds {
    result.size == fields.size and every at, field in fields { result[at] == loss(field, steps) }
  }

  tracker = Tracker.new(steps)
  var found = List<Int>()
  for field in fields {
    trace = tracker.trace_of(field, edit budget)
    proof fate_has_its_loss(trace.fate, trace.places, field, steps)
    found.push(trace.fate.percent_lost())
  }

  found
}

// The claims are written in terms of these definitions, which only look at the declarations.

// Whether the steps hand the field's own value from one to the next, by a way that ends under this
// name and has lost this much.
pub spec fn arrives(field: Str, steps: [Converter], place: Place) -> Bool {
  last = steps.last() else return place.name == field and place.percent_lost == 0
  any before: Place {
    arrives(field, steps[..steps.size - 1], before) and hands_on(last, before, place)
  }
}

pub spec fn hands_on(step: Converter, before: Place, after: Place) -> Bool {
  any transfer: Transfer {
    declares(step, transfer)
      and transfer.from == before.name
      and transfer.to == after.name
      and after.percent_lost == min(before.percent_lost + transfer.percent_lost, 99)
  }
}

pub spec fn survives(field: Str, steps: [Converter]) -> Bool {
  any place: Place { arrives(field, steps, place) }
}

// These are all the names where the field arrives, once each, with the least that it loses there.
pub spec fn are_places(places: [Place], field: Str, steps: [Converter]) -> Bool {
  have_own_names(places)
    and (every place in places { arrives(field, steps, place) })
    and every other: Place {
      if arrives(field, steps, other) { has_as_good(places, other.name, other.percent_lost) }
    }
}

spec fn have_own_names(places: [Place]) -> Bool {
  every j in 0..places.size {
    every i in 0..j { places[i].name != places[j].name }
  }
}

spec fn has_as_good(places: [Place], name: Str, percent_lost: Int) -> Bool {
  any place in places { place.name == name and place.percent_lost <= percent_lost }
}

// The least lost comes first. Among equals the field's own name does, and the rest go by bytes.
pub spec fn comes_before(a: Place, b: Place, field: Str) -> Bool {
  if a.percent_lost != b.percent_lost { return a.percent_lost < b.percent_lost }
  b.name != field and (a.name == field or a.name < b.name)
}

pub spec fn is_report(fate: Fate, places: [Place], field: Str, steps: [Converter]) -> Bool {
  are_places(places, field, steps)
    and (every j in 0..places.size {
      every i in 0..j { comes_before(places[i], places[j], field) }
    })
    and is_fate(fate, places, field, steps)
}

pub spec fn is_fate(fate: Fate, places: [Place], field: Str, steps: [Converter]) -> Bool {
  first = places.first()
    else return fate is :lost(at)
      and at < steps.size
      and survives(field, steps[..at])
      and not survives(field, steps[..at + 1])

  match fate {
    :kept => first.percent_lost == 0 and first.name == field
    :renamed(name) => first.percent_lost == 0 and first.name == name and name != field
    :coarsened(name, percent) => first.percent_lost == percent and first.name == name
    :lost(_) => false
  }
}

// The percentage of a field's worth that this fate costs.
pub spec fn share_lost(fate: Fate) -> Int {
  if fate is :lost(_) { 100 } else if fate is :coarsened(_, percent) { percent } else { 0 }
}

// The percentage of the field's worth that the steps cost, which is what its best value has lost.
pub spec fn loss(field: Text, steps: [Converter]) -> Int {
  opaque

  claim 0 <= result <= 100
  claim result == 100 or any place: Place {
    arrives(field, steps, place) and place.percent_lost == result
  }

  claim every place: Place {
    if arrives(field, steps, place) { result <= place.percent_lost }
  }

  least_loss(field, steps, 0)
}

// The first percentage, from this one up, with which the field arrives.
spec fn least_loss(field: Text, steps: [Converter], percent: Int) -> Int {
  require 0 <= percent <= 100
  decreases 100 - percent
  claim percent <= result <= 100
  claim result == 100 or any place: Place {
    arrives(field, steps, place) and place.percent_lost == result
  }

  claim every place: Place {
    if arrives(field, steps, place) { not (percent <= place.percent_lost < result) }
  }

  is_found = any place: Place {
    arrives(field, steps, place) and place.percent_lost == percent
  }

  if is_found or percent == 100 { percent } else { least_loss(field, steps, percent + 1) }
}

pub proof fn no_steps_lose_nothing(field: Text) {
  claim loss(field, []) == 0

  prove arrives(field, [], Place { name: field, percent_lost: 0 })
}

pub proof fn fate_has_its_loss(fate: Fate, places: [Place], field: Text, steps: [Converter]) {
  require is_report(fate, places, field, steps)
  claim share_lost(fate) == loss(field, steps)
}

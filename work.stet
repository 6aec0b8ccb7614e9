// Counts the work of one call, so that the call can give up, and has the price of each kind of
// work. Elsewhere, code only says how many of these it does.
//
// Other modules can see how much is spent, but not how much is left. So a limit can stop a call,
// but it can't steer it to a different answer.

import ./converters { Converter }
import ./fates { Place }

pub type WorkLimit = at_most(Size) | unlimited

// A unit is about a nanosecond's work on the machine where these prices were measured. The default
// has to cover any call that takes a second, so each price is that of the quick case, and a loop
// that may stop early only pays for what it did.
pub const default_limit = 4_000_000_000

// Reading one item of a list.
pub const glance = 1

// Finding a number in a Map or a Set.
pub const lookup = 4

// Going back to something that was stored long before.
pub const fetch = 12

// Adding an item to a Set, or keeping one in memory.
pub const storing = 24

// Making and dropping a small collection, or queueing an item.
pub const allocation = 60

// Making or keeping a further value of a field. One step can multiply those, so this is a price on
// their memory.
pub const copying = 96

// Making or keeping one column of a finish, which is mostly a price on its memory.
pub const column = 8

// Sorting small items, which takes a pass over them for each bit of their number.
pub fn of_sorting(count: Size) -> Int {
  count * (64 - Int(u64(count).leading_zeros())) * 2 * glance
}

// Taking values along an edge, where `span` is the length of a pass over them and their fields.
pub fn of_moving(values: Size, span: Size) -> Int {
  passes = 3
  lookups_per_value = 4
  allocation + span * passes * glance + values * lookups_per_value * lookup
}

// Keeping a state, whose fields have this many values beyond one each.
pub fn of_state(fields: Size, further_values: Int) -> Int {
  allocation + fields * storing + further_values * copying
}

// The prices below go by the lengths of names.

// Copying a name and looking it up.
pub fn of_name(name: Str) -> Size { 40 + name.size / 2 }

// Looking a name up without copying it.
pub fn of_finding(name: Str) -> Size { of_name(name) / 2 }

// Keeping copies of a name, which is a price on their memory. The other prices allow for a name of
// ordinary length, so only the bytes after that are counted.
fn of_keeping(name: Str, copies: Size) -> Size {
  ordinary_size = 64
  per_byte = 6
  max(name.size - ordinary_size, 0) * per_byte * copies
}

// Holding a field's name in the searches, and then in the route or the refusal.
pub fn of_field(name: Str) -> Size { of_keeping(name, copies: 8) }

// A scout keeps its own copy of a field's name, and up to three more while it checks the ceilings.
pub fn of_scouting(name: Str) -> Size { of_name(name) + of_keeping(name, copies: 4) }

// Copying a step into a route and indexing it. A route may take one large converter thousands of
// times.
pub fn of_step(step: Converter) -> Int {
  passed = step.keeps.sum(name => of_transfer(name, name))
    + step.renames.sum(((from, to)) => of_transfer(from, to))
    + step.coarsens.sum(each => of_transfer(each.from, each.to))
    + step.copies.sum(each => of_transfer(each.from, each.to))
  listed =
    step.requires.sum(of_mention) + step.loses.sum(of_mention) + step.defaults.sum(of_mention)
  passed + listed + of_mention(step.name) + of_mention(step.from) + of_mention(step.to)
}

// A field that a step passes on is copied and looked up several times as the route is made, and its
// names are kept both in the step and in the step's index.
fn of_transfer(from: Str, to: Str) -> Int {
  times_handled = 4
  times_handled * max(of_name(from), of_name(to))
    + of_keeping(from, copies: 2)
    + of_keeping(to, copies: 2)
}

// Any other name in a step is just copied with it.
fn of_mention(name: Str) -> Int { of_name(name) + of_keeping(name, copies: 1) }

// Keeping a field's only place in a route, where its fate repeats the name.
pub fn of_lone_place(name: Str) -> Size { of_keeping(name, copies: 2) }

// Sorting a field's places and keeping them in a route, where its fate may repeat any of the names.
pub fn of_places(places: [Place]) -> Int {
  var total = 0, dearest = 0
  for place in places {
    price = of_place(place.name)
    total += price
    dearest = max(dearest, price)
  }

  total + dearest
}

// Copies can multiply places, so this is mostly a price on their memory.
fn of_place(name: Str) -> Size {
  names_per_place = 12
  names_per_place * of_name(name)
}

pub data Exhausted {}

// With no limit, the most is more than any call could count to in centuries.
pub type Budget { most: Int, pub readonly spent: Int = 0 }

pub fn Budget.new(limit: WorkLimit) -> Budget {
  match limit {
    :at_most(units) => Budget { most: units }
    :unlimited => Budget { most: Int.max_value() }
  }
}

// Counts some work, and fails if the total is over the limit. Any loop that may run long calls
// this.
pub fn Budget.spend(edit self, units: Int) fails Exhausted {
  @count(units)
  if @spent > @most { fail Exhausted {} }
}

// Counts some work, and leaves it to the next `spend` to fail. It's for a single pass over
// something that has already been paid for.
pub fn Budget.count(edit self, units: Int) { @spent += units }

// A budget for some work that's only worth this much. It's to be settled afterward, and if it ran
// out early because this one did, that fails.
pub fn Budget.portion(self, units: Int) -> Budget { Budget { most: min(units, @most - @spent) } }

// Spends what was used of a portion, and returns how much that is. A price that the portion
// couldn't meet isn't paid in full, since that work was never done.
pub fn Budget.settle(edit self, portion: Budget) -> Int fails Exhausted {
  used = if portion.spent > portion.most { portion.most + 1 } else { portion.spent }
  @spend(used)
  used
}

pub spec fn Budget.is_limited(self) -> Bool { @most < Int.max_value() }

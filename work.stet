// Counts the work of one call, so that the call can give up.
//
// Other modules can see how much is spent, but not how much is left. So a limit can stop a call,
// but it can't steer it to a different answer.

pub type WorkLimit = at_most(Size) | unlimited

// A unit is about a nanosecond's work on the machine where these prices were measured. The default
// has to cover any call that takes a second, so each price is that of the quick case, and a loop
// that may stop early only pays for what it did.
pub const default_limit = 4_000_000_000

// Reading one item of a list.
pub const glance = 1

// Finding a number in a Map or a Set.
pub const lookup = 4

// Going back to something that was stored long before.
pub const fetch = 12

// Adding an item to a Set, or keeping one in memory.
pub const storing = 24

// Making and dropping a small collection, or queueing an item.
pub const allocation = 60

// Making or keeping a further value of a field. One step can multiply those, so this is a price on
// their memory.
pub const copying = 96

// Copying a name and looking it up.
pub fn of_name(name: Str) -> Size { 40 + name.size / 2 }

// Keeping one copy of a name, which is a price on its memory. The other prices allow for a name of
// ordinary length, so only the bytes after that are counted.
pub fn of_keeping(name: Str) -> Size { max(name.size - 64, 0) * 6 }

// Sorting small items, which takes a pass over them for each bit of their number.
pub fn of_sorting(count: Size) -> Int {
  count * (64 - Int(u64(count).leading_zeros())) * 2 * glance
}

pub data Exhausted {}

// With no limit, the most is more than any call could count to in centuries.
pub type Budget { most: Int, pub readonly spent: Int = 0 }

pub fn Budget.new(limit: WorkLimit) -> Budget {
  match limit {
    :at_most(units) => Budget { most: units }
    :unlimited => Budget { most: Int.max_value() }
  }
}

// Counts some work, and fails if the total is over the limit. Any loop that may run long calls
// this.
pub fn Budget.spend(edit self, units: Int) fails Exhausted {
  @count(units)
  if @spent > @most { fail Exhausted {} }
}

// Counts some work, and leaves it to the next `spend` to fail. It's for a single pass over
// something that has already been paid for.
pub fn Budget.count(edit self, units: Int) { @spent += units }

// A budget for some work that's only worth this much. It's to be settled afterward, and if it ran
// out early because this one did, that fails.
pub fn Budget.portion(self, units: Int) -> Budget { Budget { most: min(units, @most - @spent) } }

// Spends what was used of a portion, and returns how much that is. A price that the portion
// couldn't meet isn't paid in full, since that work was never done.
pub fn Budget.settle(edit self, portion: Budget) -> Int fails Exhausted {
  used = if portion.spent > portion.most { portion.most + 1 } else { portion.spent }
  @spend(used)
  used
}

pub spec fn Budget.is_limited(self) -> Bool { @most < Int.max_value() }

// Follows each field through a chain of converters.

import ./converters { Converter, Percent, Transfer, declares, is_unambiguous, transfers }
import ./work { Budget }

// What has become of a field at the end of a chain.
pub type Fate =
  | kept
  // It's intact, under this name.
  | renamed(Text)
  // It has this name, and has lost this much of its worth.
  | coarsened(Text, Percent)
  // The step at this index dropped it.
  | lost(Size)

Fate is Shown {
  fn text(self) -> Text {
    match self {
      :kept => "kept"
      :renamed(name) => "renamed to {name}"
      :coarsened(name, percent) => "coarsened to {name}, losing {percent}%"
      :lost(at) => "lost at step {at + 1}"
    }
  }
}

pub const all_lost = 100

// However often a field is coarsened, that's better than losing it.
pub const most_coarsened = 99

pub fn Fate.percent_lost(self) -> Int {
  claim result == share_lost(self)

  match self {
    :kept | :renamed(_) => 0
    :coarsened(_, percent) => percent
    :lost(_) => all_lost
  }
}

// A chain's transfers, indexed so that following a field takes one lookup for each step.
pub type Tracker { pub readonly steps: [Converter], lookups: List<Lookup> }
  claim @lookups.size == @steps.size
  claim every at, step in @steps { is_lookup_for(@lookups[at], step) }

// One step's transfers, by the name that the field comes in with.
type Lookup = Map<Text, Transfer>

pub fn Tracker.new(steps: [Converter]) -> Tracker {
  claim result.steps == steps

  Tracker { steps, lookups: steps.map(lookup_for) }
}

fn lookup_for(step: Converter) -> Lookup {
  claim is_lookup_for(result, step)

  Map.of(transfers(step), transfer => (transfer.from, transfer))
}

// Defaults play no part in this, so they can't bring a lost field back.
pub fn Tracker.fate_of(self, field: Str, edit budget: Budget) -> Fate {
  claim succeeds or (budget.is_limited() and @steps.size > 0)
  claim if succeeds { is_fate(result, field, @steps) }

  var name: Text = field, percent_lost = 0
  for at, lookup in @lookups {
    invariant percent_lost >= 0 and arrives(field, @steps[..at], name, percent_lost)

    budget.spend(work.of_name(name) / 2)
    transfer = lookup.get(name) else return :lost(at)
    name = transfer.to
    percent_lost += transfer.percent_lost
  }

  if percent_lost > 0 { return :coarsened(name, min(percent_lost, most_coarsened)) }
  if name == field { :kept } else { :renamed(name) }
}

// Returns the fields that the steps don't lose.
pub fn survivors(fields: [Text], steps: [Converter], edit budget: Budget) -> List<Text> {
  proved require every step in steps { is_unambiguous(step) }
  claim succeeds or budget.is_limited()
  claim every field: Text {
    if succeeds {
      result.has(field) == (fields.has(field) and loss(field, steps) < 100)
    }
  }

  tracker = Tracker.new(steps)
  var found = List<Text>()
  for field in fields {
    fate = tracker.fate_of(field, edit budget)
    proof fate_has_its_loss(fate, field, steps)
    if fate is not :lost(_) { found.push(field) }
  }

  found
}

// The claims are written in terms of these definitions, which only look at the declarations.

// Whether the steps hand the field's own value from one to the next, so that it ends up under this
// name, with coarsenings that add up to this total.
pub spec fn arrives(field: Str, steps: [Converter], name: Str, total: Int) -> Bool {
  last = steps.last() else return name == field and total == 0
  any transfer: Transfer {
    declares(last, transfer)
      and transfer.to == name
      and arrives(field, steps[..steps.size - 1], transfer.from, total - transfer.percent_lost)
  }
}

pub spec fn drops(step: Converter, name: Str) -> Bool {
  every transfer: Transfer {
    if declares(step, transfer) { transfer.from != name }
  }
}

spec fn is_lookup_for(lookup: Lookup, step: Converter) -> Bool {
  every name: Text {
    if lookup.get(name) is some(transfer) {
      transfer.from == name and declares(step, transfer)
    } else {
      drops(step, name)
    }
  }
}

pub spec fn is_fate(fate: Fate, field: Str, steps: [Converter]) -> Bool {
  match fate {
    :kept => arrives(field, steps, field, 0)
    :renamed(name) => name != field and arrives(field, steps, name, 0)
    :coarsened(name, percent) => any total: Int {
      arrives(field, steps, name, total) and percent == min(total, 99)
    }
    :lost(at) => at < steps.size and any name: Text {
      any total: Int {
        arrives(field, steps[..at], name, total) and drops(steps[at], name)
      }
    }
  }
}

// The percentage of a field's worth that this fate costs.
pub spec fn share_lost(fate: Fate) -> Int {
  if fate is :lost(_) { 100 } else if fate is :coarsened(_, percent) { percent } else { 0 }
}

// To compare one chain with all others, claims need a field's loss as a number. These work it out,
// and the lemma below shows that they agree with `is_fate`.

pub data Carried { name: Text, percent_lost: Int where 0 <= it <= 99 }

pub spec fn declared_from(step: Converter, name: Text) -> Transfer? {
  opaque

  claim if result is some(transfer) {
    transfer.from == name and declares(step, transfer)
  } else {
    drops(step, name)
  }

  if step.coarsens.first_where(each => each.from == name) is some(each) {
    Transfer { from: name, to: each.to, percent_lost: each.percent_lost }
  } else if step.renames.first_where(names => names.0 == name) is some(names) {
    Transfer { from: name, to: names.1, percent_lost: 0 }
  } else if step.keeps.has(name) {
    Transfer { from: name, to: name, percent_lost: 0 }
  } else {
    none
  }
}

// Where the field's own value is after the steps, unless one of them has dropped it.
pub spec fn carried(field: Text, steps: [Converter]) -> Carried? {
  last = steps.last() else return Carried { name: field, percent_lost: 0 }
  before = try carried(field, steps[..steps.size - 1])
  transfer = try declared_from(last, before.name)
  Carried { name: transfer.to, percent_lost: min(before.percent_lost + transfer.percent_lost, 99) }
}

// The percentage of the field's worth that the steps cost.
pub spec fn loss(field: Text, steps: [Converter]) -> Int {
  carried(field, steps)?.percent_lost else 100
}

pub proof fn fate_has_its_loss(fate: Fate, field: Text, steps: [Converter]) {
  require is_fate(fate, field, steps), every step in steps { is_unambiguous(step) }
  claim share_lost(fate) == loss(field, steps)

  at = if fate is :lost(index) { index } else { steps.size }
  prove every name: Text {
    every total: Int {
      if arrives(field, steps[..at], name, total) { is_carried(field, steps[..at], name, total) }
    }
  } by {
    arrival_is_carried(field, steps[..at], name, total)
  }
}

spec fn is_carried(field: Text, steps: [Converter], name: Text, total: Int) -> Bool {
  carried(field, steps) is some(value)
    and value.name == name
    and value.percent_lost == min(total, 99)
}

proof fn arrival_is_carried(field: Text, steps: [Converter], name: Text, total: Int) {
  require arrives(field, steps, name, total), every step in steps { is_unambiguous(step) }
  claim is_carried(field, steps, name, total)

  if steps.last() is some(last) {
    before = steps[..steps.size - 1]
    prove every transfer: Transfer {
      if arrives(field, before, transfer.from, total - transfer.percent_lost) {
        is_carried(field, before, transfer.from, total - transfer.percent_lost)
      }
    } by {
      arrival_is_carried(field, before, transfer.from, total - transfer.percent_lost)
    }
  }
}

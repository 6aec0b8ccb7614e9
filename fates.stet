// Follows one field through a chain of converters.

import ./converters { Converter, Percent, Transfer, declares }

// What has become of a field at the end of a chain.
pub type Fate =
  | kept
  // It's intact, under this name.
  | renamed(Text)
  // It has this name, and has lost this much of its worth.
  | coarsened(Text, Percent)
  // The step at this index dropped it.
  | lost(Size)

Fate is Shown {
  fn text(self) -> Text {
    match self {
      :kept => "kept"
      :renamed(name) => "renamed to {name}"
      :coarsened(name, percent) => "coarsened to {name}, losing {percent}%"
      :lost(at) => "lost at step {at + 1}"
    }
  }
}

pub const all_lost = 100

// However often a field is coarsened, that's better than losing it.
pub const most_coarsened = 99

pub fn Fate.percent_lost(self) -> Int {
  claim result == share_lost(self)

  match self {
    :kept | :renamed(_) => 0
    :coarsened(_, percent) => percent
    :lost(_) => all_lost
  }
}

// Defaults play no part in this, so they can't bring a lost field back.
pub fn fate_of(field: Str, steps: [Converter]) -> Fate {
  claim is_fate(result, field, steps)

  var name: Text = field, percent_lost = 0
  for at, step in steps {
    invariant percent_lost >= 0 and arrives(field, steps[..at], name, percent_lost)

    transfer = transfer_of(name, step) else return :lost(at)
    name = transfer.to
    percent_lost += transfer.percent_lost
  }

  if percent_lost > 0 { return :coarsened(name, min(percent_lost, most_coarsened)) }
  if name == field { :kept } else { :renamed(name) }
}

fn transfer_of(field: Str, step: Converter) -> Transfer? {
  claim if result is some(transfer) {
    transfer.from == field and declares(step, transfer)
  } else {
    drops(step, field)
  }

  if step.keeps.has(field) { return Transfer { from: field, to: field, percent_lost: 0 } }
  if step.renames.first_where(names => names.0 == field) is some(names) {
    return Transfer { from: field, to: names.1, percent_lost: 0 }
  }

  coarsening = try step.coarsens.first_where(each => each.from == field)
  Transfer { from: field, to: coarsening.to, percent_lost: coarsening.percent_lost }
}

// The claims are written in terms of these definitions, which only look at the declarations.

// Whether the steps hand the field's own value from one to the next, so that it ends up under this
// name, with coarsenings that add up to this total.
pub spec fn arrives(field: Str, steps: [Converter], name: Str, total: Int) -> Bool {
  last = steps.last() else return name == field and total == 0
  any transfer: Transfer {
    declares(last, transfer)
      and transfer.to == name
      and arrives(field, steps[..steps.size - 1], transfer.from, total - transfer.percent_lost)
  }
}

pub spec fn drops(step: Converter, name: Str) -> Bool {
  every transfer: Transfer {
    if declares(step, transfer) { transfer.from != name }
  }
}

pub spec fn is_fate(fate: Fate, field: Str, steps: [Converter]) -> Bool {
  match fate {
    :kept => arrives(field, steps, field, 0)
    :renamed(name) => name != field and arrives(field, steps, name, 0)
    :coarsened(name, percent) => any total: Int {
      arrives(field, steps, name, total) and percent == min(total, 99)
    }
    :lost(at) => at < steps.size and any name: Text {
      any total: Int {
        arrives(field, steps[..at], name, total) and drops(steps[at], name)
      }
    }
  }
}

// The percentage of a field's worth that this fate costs.
pub spec fn share_lost(fate: Fate) -> Int {
  if fate is :lost(_) { 100 } else if fate is :coarsened(_, percent) { percent } else { 0 }
}

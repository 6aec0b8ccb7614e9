// Follows one field through a chain of converters.

import ./converters { Converter, Percent, Transfer }

// What has become of a field at the end of a chain.
pub type Fate =
  | kept
  // It's intact, under this name.
  | renamed(Text)
  // It has this name, and has lost this much of its worth.
  | coarsened(Text, Percent)
  // The step at this index dropped it.
  | lost(Size)

pub const all_lost = 100

// However often a field is coarsened, that's better than losing it.
pub const most_coarsened = 99

pub fn Fate.percent_lost(self) -> Int {
  match self {
    :kept | :renamed(_) => 0
    :coarsened(_, percent) => percent
    :lost(_) => all_lost
  }
}

// Defaults play no part in this, so they can't bring a lost field back.
pub fn fate_of(field: Str, steps: [Converter]) -> Fate {
  var name: Text = field, percent_lost = 0
  for at, step in steps {
    transfer = transfer_of(name, step) else return :lost(at)
    name = transfer.to
    percent_lost += transfer.percent_lost
  }

  if percent_lost > 0 { return :coarsened(name, min(percent_lost, most_coarsened)) }
  if name == field { :kept } else { :renamed(name) }
}

fn transfer_of(field: Str, step: Converter) -> Transfer? {
  if step.keeps.has(field) { return Transfer { from: field, to: field, percent_lost: 0 } }
  if step.renames.first_where(names => names.0 == field) is some(names) {
    return Transfer { from: field, to: names.1, percent_lost: 0 }
  }

  coarsening = try step.coarsens.first_where(each => each.from == field)
  Transfer { from: field, to: coarsening.to, percent_lost: coarsening.percent_lost }
}

// A finish only has entries for its own format's slots, so those are given numbers of their own.

import ../network { Slot }
import ../work { Budget, allocation, lookup }
import ./values { Value, Values }

// It's a distinct type, so that it can't be taken for a slot.
pub type Column = distinct u32

// Slots from which nothing can arrive share one column, and those that the search's fields never
// get to share another. Neither then tells two finishes apart.
pub const dead_end: Column = 0
pub const unreached: Column = 1

// Returns the column of each value, given that of each slot.
pub fn columns_of(values: Values, columns: [Column], edit budget: Budget) -> List<Column> {
  claim are_columns_of(result, values.all, columns)

  budget.count(allocation + values.all.size * lookup)
  values.all.map(value => columns[value.slot])
}

// The claims are written in terms of these definitions.

pub spec fn column_of(columns: [Column], slot: Slot) -> Column {
  if slot < columns.size { columns[slot] } else { dead_end }
}

pub spec fn are_columns_of(value_columns: [Column], values: [Value], columns: [Column]) -> Bool {
  value_columns.size == values.size
    and every at, value in values { value_columns[at] == column_of(columns, value.slot) }
}

pub spec fn left_in_column(loss_left: [u8], column: Column) -> Int {
  if Int(column) < loss_left.size { loss_left[Int(column)] } else { 100 }
}

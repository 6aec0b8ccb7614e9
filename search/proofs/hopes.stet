// Why holding the fields to a hope lets through just the walks that do no more than its damage.

part of search

spec fn Problem.is_foretold_from(self, forecast: Forecast, start: State, walk: [Size]) -> Bool {
  @is_contender(walk)
    and @foretells(forecast, walk)
    and @is_level(@from, start.values.all, start.populated, walk, 0)
}

spec fn Problem.keeps_within(self, damage: Int, walk: [Size]) -> Bool {
  is_walk(@network, @from, @to, walk)
    and is_tolerable(@network, @from, walk, @fields)
    and damage_on(@network, @from, walk, @fields) <= damage
}

// The walk loses at least this much of each important field.
spec fn Problem.loses_at_least(self, hope: [u8], walk: [Size]) -> Bool {
  hope.size == @fields.size and every at, field in @fields {
    field.importance == 0 or hope[at] <= loss_on(@network, @from, walk, field)
  }
}

spec fn hoped_damage(fields: [Field], hope: [u8], count: Int) -> Int {
  if not (0 < count <= min(fields.size, hope.size)) { return 0 }
  hoped_damage(fields, hope, count - 1) + Int(fields[count - 1].importance) * hope[count - 1]
}

// The held fields stand in for the first few of the problem's.
spec fn Problem.is_held_to(self, held: [Field], hope: [u8], count: Int) -> Bool {
  held.size <= count
    and (every field in held { field.importance == 0 })
    and every walk: List<Size> { @holds_walk(held, hope, count, walk) }
}

spec fn Problem.holds_walk(self, held: [Field], hope: [u8], count: Int, walk: [Size]) -> Bool {
  if not (0 <= count <= @fields.size) { return false }
  damage = damage_on(@network, @from, walk, @fields[..count])
  hoped = hoped_damage(@fields, hope, count)
  is_as_hoped = is_tolerable(@network, @from, walk, @fields[..count]) and damage <= hoped
  is_let_through = is_tolerable(@network, @from, walk, held)
  (if is_let_through { is_as_hoped })
    and if @loses_at_least(hope, walk) { hoped <= damage and is_let_through == is_as_hoped }
}

proof fn holding_goes_on(problem: Problem, held: [Field], hope: [u8], bound: Field, at: Size) {
  require problem.is_held_to(held, hope, at), at < problem.fields.size, at < hope.size

  spec field = problem.fields[at]

  require bound.name == field.name, bound.importance == 0
  require every percent in 0..=100 {
    tolerates(bound, percent)
      == (tolerates(field, percent) and (field.importance == 0 or percent <= hope[at]))
  }

  spec after = if matters(bound) { held + [bound] } else { held }
  claim problem.is_held_to(after, hope, at + 1)
}

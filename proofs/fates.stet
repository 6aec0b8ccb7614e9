// What a step's lookup does to a field's places, and why that's what the declarations say.

part of fates

spec fn sends(lookup: Lookup, name: Text, way: Place) -> Bool {
  lookup.get(name) is some(ways) and ways.items().has(way)
}

spec fn is_lookup_for(lookup: Lookup, step: Converter) -> Bool {
  every name: Text {
    every way: Place {
      sends(lookup, name, way)
        == declares(step, Transfer { from: name, to: way.name, percent_lost: way.percent_lost })
    }
  }
}

spec fn are_handed_on(before: [Place], lookup: Lookup, after: [Place]) -> Bool {
  have_own_names(after)
    and (every place in after { is_sent(before, lookup, place.name, place.percent_lost) })
    and every source in before {
      every way: Place {
        if sends(lookup, source.name, way) {
          has_as_good(after, way.name, min(source.percent_lost + way.percent_lost, 99))
        }
      }
    }
}

spec fn are_taken(sources: [Place], lookup: Lookup, best: Map<Text, Loss>) -> Bool {
  every source in sources {
    every way: Place {
      if sends(lookup, source.name, way) { is_taken(source, way, best) }
    }
  }
}

spec fn is_taken(source: Place, way: Place, best: Map<Text, Loss>) -> Bool {
  best.get(way.name) is some(least) and least <= source.percent_lost + way.percent_lost
}

spec fn is_sent(before: [Place], lookup: Lookup, name: Str, percent_lost: Int) -> Bool {
  any source in before {
    any way: Place {
      sends(lookup, source.name, way)
        and way.name == name
        and percent_lost == min(source.percent_lost + way.percent_lost, 99)
    }
  }
}

// One more step takes a field's places to its next ones.
proof fn places_follow(
  before: [Place],
  lookup: Lookup,
  after: [Place],
  field: Str,
  steps: [Converter],
  at: Int,
) {
  require 0 <= at < steps.size, is_lookup_for(lookup, steps[at])
  require are_places(before, field, steps[..at]), are_handed_on(before, lookup, after)
  claim are_places(after, field, steps[..at + 1])

  prove every source: Place {
    every transfer: Transfer {
      if arrives(field, steps[..at], source)
          and declares(steps[at], transfer)
          and transfer.from == source.name {
        has_as_good(after, transfer.to, min(source.percent_lost + transfer.percent_lost, 99))
      }
    }
  } by {
    prove sends(lookup, source.name, Place {
      name: transfer.to,
      percent_lost: transfer.percent_lost,
    })
  }
}

proof fn last_value_is_dropped(before: [Place], field: Str, steps: [Converter], at: Size) {
  require at < steps.size, before.size > 0, are_places(before, field, steps[..at])
  require are_places([], field, steps[..at + 1])
  claim is_report(:lost(at), [], field, steps)

  lost_stays_lost(field, steps, at + 1, steps.size)
}

proof fn lost_stays_lost(field: Str, steps: [Converter], earlier: Int, later: Int) {
  require 0 <= earlier <= later <= steps.size, not survives(field, steps[..earlier])
  claim not survives(field, steps[..later])

  if earlier < later { lost_stays_lost(field, steps, earlier, later - 1) }
}

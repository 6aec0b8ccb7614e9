// Finds the least damaging chain, and the shortest of those.
//
// What a converter costs depends on which fields are still there, so this searches the states of
// the record and not just the formats. A chain may visit a format twice, as when a detour picks up
// a default that a later step requires.
//
// The search itself is in a_star.stet. Its estimates come from prospects.stet, and for a question
// that turns out to be hard, from forecasts.stet too, as rounds.stet decides. Such a question is
// also given to a scout, which runs searches of its own (scouts.stet and races.stet).

part a_star, estimates, forecasts, hopes, problems, races, rounds, scouts
part proofs/forecasts, proofs/hopes, proofs/scouts, proofs/search

import ./best_cases { are_best_cases, best_cases }
import ../chains {
  Field, add_damage, is_at_most, max_fields, most_damage_per_field, most_loss, tolerates,
}
import ../fates { all_lost, most_coarsened }
import ./columns {
  Column, are_columns_of, column_of, columns_of, dead_end, left_in_column, unreached,
}
import ./finishes {
  Finish, blurred, by_way_of, can_supply, goes_before, offer, stand_for, stands_for,
}
import ../network { Edge, Format, Network, Position, Slot }
import ./prospects { Ending, Prospects, foresees, has_moves, foresees_throughout, is_set, left_in }
import ./values { Value, Values, are_all_in, are_moved, go_to, has_as_good }
import ../walks {
  damage_on, edge_at, format_at, is_direct, is_held, is_walk, is_tolerable, loss_on, may_take,
  reaches, slot_of, slots_of,
}
import ../work { Budget, allocation, fetch, glance, lookup, storing }

// Returns the indexes of the chain's converters, or none if no chain is allowed.
pub fn best_chain(
  network: Network,
  from: Format,
  to: Format,
  fields: [Field],
  edit budget: Budget,
) -> List<Size>? {
  require from != to
  proved require fields.size <= max_fields
  claim succeeds or budget.is_limited()
  claim if succeeds and result is some(best) { may_take(network, from, to, best, fields) }
  claim every walk: List<Size> {
    if succeeds and may_take(network, from, to, walk, fields) {
      result is some(best)
        and is_at_most(
          damage_on(network, from, best, fields),
          best.size,
          damage_on(network, from, walk, fields),
          walk.size,
        )
    }
  }

  budget.spend(fields.sum(field => work.of_name(field.name)))
  at_start = fields.filter_map(field => network.slot(from, field.name))
  prospects = Prospects.new(network, from, to, at_start, edit budget)

  ranked = by_rank(fields)
  prove at_start == slots_of(network, from, fields)

  // It's enough to beat the walks that stop as soon as they arrive, on the fields that matter.
  prove every walk: List<Size> {
    if may_take(network, from, to, walk, fields) {
      is_eligible(network, from, to, at_start, walks.cut_short(network, to, walk), ranked)
        and walks.cut_short(network, to, walk).size <= walk.size
        and damage_on(network, from, walks.cut_short(network, to, walk), ranked)
          <= damage_on(network, from, walk, fields)
    }
  } by {
    walks.cutting_short_does_no_harm(network, from, to, walk, fields)
    ranking_changes_nothing(network, from, walks.cut_short(network, to, walk), fields, ranked)
  }

  whole = Problem { network, prospects, from, to, at_start, fields: ranked, is_watched: [] }
  var race = Race.new(whole, budget)
  prove every walk: List<Size> {
    if is_eligible(network, from, to, at_start, walk, ranked) { whole.is_contender(walk) }
  }

  // It solves again, with more slots watched, until the best chain meets every requirement.
  var is_watched = List.filled(network.slots.size, false)
  loop {
    invariant prospects.marks_all_sources(is_watched) and identical(race.whole, whole)

    problem = Problem { ..whole, is_watched }
    prove every walk: List<Size> {
      if is_eligible(network, from, to, at_start, walk, ranked) { problem.is_contender(walk) }
    }

    found = solve(problem, edit race, edit budget) catch Overtaken(scout) { scout.best }
    best = try found
    if not whole.watch_unmet(best, edit is_watched, edit budget) {
      proof ranking_changes_nothing(network, from, best, fields, ranked)
      return best
    }
  }
}

// Returns the fields that matter, with the essential ones first and then the most important, since
// those are the quickest to rule an estimate out.
fn by_rank(fields: [Field]) -> List<Field> {
  claim is_permutation(result, fields.filter(matters))
  claim every j in 0..result.size {
    every i in 0..j {
      if result[i].is_essential == result[j].is_essential {
        result[i].importance >= result[j].importance
      } else {
        result[i].is_essential
      }
    }
  }

  fields.filter(matters).sorted_by(field => (not field.is_essential, -Int(field.importance)))
}

fn matters(field: Field) -> Bool {
  field.is_essential or field.ceiling is not none or field.importance > 0
}

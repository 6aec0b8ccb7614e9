// Finds the least damaging chain, and the shortest of those.
//
// What a converter costs depends on which fields are still there, so this searches the states of
// the record and not just the formats. A chain may visit a format twice, as when a detour picks up
// a default that a later step requires.
//
// How it fits together, from the outside in:
// 1. `best_chain`, below, ranks the fields and states a *problem* (problems.stet). It ignores the
//    requirements at first, and solves again with more slots *watched* if a chain breaks one.
// 2. `solve` (rounds.stet) gives the *main search* a turn. Most problems end there. Otherwise it
//    makes a wider forecast after each turn, tries its hopes, and lets it guide the search.
// 3. Meanwhile a *race* (races.stet) gives a share of the work to a *scout* (scouts.stet), which
//    solves for a few fields first and then for more and more. Whichever ends first has the answer.
// 4. The main search and each of the scout's are A* searches (a_star.stet) over *states*, which
//    hold the *values* that the fields have so far (values.stet).
// 5. A search takes chains in order of their *estimates* (estimates.stet). An estimate is always
//    optimistic, so a better one only saves work, and the first chain to arrive is still the best.
//
// Estimates come from three sources:
// - *Prospects* (prospects.stet) are cheap, and every search has them. They let each field take its
//   own way. An *ending* is what's left to lose from each slot, by one edge into the target.
// - A *forecast* (forecasts.stet) keeps the ways apart, and so sees that fields exclude each other.
//   It lists *finishes* for each format (finishes.stet). A finish is what's left to lose by one way
//   from there, and goes by *column* and not by slot (columns.stet). It's left out if even the
//   *best case* for the fields there (best_cases.stet) would lose more than is allowed.
// - A *floor* is the least damage that the scout has found for its first few fields. Only its own
//   later searches stand on it.
//
// A *hope* (hopes.stet) is what each field would lose by one finish from the start. Made into
// ceilings, it gives a smaller problem, which goes to `solve` again.
//
// A *slot* is a field of one format, and an *edge* is a converter (network.stet). The code calls a
// list of edges a chain, and the claims call it a *walk*. A *contender* is any allowed walk, which
// the answer has to match or beat. The tests' *rivals* are fields that exclude each other.
//
// The files in proofs/ say why the answer is the best, and define the terms in the claims. To read
// just the code of a file, run `stet doc search/rounds.stet --code`.

part a_star, estimates, forecasts, hopes, problems, races, rounds, scouts
part proofs/forecasts, proofs/hopes, proofs/scouts, proofs/search

import ../chains {
  Field, add_damage, is_at_most, max_fields, most_damage_per_field, most_loss, tolerates,
}
import ../fates { all_lost, most_coarsened }
import ../network { Edge, Format, Network, Position, Slot }
import ../walks {
  damage_on, edge_at, format_at, is_direct, is_held, is_tolerable, is_walk, loss_on, may_take,
  reaches, slot_of, slots_of,
}
import ../work { Budget, allocation, fetch, glance, lookup, storing }
import ./best_cases { are_best_cases, best_cases }
import ./columns {
  Column, are_columns_of, column_of, columns_of, dead_end, left_in_column, unreached,
}
import ./finishes { Finish, blurred, by_way_of, can_supply, goes_before, offer, stand_for }
import ./prospects { Ending, Prospects, is_set, left_in }
import ./values { Value, Values, are_moved, go_to, has_as_good }

// Returns the indexes of the chain's converters, or none if no chain is allowed.
pub fn best_chain(
  network: Network,
  from: Format,
  to: Format,
  fields: [Field],
  edit budget: Budget,
) -> List<Size>? {
  require from != to
  proved require fields.size <= max_fields
  claim succeeds or budget.is_limited()
  claim if succeeds and result is some(best) { may_take(network, from, to, best, fields) }
  claim every walk: List<Size> {
    if succeeds and may_take(network, from, to, walk, fields) {
      result is some(best)
        and is_at_most(
          damage_on(network, from, best, fields),
          best.size,
          damage_on(network, from, walk, fields),
          walk.size,
        )
    }
  }

  budget.spend(fields.sum(field => work.of_name(field.name)))
  at_start = fields.filter_map(field => network.slot(from, field.name))
  prospects = Prospects.new(network, from, to, at_start, edit budget)

  ranked = by_rank(fields)
  prove at_start == slots_of(network, from, fields)

  // It's enough to beat the walks that stop as soon as they arrive, on the fields that matter.
  prove every walk: List<Size> {
    if may_take(network, from, to, walk, fields) {
      is_eligible(network, from, to, at_start, walks.cut_short(network, to, walk), ranked)
        and walks.cut_short(network, to, walk).size <= walk.size
        and damage_on(network, from, walks.cut_short(network, to, walk), ranked)
          <= damage_on(network, from, walk, fields)
    }
  } by {
    walks.cutting_short_does_no_harm(network, from, to, walk, fields)
    ranking_changes_nothing(network, from, walks.cut_short(network, to, walk), fields, ranked)
  }

  whole = Problem { network, prospects, from, to, at_start, fields: ranked, is_watched: [] }
  var race = Race.new(whole, budget)
  prove every walk: List<Size> {
    if is_eligible(network, from, to, at_start, walk, ranked) { whole.is_contender(walk) }
  }

  // It solves again, with more slots watched, until the best chain meets every requirement.
  var is_watched = List.filled(network.slots.size, false)
  loop {
    invariant prospects.marks_all_sources(is_watched) and identical(race.whole, whole)

    problem = Problem { ..whole, is_watched }
    prove every walk: List<Size> {
      if is_eligible(network, from, to, at_start, walk, ranked) { problem.is_contender(walk) }
    }

    found = solve(problem, edit race, edit budget) catch Overtaken(scout) { scout.best }
    best = try found
    if not whole.watch_unmet(best, edit is_watched, edit budget) {
      proof ranking_changes_nothing(network, from, best, fields, ranked)
      return best
    }
  }
}

// Returns the fields that matter, with the essential ones first and then the most important, since
// those are the quickest to rule an estimate out.
fn by_rank(fields: [Field]) -> List<Field> {
  claim is_permutation(result, fields.filter(matters))
  claim every j in 0..result.size {
    every i in 0..j {
      if result[i].is_essential == result[j].is_essential {
        result[i].importance >= result[j].importance
      } else {
        result[i].is_essential
      }
    }
  }

  fields.filter(matters).sorted_by(field => (not field.is_essential, -Int(field.importance)))
}

fn matters(field: Field) -> Bool {
  field.is_essential or field.ceiling is not none or field.importance > 0
}

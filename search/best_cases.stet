// The best that the fields can be on reaching each format, if each could take its own way there.

import ../network { Format, Network }
import ./prospects { Prospects }
import ./values { Values, are_all_in, go_to }
import ../work { Budget, glance }

// The order of the formats only affects the time. It's quickest if most edges lead to later ones.
pub fn best_cases(
  network: Network,
  prospects: Prospects,
  from: Format,
  start: Values,
  order: [Format],
  edit budget: Budget,
) -> List<Values> {
  claim if succeeds {
    are_best_cases(result, network, prospects)
      and from < result.size
      and are_all_in(start.all, result[from].all)
  }

  var best = List.filled(network.formats.size, start.all_dropped())
  var is_stale = List.filled(best.size, false)
  best[from] = start
  is_stale[from] = true
  while is_stale.has(true) {
    invariant best.size == network.formats.size and is_stale.size == best.size
    invariant are_all_in(start.all, best[from].all)
      and are_spread(best, is_stale, network, prospects)

    budget.spend(2 * best.size * glance)
    for format in order {
      invariant best.size == network.formats.size and is_stale.size == best.size
      invariant are_all_in(start.all, best[from].all)
        and are_spread(best, is_stale, network, prospects)

      if is_stale[format] {
        spread(network, prospects, format, edit best, edit is_stale, edit budget)
      }
    }
  }

  best
}

// Takes a format's values along each of its edges, and marks the formats that gain by it.
fn spread(
  network: Network,
  prospects: Prospects,
  format: Format,
  edit best: [Values],
  edit is_stale: [Bool],
  edit budget: Budget,
) {
  proved require is_stale.size == best.size and are_spread(best, is_stale, network, prospects)
  claim if succeeds {
    are_spread(best, is_stale, network, prospects)
      and every each in 0..best.size { are_all_in((old best)[each].all, best[each].all) }
  }

  is_stale[format] = false
  for done, index in prospects.outgoing[format] {
    invariant every each in 0..best.size {
      are_all_in((old best)[each].all, best[each].all)
        and (is_stale[each] or identical(best[each], (old best)[each]))
        and (each == format or is_stale[each] or not (old is_stale)[each])
    }

    invariant every earlier in prospects.outgoing[format][..done] {
      is_stale[format] or has_crossed(best, format, earlier, network, prospects)
    }

    edge = network.edges[index]
    arriving = best[format].after(edge, prospects.may_arrive, edit budget)
    if best[edge.to].are_as_good_as(arriving, edit budget) { continue }
    best[edge.to].take_in(arriving, edit budget)
    is_stale[edge.to] = true
  }
}

// The claims are written in terms of these definitions.

// No edge would bring a format anything better than it has.
pub spec fn are_best_cases(best: [Values], network: Network, prospects: Prospects) -> Bool {
  best.size == network.formats.size and every format, leaving in prospects.outgoing {
    every index in leaving { has_crossed(best, format, index, network, prospects) }
  }
}

spec fn are_spread(
  best: [Values],
  is_stale: [Bool],
  network: Network,
  prospects: Prospects,
) -> Bool {
  every format, leaving in prospects.outgoing {
    every index in leaving {
      is_stale.get(format) == true or has_crossed(best, format, index, network, prospects)
    }
  }
}

pub spec fn has_crossed(
  best: [Values],
  format: Format,
  index: Size,
  network: Network,
  prospects: Prospects,
) -> Bool {
  if network.edges.get(index) is some(edge) and max(format, edge.to) < best.size {
    go_to(best[format].all, edge, prospects.may_arrive, best[edge.to].all)
  }
}

// A second way to find the best chain, which solves for a few fields first, and then for more and
// more. Each answer is a floor for the next search, which so knows if those fields exclude each
// other. With few fields there are few states, so it's also a cheap way to find out which
// requirements matter, or that there's no chain at all.

part of search

// There are too few ways to harm this many lesser fields for them to hold a search up.
const few_fields = 7

// A field is plainly the lesser if the one before it is more than this many times as important.
const steep_fall = 3

type Scout { shortlist: Shortlist, search: Search }

// What the scout's search is about, and what its earlier ones have found out.
type Shortlist {
  // The search follows the first `count` of these.
  ranked: List<Field>,
  count: Size,

  // What the count is to rise to, perhaps with stops on the way.
  planned: Size = 0,

  floors: List<Int>,
  is_watched: List<Bool>,

  // The last chain whose ceilings were checked. One only wins twice if it broke none.
  checked: List<Size> = [],
}
  claim max(@count, @planned) <= @ranked.size and @ranked.size <= max_fields
  claim @floors.size == @ranked.size + 1 and are_in_range(@floors)
  claim every later in @count + 1..@floors.size { @floors[later] == 0 }

// It starts with just the essential fields.
fn Scout.new(whole: Problem, edit budget: Budget) -> Scout {
  proved require whole.prospects.has_true_edges(whole.network)
  claim succeeds or budget.is_limited()
  claim if succeeds { result.is_underway(whole) }

  budget.spend(whole.fields.sum(field => work.of_scouting(field.name)))
  budget.spend(whole.network.slots.size * glance)
  shortlist = Shortlist {
    ranked: copy whole.fields,
    count: whole.fields.count(field => field.is_essential),
    floors: List.filled(whole.fields.size + 1, 0),
    is_watched: List.filled(whole.network.slots.size, false),
  }

  Scout { search: Search.new(shortlist.problem(whole), none, edit budget), shortlist }
}

// Goes on until it has the best chain that meets every requirement, or knows that there's none, or
// has done a turn's worth of work.
fn Scout.run(edit self, whole: Problem, turn: Int, edit budget: Budget) -> Progress {
  proved require whole.prospects.has_true_edges(whole.network) and @is_underway(whole)
  claim succeeds or budget.is_limited()
  claim if succeeds {
    if result is :ended(best) { whole.is_last_word(best?.edges) } else { @is_underway(whole) }
  }

  began = budget.spent
  loop {
    invariant @is_underway(whole)

    prove every walk: List<Size> {
      if whole.is_contender(walk) { @shortlist.problem(whole).is_contender(walk) }
    }

    left = turn - (budget.spent - began)
    progress = @search.run(@shortlist.problem(whole), none, left, edit budget)
    :ended(some(best)) = progress else return progress
    if @shortlist.learn_from(best, whole, edit budget) { return progress }
    @search = Search.new(@shortlist.problem(whole), none, edit budget)
  }
}

fn Shortlist.problem(self, whole: Problem) -> Problem {
  Problem { ..whole, fields: @ranked[..@count], is_watched: @is_watched, floors: @floors }
}

// Takes in the best chain for the fields so far, and returns whether there's no more to ask of it.
fn Shortlist.learn_from(edit self, best: Chain, whole: Problem, edit budget: Budget) -> Bool {
  proved require @suits(whole)
  proved require @problem(whole).is_answer(best.edges) and @problem(whole).is_least(best.damage)
  claim succeeds or budget.is_limited()
  claim if succeeds {
    if result { whole.is_last_word(best.edges) } else { @suits(whole) }
  }

  prove every walk: List<Size> {
    if whole.is_contender(walk) { @problem(whole).is_contender(walk) }
  }

  has_unmet = whole.watch_unmet(best.edges, edit @is_watched, edit budget)
  if not has_unmet and @count == @ranked.size { return true }

  @floors[@count] = best.damage
  if has_unmet { return false }
  if @planned <= @count { @plan(best.edges, whole, edit budget) }
  @count = @stop_on_the_way() else @planned
  false
}

// The weighty fields need a floor before many lesser ones join them. If the plan would skip that,
// this returns the count at which their importance falls away.
fn Shortlist.stop_on_the_way(self) -> Size? {
  claim if result is some(stop) { @count < stop < @planned }

  for at in @count + 1..@planned - few_fields {
    if @ranked[at - 1].importance > steep_fall * Int(@ranked[at].importance) { return at }
  }

  none
}

// Plans to double the number of fields. One with a ceiling waits its turn by importance, since most
// ceilings aren't in the way, and the weighty fields would otherwise wait for them all. But once a
// chain breaks a ceiling, those fields get half of the next places.
fn Shortlist.plan(edit self, chain: [Size], whole: Problem, edit budget: Budget) {
  proved require @suits(whole)
  claim succeeds or budget.is_limited()
  claim if succeeds { @suits(whole) and @count <= @planned }

  var more = @count + 1
  if chain != @checked and @ranked.any(field => field.ceiling is not none) {
    @checked = copy chain
    broken = broken_ceilings(whole, chain, @ranked[@count..], edit budget)
    if not broken.is_empty() {
      more = 2 * bring_forward(edit @ranked[@count..], broken, @count / 2 + 1, edit budget)
    }
  }

  @planned = min(@count + more, @ranked.size)
}

// Returns those of these fields that a chain takes over their ceilings.
fn broken_ceilings(
  problem: Problem,
  chain: [Size],
  fields: [Field],
  edit budget: Budget,
) -> List<Text> {
  claim succeeds or budget.is_limited()

  budget.spend(fields.size * glance)
  capped = fields.filter(field => field.ceiling is not none)
  budget.spend(capped.sum(field => work.of_name(field.name)))
  var values = Values.new(capped.map(field => problem.network.slot(problem.from, field.name)))
  for index in chain {
    budget.spend(glance)
    values = values.after(problem.network.edges[index], problem.prospects.may_arrive, edit budget)
  }

  var is_met = List.filled(capped.size, false)
  for value in values.all {
    if value.percent_lost <= most_loss(capped[value.field]) { is_met[value.field] = true }
  }

  var broken = List<Text>()
  for at, field in capped {
    if not is_met[at] { broken.push(field.name) }
  }

  broken
}

// Moves up to `room` fields to the front, and returns how many. It chooses those whose ceilings are
// broken, and then others that have ceilings, which the next chain may break instead.
fn bring_forward(edit fields: [Field], broken: [Text], room: Size, edit budget: Budget) -> Size {
  claim is_permutation(fields, old fields)

  budget.count(2 * fields.sum(field => work.of_name(field.name)))
  var chosen = Set.of(broken.first_items(room))
  for field in fields {
    if chosen.size < room and field.ceiling is not none { chosen.add(field.name) }
  }

  fields.sort_by(field => not chosen.has(field.name))
  chosen.size
}

// Why the scout's answer is that of the whole problem. Following fewer fields only lets more chains
// in, so each of its searches has all of the whole problem's rivals, and finds a true floor.

part of search

// It's the answer, and no more slots need watching.
spec fn Problem.is_last_word(self, answer: List<Size>?) -> Bool {
  @is_answer(answer) and if answer is some(best) { walks.can_run(@network, @at_start, best) }
}

spec fn Shortlist.suits(self, whole: Problem) -> Bool {
  is_permutation(@ranked, whole.fields)
    and whole.prospects.marks_all_sources(@is_watched)
    and every walk: List<Size> {
      if whole.is_rival(walk) {
        are_floors_of(whole.network, whole.from, @floors, walk, @ranked)
      }
    }
}

spec fn Scout.is_underway(self, whole: Problem) -> Bool {
  @shortlist.suits(whole) and @search.is_underway(@shortlist.problem(whole))
}

proof fn shortlisting_keeps_rivals(whole: Problem, shortlist: Shortlist, walk: [Size]) {
  require shortlist.suits(whole), whole.is_rival(walk)
  claim shortlist.problem(whole).is_rival(walk)
}

proof fn full_shortlist_answers(whole: Problem, shortlist: Shortlist, best: List<Size>) {
  require shortlist.suits(whole), shortlist.count == shortlist.ranked.size
  require shortlist.problem(whole).is_answer(best)
  claim whole.is_answer(best)

  prove every walk: List<Size> {
    if whole.is_rival(walk) { shortlist.problem(whole).is_rival(walk) }
  } by {
    shortlisting_keeps_rivals(whole, shortlist, walk)
  }

  prove every walk: List<Size> {
    damage_on(whole.network, whole.from, walk, shortlist.ranked[..shortlist.count])
      == damage_on(whole.network, whole.from, walk, whole.fields)
  }
}

// The fields that no search has followed yet have no floors, so they may change places.
proof fn reordering_keeps_floors(
  network: Network,
  from: Format,
  floors: [Int],
  walk: [Size],
  before: [Field],
  after: [Field],
  count: Size,
) {
  require is_permutation(after, before), count <= before.size, count <= after.size
  require after[..count] == before[..count]
  require every later in count + 1..floors.size { floors[later] == 0 }
  claim if are_floors_of(network, from, floors, walk, before) {
    are_floors_of(network, from, floors, walk, after)
  }
}

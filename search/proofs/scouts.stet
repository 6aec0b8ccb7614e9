// Why the scout's answer is that of the whole problem. Following fewer fields only lets more chains
// in, so each of its searches has all of the whole problem's contenders, and finds a true floor.

part of search

// It's the answer, and no more slots need watching.
spec fn Problem.is_last_word(self, answer: List<Size>?) -> Bool {
  @is_answer(answer) and if answer is some(best) { walks.can_run(@network, @at_start, best) }
}

spec fn Shortlist.suits(self, whole: Problem) -> Bool {
  is_permutation(@ranked, whole.fields)
    and whole.prospects.marks_all_sources(@is_watched)
    and every walk: List<Size> {
      if whole.is_contender(walk) {
        are_floors_of(whole.network, whole.from, @floors, walk, @ranked)
      }
    }
}

spec fn Scout.is_underway(self, whole: Problem) -> Bool {
  @shortlist.suits(whole) and @search.is_underway(@shortlist.problem(whole))
}

// The limit on work bounds a call's memory, however long the names are. tests/coming_back.stet
// measures the memory of the largest such questions.

import ./catalogs { renamed_funnel }

test "many fields can be merged under a name of ordinary length" {
  route = renamed_funnel(100_000, 20).ask()
  expect route.steps.size == 2 and route.damage == 0
  expect route.outcomes.all(outcome => outcome.fate == :coarsened("y".repeat(20), 1))
}

// The fates and places would take 16 MB.
test "a low limit doesn't allow for a long name in every fate" {
  expect renamed_funnel(2_000, 4_000).ask(:at_most(10_000_000)) fails :gave_up
}

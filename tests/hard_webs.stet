// Checks that a call comes back in reasonable time and memory on webs that are too hard for it.
// test/hard_questions.sh runs it.

import ./catalogs
import ./coming_back { comes_back, usual_time }
import ./webs { the_four }

// A web takes about twice as long as a row of stages to use up the default, which on a slow machine
// comes close to the usual time.
fn time_allowed() -> Duration {
  start = Clock.monotonic()
  _ = comes_back("a row of stages, to compare with", catalogs.forced_choices(40))
  max(usual_time, (Clock.monotonic() - start) * 3)
}

fn main() -> u8 {
  time = time_allowed()
  weighty = webs.web(4, 19).with_importance(1_000, the_four)
  capped = webs.strict_web(9, 29).with_ceiling(10, the_four)

  // An export keeps the four fields together, so no floor shows that they exclude each other on
  // every other route.
  results = [
    comes_back("a web with a quick export", weighty.with_export(the_four), (1, 5_600), time),
    comes_back("a strict web with a quick export", capped.with_export(the_four), (1, 5_600), time),
    comes_back("random web 135", webs.random_web(135), none, time),
  ]

  if results.has(false) { 1 } else { 0 }
}

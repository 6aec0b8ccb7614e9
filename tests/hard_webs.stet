// Checks that a call comes back in reasonable time and memory on webs that are too hard for it.
// test/hard_webs.sh runs it.

import ./catalogs { Question, link }
import ./coming_back { comes_back }
import ./webs { the_four }

// The export keeps the four fields together, so no floor shows that they exclude each other on
// every other route.
fn with_export(question: Question) -> Question {
  question.with_converters([link(question.from, question.to, the_four)])
}

fn main() -> u8 {
  weighty = webs.web(4, 19).with_importance(1_000, the_four)
  capped = webs.strict_web(9, 29).with_ceiling(10, the_four)
  results = [
    comes_back("a web with a quick export", with_export(weighty), best: (1, 5_600)),
    comes_back("a strict web with a quick export", with_export(capped), best: (1, 5_600)),
    comes_back("random web 135", webs.random_web(135)),
  ]

  if results.has(false) { 1 } else { 0 }
}

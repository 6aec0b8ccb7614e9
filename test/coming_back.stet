// Checks that a call comes back in reasonable time and memory, however hard its question is.

import tasks
import ../tests/catalogs { Question }

const limits = tasks.Limits { cpu: :total(10s), memory: 1_000_000_000 }

fn answer(question: Question) -> Text {
  route = question.catalog.find_route(question.from, question.to, question.fields) catch refusal {
    return "{refusal}"
  }

  "{route.steps.size} steps, with damage {route.damage}"
}

fn comes_back(title: Str, question: Question) -> Bool {
  start = Clock.monotonic()
  said = tasks.isolated(limits: limits, () => answer(question)) catch tasks.StopReport(report) {
    Console.print("{title}: STOPPED for {report.reason}")
    return false
  }

  Console.print("{title}: {said} ({(Clock.monotonic() - start).ms()} ms)")
  true
}

fn main() -> u8 {
  results = [
    comes_back("ladder(40)", catalogs.ladder(40)),
    comes_back("stamps(16)", catalogs.stamps(16)),
  ]

  if results.has(false) { 1 } else { 0 }
}

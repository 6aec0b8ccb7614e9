// Proves what `Route.run` does. A function can't make claims about the closure that it's given, so
// this passes one that notes each call, and that may give any answer or fail at any step.

import ./chains { Route }
import ./converters { Converter }

pub data Call { step: Converter, record: Int }
pub data Jammed { at: Size }

// The call at each index returns the answer at that index, or fails if the answers have run out.
pub fn run_with_answers(route: Route, record: Int, answers: [Int], edit calls: List<Call>) -> Int
    fails Jammed {
  proved require calls.is_empty()

  // There's one call for each step, in order, and none after a failure.
  claim calls.size == min(route.steps.size, answers.size + 1)

  // Each is given what the one before it returned.
  claim every at, call in calls {
    call.step == route.steps[at] and call.record == if at == 0 { record } else { answers[at - 1] }
  }

  // The caller gets the failure, or else the last answer.
  claim if answers.size < route.steps.size {
    fails Jammed(failure) and failure.at == answers.size
  } else {
    succeeds and result == if calls.is_empty() { record } else { answers[calls.size - 1] }
  }

  route.run(record, (step, given) => {
    calls.push(Call { step, record: given })
    answers.get(calls.size - 1) else fail Jammed { at: calls.size - 1 }
  })
}

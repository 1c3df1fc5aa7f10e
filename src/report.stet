// What verifying a provider found.

import ./contract { ExampleId }
import ./replay { Verdict }

pub data Outcome { example: ExampleId, verdict: Verdict }

pub data Report {
  // There's one for each example, in the order of the contracts.
  outcomes: List<Outcome>,

  // The fields that some reply had and no contract mentions, by a path such as lines[].sku. Each
  // has the first example whose reply had it.
  unused: Map<Text, ExampleId>,
}

// A run with no examples doesn't pass, since that usually means that the contracts weren't found.
pub fn Report.passed(self) -> Bool {
  claim result
    == (@outcomes.size > 0 and every outcome in @outcomes { outcome.verdict is :verified })

  not @outcomes.is_empty() and @outcomes.all(outcome => outcome.verdict is :verified)
}

// Returns the examples that weren't verified, for each caller that has any.
pub fn Report.failures_by_caller(self) -> Map<Text, List<Outcome>> {
  claim every outcome in @outcomes {
    outcome.verdict is :verified
      or (result.get(outcome.example.caller) is some(failures)
        and failures.any(each => identical(each, outcome)))
  }

  @outcomes
    .filter(outcome => outcome.verdict is not :verified)
    .group_by(outcome => outcome.example.caller)
}

// What verifying a provider found.

import json
import ./contract { Example, ExampleId }
import ./contradictions { Contradiction }
import ./impact
import ./path { Step, path_text, place_name }
import ./replay { Verdict }
import ./usage { Sightings }
import ./value { Value }

pub data Outcome { example: ExampleId, verdict: Verdict }

pub type Report {
  // There's one for each example, in the order of the contracts.
  pub readonly outcomes: List<Outcome>,

  pub readonly contradictions: List<Contradiction>,

  // The fields that some reply had and no contract mentions, by a path such as lines[].sku. Each
  // has the first example whose reply had it.
  pub readonly unused: Map<Text, ExampleId>,

  examples: List<Example>,
  mentioned: Map<Text, List<Step>>,
}

// `becomes` holds the field's new value, as JSON.
pub type Change = removed | becomes(Text)

// No contract or reply has a field with this path. It's probably misspelled, so it wouldn't be
// safe to answer that nobody relies on it.
pub data UnknownField { field: Text }

pub UnknownField is Shown {
  fn text(self) -> Text { "no contract or reply has the field {@field}" }
}

pub fn new(
  take examples: List<Example>,
  take outcomes: List<Outcome>,
  sightings: Sightings,
) -> Report {
  var mentioned = Map<Text, List<Step>>()
  for path in usage.mentioned_paths(examples) {
    if path.last() is some(:field(_)) { mentioned[path_text(path)] = path }
  }

  Report {
    outcomes,
    contradictions: contradictions.find(examples),
    unused: sightings.unused(examples),
    examples,
    mentioned,
  }
}

// Whether every example was verified, and none contradicts another.
// A run with no examples doesn't pass, since that usually means that the contracts weren't found.
pub fn Report.passed(self) -> Bool {
  claim result
    == (@outcomes.size > 0
      and @contradictions.size == 0
      and every outcome in @outcomes { outcome.verdict is :verified })

  not @outcomes.is_empty()
    and @contradictions.is_empty()
    and @outcomes.all(outcome => outcome.verdict is :verified)
}

// Returns the examples that weren't verified, for each caller that has any.
pub fn Report.failures_by_caller(self) -> Map<Text, List<Outcome>> {
  claim every outcome in @outcomes {
    outcome.verdict is :verified
      or (result.get(outcome.example.caller) is some(failures)
        and failures.any(each => identical(each, outcome)))
  }

  // Nobody is blamed for an example that was verified, or that's someone else's.
  claim every caller, failures in result {
    failures.size > 0 and every failure in failures {
      failure.example.caller == caller
        and failure.verdict is not :verified
        and @outcomes.any(each => identical(each, failure))
    }
  }

  @outcomes
    .filter(outcome => outcome.verdict is not :verified)
    .group_by(outcome => outcome.example.caller)
}

// Returns the examples that mention a field or anything beneath it. `field` is a path such as
// lines[].sku.
pub fn Report.who_relies_on(self, field: Str) -> List<ExampleId> fails UnknownField {
  @examples_where(field, (example, path) => usage.mentioned_paths([example]).has(path))
}

// Returns the examples that wouldn't accept a change to a field. It goes by the contracts, so it
// includes examples that couldn't be run. It fails with a json.Error if the new value isn't JSON.
pub fn Report.who_would_break(self, field: Str, change: Change) -> List<ExampleId>
    fails UnknownField | json.Error {
  replacement: Value? = match change {
    :removed => none
    :becomes(text) => value.parse(text)
  }

  @examples_where(field, (example, path) => impact.rejects(example.reply, path, replacement))
}

fn Report.examples_where(self, field: Str, test: fn(Example, [Step]) -> Bool) -> List<ExampleId>
    fails UnknownField {
  if @unused.has(field) { return [] }
  path = @mentioned.get(field) else fail UnknownField { field }
  @examples.filter_map(example => if test(example, path) { some(example.id) } else { none })
}

pub Report is Shown {
  fn text(self) -> Text {
    verified = @outcomes.count(outcome => outcome.verdict is :verified)
    total = @outcomes.size.with_noun("example", "examples")
    var lines: List<Text> = [
      "{if @passed() { "Passed" } else { "Failed" }}: {verified.with_commas()} of {total} verified.",
    ]

    for caller, failures in @failures_by_caller() {
      lines += ["", "Failures for {caller}:"]
      for failure in failures {
        lines.push("  {json.quote(failure.example.name)}")
        for problem in failure.verdict.problems() { lines.push("    {problem}") }
      }
    }

    if not @contradictions.is_empty() { lines += ["", "Contradictions:"] }
    for each in @contradictions {
      lines.push("  {place_name(each.path)}, for {each.request} given {json.quote(each.given)}")
      for side in each.expectations { lines.push("    {side.example} expects {side.expected}") }
    }

    if not @unused.is_empty() { lines += ["", "Fields that nobody relies on:"] }
    for field, example in @unused { lines.push("  {field}, in the reply to {example}") }

    lines.join("\n")
  }
}

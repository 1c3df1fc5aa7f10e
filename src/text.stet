// A report's text.

part of report

pub Report is Shown {
  fn text(self) -> Text {
    var lines: List<Text> = [@summary()]
    @add_failures(edit lines)
    @add_contradictions(edit lines)
    @add_unused(edit lines)
    @add_uncalled(edit lines)
    @add_unplaced(edit lines)
    @add_unseen(edit lines)
    lines.join("\n")
  }
}

fn Report.summary(self) -> Text {
  word = if @passed() { "Passed" } else { "Failed" }
  verified = @outcomes.count(outcome => outcome.verdict is :verified)
  total = @outcomes.size.with_noun("example", "examples")
  skipped = if @skipped > 0 { ", {@skipped.with_commas()} skipped" } else { "" }
  "{word}: {verified.with_commas()} of {total} verified{skipped}."
}

fn Report.add_failures(self, edit lines: List<Text>) {
  for caller, failures in @failures_by_caller() {
    lines += ["", "Failures for {on_one_line(caller)}:"]
    for failure in failures {
      at = if failure.placement is :at(endpoint) { " at {json.quote(endpoint)}" } else { "" }
      lines.push("  {json.quote(failure.example.name)}{at}")
      for problem in problem_lines(failure.verdict) { lines.push("    {problem}") }
    }
  }
}

fn problem_lines(verdict: Verdict) -> List<Text> {
  if verdict is :broken(mismatches) { abridging.lines(mismatches) } else { verdict.problems() }
}

fn Report.add_contradictions(self, edit lines: List<Text>) {
  if @contradictions.is_empty() { return }

  lines += ["", "Contradictions:"]
  for each in @contradictions {
    lines.push("  For {each.request} given {json.quote(each.given)}")
    for conflict in each.conflicts {
      lines.push("    {place_name(conflict.path)}")
      for side in conflict.expectations {
        lines.push("      {side.example} expects {side.expected}")
      }
    }
  }
}

// With endpoints, a section for each takes the place of the one for the whole service.
fn Report.add_unused(self, edit lines: List<Text>) {
  if @endpoints is none {
    lines += section("Fields that nobody relies on:", unused_lines(@unused))
    return
  }

  for endpoint, fields in @unused_at {
    heading = "Fields that nobody relies on at {json.quote(endpoint)}:"
    lines += section(heading, unused_lines(fields))
  }
}

fn unused_lines(fields: Map<Text, ExampleId>) -> List<Text> {
  fields.map((field, example) => "{field}, in the reply to {example}")
}

fn Report.add_uncalled(self, edit lines: List<Text>) {
  lines += section("Endpoints that nobody calls:", @unused_endpoints.map(name => json.quote(name)))
}

fn Report.add_unplaced(self, edit lines: List<Text>) {
  var unplaced = List<Text>()
  for entry in @entries {
    if entry.placement.problem() is some(problem) { unplaced.push("{entry.example.id}: {problem}") }
  }

  lines += section("Examples with no endpoint:", unplaced)
}

fn Report.add_unseen(self, edit lines: List<Text>) {
  for endpoint, fields in @unseen_at {
    lines += section("Fields that no reply had at {json.quote(endpoint)}:", unseen_lines(fields))
  }

  lines += section("Fields that no reply had:", unseen_lines(@unseen_unplaced))
}

fn unseen_lines(fields: Map<Text, ExampleId>) -> List<Text> {
  fields.map((field, example) => "{field}, mentioned by {example}")
}

// A section with no entries is left out.
fn section(heading: Str, entries: [Text]) -> List<Text> {
  if entries.is_empty() { return [] }
  ["", heading] + entries.map(entry => "  {entry}")
}

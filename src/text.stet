// A report's text.

part of report

pub Report is Shown {
  fn text(self) -> Text {
    var lines: List<Text> = [@summary()]
    lines += @failure_sections()
    lines += @contradiction_section()
    lines += @unused_sections()
    lines += @uncalled_section()
    lines += @unplaced_section()
    lines += @unseen_sections()
    lines.join("\n")
  }
}

fn Report.summary(self) -> Text {
  word = if @passed() { "Passed" } else { "Failed" }
  verified = @outcomes.count(outcome => outcome.verdict is :verified)
  total = @outcomes.size.with_noun("example", "examples")
  skipped = if @skipped > 0 { ", {@skipped.with_commas()} skipped" } else { "" }
  "{word}: {verified.with_commas()} of {total} verified{skipped}."
}

fn Report.failure_sections(self) -> List<Text> {
  var lines = List<Text>()
  for caller, failures in @failures_by_caller() {
    lines += ["", "Failures for {on_one_line(caller)}:"]
    for failure in failures {
      at = if failure.placement is :at(endpoint) { " at {json.quote(endpoint)}" } else { "" }
      lines.push("  {json.quote(failure.example.name)}{at}")
      for problem in problem_lines(failure.verdict) { lines.push("    {problem}") }
    }
  }

  lines
}

fn problem_lines(verdict: Verdict) -> List<Text> {
  if verdict is :broken(mismatches) { abridging.lines(mismatches) } else { verdict.problems() }
}

fn Report.contradiction_section(self) -> List<Text> {
  if @contradictions.is_empty() { return [] }

  var lines: List<Text> = ["", "Contradictions:"]
  for each in @contradictions {
    lines.push("  For {each.request} given {json.quote(each.given)}")
    for conflict in each.conflicts {
      lines.push("    {place_name(conflict.path)}")
      for side in conflict.expectations {
        lines.push("      {side.example} expects {side.expected}")
      }
    }
  }

  lines
}

// With endpoints, a section for each takes the place of the one for the whole service.
fn Report.unused_sections(self) -> List<Text> {
  if @endpoints is none {
    return section("Fields that nobody relies on:", unused_lines(@unused))
  }

  var lines = List<Text>()
  for endpoint, fields in @unused_at {
    heading = "Fields that nobody relies on at {json.quote(endpoint)}:"
    lines += section(heading, unused_lines(fields))
  }

  lines
}

fn unused_lines(fields: Map<Text, ExampleId>) -> List<Text> {
  fields.map((field, example) => "{field}, in the reply to {example}")
}

fn Report.uncalled_section(self) -> List<Text> {
  section("Endpoints that nobody calls:", @unused_endpoints.map(name => json.quote(name)))
}

fn Report.unplaced_section(self) -> List<Text> {
  var unplaced = List<Text>()
  for entry in @entries {
    if entry.placement.problem() is some(problem) { unplaced.push("{entry.example.id}: {problem}") }
  }

  section("Examples with no endpoint:", unplaced)
}

fn Report.unseen_sections(self) -> List<Text> {
  var lines = List<Text>()
  for endpoint, fields in @unseen_at {
    lines += section("Fields that no reply had at {json.quote(endpoint)}:", unseen_lines(fields))
  }

  lines + section("Fields that no reply had:", unseen_lines(@unseen_unplaced))
}

fn unseen_lines(fields: Map<Text, ExampleId>) -> List<Text> {
  fields.map((field, example) => "{field}, mentioned by {example}")
}

// A section with no entries is left out.
fn section(heading: Str, entries: [Text]) -> List<Text> {
  if entries.is_empty() { return [] }
  ["", heading] + entries.map(entry => "  {entry}")
}

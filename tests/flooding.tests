// However much is wrong with a reply, the text stays short and the data has all of it.

import contracts { Mismatch, Report }
import ./helpers { contract, verify_reply }

// The lines beneath the failures' headings.
fn problem_lines(report: Report) -> List<Text> {
  "{report}".lines().filter_map(line => line.strip_prefix("    ").map(rest => Text(rest)))
}

fn mismatches_in(report: Report) -> List<Mismatch> {
  :broken(found) = report.outcomes[0].verdict else return []
  found
}

fn list_of(count: Size, item: Str) -> Text { "[" + List.filled(count, Text(item)).join(",") + "]" }

const needs_ids = `{"rows": {"$each": {"id": {"$kind": "integer"}}}, "n": 1}`

fn renamed_rows(count: Size) -> Text { `{"n": 2, "rows": ` + list_of(count, `{"ID": 1}`) + "}" }

test "a field that's wrong in every row has three lines, and one that counts the rest" {
  (count, rest) =
    each((3, ""), (4, "and 1 more at rows[].id\n"), (10_000, "and 9,997 more at rows[].id\n"))

  report = verify_reply([contract("billing", needs_ids)], renamed_rows(count))
  expect mismatches_in(report).size == count + 1
  expect problem_lines(report).join("\n") == """
    rows[0].id: expected an integer, but it's missing
    rows[1].id: expected an integer, but it's missing
    rows[2].id: expected an integer, but it's missing
    {rest}n: expected 1, but found 2
    """
}

test "each example's mismatches are counted by themselves" {
  lines = problem_lines(verify_reply(List.filled(2, contract("a", needs_ids)), renamed_rows(5)))
  expect lines.size == 10 and lines[..5] == lines[5..]
}

test "a long value is cut after 200 characters, but only in the text" {
  (size, shown) = each(
    (198, "é".repeat(198) + `"`),
    (199, "é".repeat(199) + "..."),
    (5_000_000, "é".repeat(199) + "..."),
  )

  value = `"` + "é".repeat(size) + `"`
  report = verify_reply([contract("billing", `{"s": "a"}`)], `{"s": ` + value + "}")
  expect problem_lines(report) == [`s: expected "a", but found "` + shown]
  expect mismatches_in(report) == [Mismatch { path: "s", expected: `"a"`, found: value }]
}

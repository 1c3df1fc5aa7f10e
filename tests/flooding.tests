// However much is wrong with a reply, the text stays short and the data has all of it.

import contracts { Mismatch, Report }
import ./helpers { contract, verify_reply }

// The lines beneath the failures' headings.
fn problem_lines(report: Report) -> List<Text> {
  "{report}".lines().filter_map(line => line.strip_prefix("    ").map(rest => Text(rest)))
}

fn mismatches_in(report: Report) -> List<Mismatch> {
  :broken(found) = report.outcomes[0].verdict else return []
  found
}

fn list_of(count: Size, item: Str) -> Text { "[" + List.filled(count, Text(item)).join(",") + "]" }

const needs_ids = `{"rows": {"$each": {"id": {"$kind": "integer"}}}, "n": 1}`

fn renamed_rows(count: Size) -> Text { `{"n": 2, "rows": ` + list_of(count, `{"ID": 1}`) + "}" }

test "a field that's wrong in every row has three lines, and one that counts the rest" {
  (count, rest) =
    each((3, ""), (4, "and 1 more at rows[].id\n"), (10_000, "and 9,997 more at rows[].id\n"))

  report = verify_reply([contract("billing", needs_ids)], renamed_rows(count))
  expect mismatches_in(report).size == count + 1
  expect problem_lines(report).join("\n") == """
    rows[0].id: expected an integer, but it's missing
    rows[1].id: expected an integer, but it's missing
    rows[2].id: expected an integer, but it's missing
    {rest}n: expected 1, but found 2
    """
}

test "each example's mismatches are counted by themselves" {
  lines = problem_lines(verify_reply(List.filled(2, contract("a", needs_ids)), renamed_rows(5)))
  expect lines.size == 10 and lines[..5] == lines[5..]
}

test "a long value is cut after 200 characters, but only in the text" {
  (size, shown) = each(
    (198, "é".repeat(198) + `"`),
    (199, "é".repeat(199) + "..."),
    (5_000_000, "é".repeat(199) + "..."),
  )

  value = `"` + "é".repeat(size) + `"`
  report = verify_reply([contract("billing", `{"s": "a"}`)], `{"s": ` + value + "}")
  expect problem_lines(report) == [`s: expected "a", but found "` + shown]
  expect mismatches_in(report) == [Mismatch { path: "s", expected: `"a"`, found: value }]
}

// Only a list's positions may be ignored, and not a name's digits or what looks like a position.
table Name       | json: Str | step: Str {
  plain_0        | `"a0"`    | ".a0"
  plain_1        | `"a1"`    | ".a1"
  bracketed_0    | `"[0]"`   | `["[0]"]`
  bracketed_1    | `"[1]"`   | `["[1]"]`
  after_quote_0  | `"\"[0]"` | `["\"[0]"]`
  after_quote_1  | `"\"[1]"` | `["\"[1]"]`
  with_backslash | `"\\"`    | `["\\"]`
}

type Cell = right | wrong | missing
type Cells = List<Cell> where it.size <= 12
type Rows = List<[Cells; 2]> where it.size <= 12

fn object_of(names: [Name], value: fn(Int) -> Text) -> Text {
  "\{" + List.filled_by(names.size, i => "{names[i].json}: {value(i)}").join(",") + "}"
}

fn cells_json(cells: [Cell]) -> Text {
  items = cells.map(cell => match cell {
    :right => `{"v": 1}`
    :wrong => `{"v": 2}`
    :missing => "\{}"
  })

  "[" + items.join(",") + "]"
}

test "every mismatch is among the first three of its kind, or is counted in place of the fourth" (
  first: Name,
  rows: Rows,
) {
  names = [first, Name.all[(Int(first) + 1) % Name.all.size]]
  shape = `{"$each": ` + object_of(names, _ => `{"$each": {"v": 1}}`) + "}"
  reply = "[" + rows.map(row => object_of(names, i => cells_json(row[i]))).join(",") + "]"
  totals = [0, 1].map(column => rows.sum(row => row[column].count(cell => cell is not :right)))

  var lines = List<Text>(), so_far = [0, 0]
  for i, row in rows {
    for column, name in names {
      for j, cell in row[column] {
        if cell is :right { continue }
        so_far[column] += 1
        instead = if cell is :wrong { "found 2" } else { "it's missing" }
        if so_far[column] <= 3 {
          lines.push("[{i}]{name.step}[{j}].v: expected 1, but {instead}")
        }

        if so_far[column] == 4 {
          lines.push("and {totals[column] - 3} more at []{name.step}[].v")
        }
      }
    }
  }

  report = verify_reply([contract("a", shape)], reply)
  expect problem_lines(report) == lines
  expect mismatches_in(report).size == totals.sum()
}

test "any found value is shown up to its 200th character, however many bytes each takes" {
  size = each(196..204)
  piece = each("x", "é", "\u{1f600}", `\n`, `\\`)
  value = each(`"` + piece.repeat(size / piece.char_count()) + `"`, "0." + "1".repeat(size))
  characters = value.char_list().map(c => "{c}")
  shown = characters.first_items(200).join("") + if characters.size > 200 { "..." } else { "" }
  expect problem_lines(verify_reply([contract("a", "null")], value))
    == ["the reply: expected null, but found {shown}"]
}

test "a list's mismatches are shortened, but a contradiction about it has every place" {
  all = [contract("a", "[1,2,3,4,5]", name: "x"), contract("b", `{"$each":0}`, name: "x")]
  lines = problem_lines(verify_reply(all, "[0,0,0,0,0]"))
  expect lines[..4] == [
    "[0]: expected 1, but found 0",
    "[1]: expected 2, but found 0",
    "[2]: expected 3, but found 0",
    "and 2 more at []",
  ]

  expect lines[4..]
    == [0, 1, 2, 3, 4].flat_map(i => ["[{i}]", "  a \"x\" expects {i + 1}", "  b \"x\" expects 0"])
}

test "an expected value is never cut" {
  expected = "\"{"p".repeat(300)}\""
  expect problem_lines(verify_reply([contract("a", expected)], "\"{"q".repeat(300)}\""))
    == ["the reply: expected {expected}, but found \"{"q".repeat(199)}..."]
}

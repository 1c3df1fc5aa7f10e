import contracts { Report }
import json
import ./helpers { Trouble, contract, verify_reply }

test "a clean report is one line" {
  expect "{verify_reply([contract("billing", "1")], "1")}" == "Passed: 1 of 1 example verified."
  expect "{verify_reply([], "1")}" == "Failed: 0 of 0 examples verified."
}

test "a report has failures by caller, contradictions and unused fields" {
  all = [contract("billing", `{"id": 7}`), contract("mobile", `{"id": "7", "eta": 1}`)]
  expect "{verify_reply(all, `{"id": 7, "fax": 1}`)}" == """
    Failed: 1 of 2 examples verified.

    Failures for mobile:
      "it"
        id: expected "7", but found 7
        eta: expected 1, but it's missing

    Contradictions:
      For null given "default"
        id
          billing "it" expects 7
          mobile "it" expects "7"

    Fields that nobody relies on:
      fax, in the reply to billing "it"
    """
}

test "a report says why an example got no reply to compare" {
  outage = Trouble { reason: "the database is down" }
  all = ["new", "down", "crashes", "garbled"].map(given => contract("billing", "1", given))
  report = contracts.verify(
    all,
    condition => match condition {
      "new" => none
      "down" => fail outage
      else => some(condition == "crashes")
    },
    (edit crashes, _) => if crashes { fail outage } else { "<html>" },
  )

  expect report.outcomes.flat_map(outcome => outcome.verdict.problems()) == [
    `the provider doesn't know the condition "new"`,
    `couldn't set up "down": the database is down`,
    "the provider failed: the database is down",
    "the reply must be JSON, but has a syntax error at byte 0",
  ]
}

test "a batch request that callers disagree about at every item isn't repeated for each" {
  ids = "[" + List.filled_by(500, i => "{1000 + i}").join(",") + "]"
  all = [contract("billing", ids, request: ids), contract("mobile", `{"$each": "x"}`, request: ids)]
  expect "{verify_reply(all, ids)}".count(ids) == 1
}

test "a caller's name can't make a failed report say that it passed" {
  report = verify_reply([contract("a\nPassed: 1 of 1 example verified.\n", "1")], "2")
  expect not "{report}".lines().any(line => line.starts_with("Passed"))
}

// Returns a report with a line of every kind, which has `words` wherever it quotes anyone.
fn report_quoting(words: Str) -> Report {
  quoted = json.quote(words)
  all = [("up", "1"), ("up", "2"), ("new", "1"), ("down", "1"), ("crashes", "1")].map(
    ((given, end)) => {
      reply = "\{{quoted}: {json.quote("{words} {end}")}}"
      contract(words, reply, "{given} {words}", "[{quoted}]", words)
    }
  )

  contracts.verify(
    all,
    condition => match condition.cut(' ').0 {
      "new" => none
      "down" => fail Trouble { reason: words }
      given => some(given == "crashes")
    },
    (edit crashes, _) => {
      if crashes { fail Trouble { reason: words } }
      "\{{quoted}: {quoted}, {json.quote("extra {words}")}: 1}"
    },
  )
}

fn indents(text: Str) -> List<Int> { text.lines().map(line => line.size - line.trim_start().size) }

test "nothing that a report quotes can change its lines, or send a control code" {
  report = report_quoting("a{Char(u8(each(0..32)))}b")
  text = "{report}"
  expect indents(text) == indents("{report_quoting("ab")}")
  expect text.bytes.all(c => c >= ' ' or c == '\n')
  expect "{report.outcomes[0].example}".bytes.all(c => c >= ' ')
}

// Returns the text of two reports, which have `words` wherever they name an endpoint or a router's
// failure. One lists an endpoint that nobody calls, and the other has unplaced examples.
fn endpoints_quoting(words: Str) -> Text {
  hopeful = contract("mobile", "\{{json.quote(words)}: \{\"$optional\": 1}}", request: "0")
  reports = [1, 3].map(
    count => contracts.verify_endpoints(
      List.filled_by(count, i => contract("billing", "1", request: "{i}")) + [hopeful],
      ["{words} 0", "{words} idle"],
      request => if request == "2" { fail Trouble { reason: words } } else { "{words} {request}" },
      _ => some(0),
      (edit _, _) => `{"fax": 1}`,
    )
  )

  "{reports[0]}\n{reports[1]}"
}

test "nor can an endpoint's name or a router's failure" {
  text = endpoints_quoting("a{Char(u8(each(0..32)))}b")
  expect indents(text) == indents(endpoints_quoting("ab"))
  expect text.bytes.all(c => c >= ' ' or c == '\n')
}

import contracts
import ./helpers { contract, verify_reply }

test "a clean report is one line" {
  expect "{verify_reply([contract("billing", "1")], "1")}" == "Passed: 1 of 1 example verified."
  expect "{verify_reply([], "1")}" == "Failed: 0 of 0 examples verified."
}

test "a report has failures by caller, contradictions and unused fields" {
  all = [contract("billing", `{"id": 7}`), contract("mobile", `{"id": "7", "eta": 1}`)]
  expect "{verify_reply(all, `{"id": 7, "fax": 1}`)}" == """
    Failed: 1 of 2 examples verified.

    Failures for mobile:
      "it"
        id: expected "7", but found 7
        eta: expected 1, but it's missing

    Contradictions:
      For null given "default"
        id
          billing "it" expects 7
          mobile "it" expects "7"

    Fields that nobody relies on:
      fax, in the reply to billing "it"
    """
}

data Outage {}

Outage is Shown {
  fn text(self) -> Text { "the database is down" }
}

test "a report says why an example got no reply to compare" {
  all = ["new", "down", "crashes", "garbled"].map(given => contract("billing", "1", given))
  report = contracts.verify(
    all,
    condition => match condition {
      "new" => none
      "down" => fail Outage {}
      else => some(condition == "crashes")
    },
    (edit crashes, _) => if crashes { fail Outage {} } else { "<html>" },
  )

  expect report.outcomes.flat_map(outcome => outcome.verdict.problems()) == [
    `the provider doesn't know the condition "new"`,
    `couldn't set up "down": the database is down`,
    "the provider failed: the database is down",
    "the reply must be JSON, but has a syntax error at byte 0",
  ]
}

test "a batch request that callers disagree about at every item isn't repeated for each" {
  ids = "[" + List.filled_by(500, i => "{1000 + i}").join(",") + "]"
  all = [contract("billing", ids, request: ids), contract("mobile", `{"$each": "x"}`, request: ids)]
  expect "{verify_reply(all, ids)}".count(ids) == 1
}

test "a caller's name can't make a failed report say that it passed" {
  report = verify_reply([contract("a\nPassed: 1 of 1 example verified.\n", "1")], "2")
  expect not "{report}".lines().any(line => line.starts_with("Passed"))
}

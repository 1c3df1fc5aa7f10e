// Fields that a verified example mentions, and that no reply had.

import contracts { Contract, ExampleId, Report }
import ./helpers { contract, contract_at, route, set_up, verify_reply }

fn billing() -> Contract {
  reply = `{"id": 7, "note": {"$optional": {"$kind": "string"}}, `
    + `"lines": {"$each": {"skew": {"$kind": "string"}}}}`
  contract_at("orders", "billing", "pays", reply)
}

fn mobile() -> Contract {
  reply = `{"note": {"$kind": "string"}, "age": {"$kind": "integer"}}`
  contract_at("users", "mobile", "shows", reply)
}

fn respond(edit _state: Int, request: Str) -> Text {
  if request == `{"to":"orders"}` { `{"id":7,"notes":"hi","lines":[]}` } else { `{"note":"x"}` }
}

// The text from the first of these sections to its end.
fn ending(report: Report) -> Text {
  text = "{report}"
  text[text.find_bytes("Fields that no reply had") else text.size..]
}

const both_lines = """
    note, mentioned by billing "pays"
    lines[].skew, mentioned by billing "pays"
  """

const skew_alone = """
  Fields that no reply had:
    lines[].skew, mentioned by billing "pays"
  """

test "a renamed optional field is reported, and so is a misspelling beneath an empty list" {
  expect "{contracts.verify([billing()], set_up, respond)}" == """
    Passed: 1 of 1 example verified.

    Fields that nobody relies on:
      notes, in the reply to billing "pays"

    Fields that no reply had:
      note, mentioned by billing "pays"
      lines[].skew, mentioned by billing "pays"
    """
}

test "every reply in the run counts, but only the verified examples' fields" {
  all = [billing(), mobile()]
  expect ending(contracts.verify(all, set_up, respond)) == skew_alone
  expect ending(contracts.verify_callers(all, ["billing"], set_up, respond))
    == "Fields that no reply had:\n{both_lines}"
  expect ending(contracts.verify_callers(all, ["mobile"], set_up, respond)) == ""
}

test "an endpoint goes by its own replies, and an unplaced example by all of them" {
  all = [billing(), mobile()]
  expect ending(contracts.verify_endpoints(all, ["orders", "users"], route, set_up, respond))
    == "Fields that no reply had at \"orders\":\n{both_lines}"

  unplaced = contracts.verify_endpoints(
    all,
    ["orders", "users"],
    request => if request == `{"to":"orders"}` { none } else { route(request) },
    set_up,
    respond,
  )

  expect ending(unplaced) == skew_alone
}

test "the fields beneath a null or a missing field are listed as written, but no list's items" {
  shape = `{"to": {"$nullable": {"z": 1, "a.b": [2]}}, "gift": {"$optional": {"tags": [{"k": 1}]}}}`
  expect ending(verify_reply([contract("a", shape)], `{"to": null}`)) == """
    Fields that no reply had:
      to.z, mentioned by a "it"
      to["a.b"], mentioned by a "it"
      gift, mentioned by a "it"
      gift.tags, mentioned by a "it"
      gift.tags[].k, mentioned by a "it"
    """
}

test "examples with the same caller and name are each judged by their own verdict" {
  all = [contract("a", `{"broken": 1}`), contract("a", `{"fine": {"$optional": 1}}`)]
  expect ending(verify_reply(if each(true, false) { all.reversed() } else { all }, "\{}"))
    == "Fields that no reply had:\n  fine, mentioned by a \"it\""
}

test "the data has the fields for the whole service, for each endpoint and for unplaced examples" {
  audit = contract_at("old", "audit", "it", `{"lines": {"$optional": [{"skew": 1}]}}`)
  endpoints: List<Text> = ["users", "orders"]
  report = contracts.verify_endpoints([billing(), audit], endpoints, route, set_up, respond)
  pays = ExampleId { caller: "billing", name: "pays" }
  expect report.passed()
  expect report.unseen == Map.of_pairs([("lines[].skew", pays)])
  expect report.unseen_at.keys() == endpoints and report.unseen_at["users"].is_empty()
  expect report.unseen_at["orders"] == Map.of_pairs([("note", pays), ("lines[].skew", pays)])
  expect report.unseen_unplaced
    == Map.of_pairs([("lines[].skew", ExampleId { caller: "audit", name: "it" })])
}

// Questions about all the items of a list, by a path that ends in [].

import contracts { Change, Contract, ExampleId, Report, UnknownField }
import ./helpers { contract, contract_at, route, set_up, verify_reply }

fn callers(examples: [ExampleId]) -> Text { examples.map(example => example.caller).join(" ") }

const needs_strings = `{"$each": {"$kind": "string"}}`

fn tagged() -> Report {
  all = [
    contract("a", `{"tags": ` + needs_strings + "}"),
    contract("b", `{"tags": {"$each": {"$kind": "any"}, "$min": 2}}`),
    contract("c", `{"tags": ["p", "q"]}`),
  ]

  verify_reply(all, `{"tags": ["p", "q"], "ids": [1], "n": 1}`)
}

test "a new value replaces every item, and removing them leaves the list empty" {
  report = tagged()
  expect callers(report.who_relies_on("tags[]")) == "a b c"
  expect callers(report.who_would_break("tags[]", :becomes("1"))) == "a c"
  expect callers(report.who_would_break("tags[]", :becomes(`"p"`))) == "c"
  expect callers(report.who_would_break("tags[]", :removed)) == "b c"
}

test "nobody relies on the items of a list that only a reply has, and they aren't fields" {
  report = tagged()
  expect report.who_relies_on("ids[]") == [] and report.who_would_break("ids[]", :removed) == []
  expect report.unused.keys() == ["ids", "n"]
}

test "items are unknown where there's no list, and so is one item by itself" {
  path = each("n[]", "tags[0]", "tags[][]", "[]", "tags.[]")
  expect tagged().who_relies_on(path) fails UnknownField { .. }
  expect tagged().who_would_break(path, :removed) fails UnknownField { .. }
}

test "needing any list relies on its items, but needing an empty one doesn't" {
  all = [
    contract("a", `{"any": {"$kind": "list"}, "none": {"$nullable": []}}`),
    contract("b", `{"any": [], "none": {"$kind": "any"}}`),
  ]

  report = verify_reply(all, `{"any": [], "none": null, "spare": []}`)
  expect callers(report.who_relies_on("any[]")) == "a"
  expect report.who_relies_on(each("none[]", "spare[]")) == []
  expect report.who_would_break(each("any[]", "none[]"), each(Change.removed, :becomes("1"))) == []
}

fn verify_routed(all: [Contract], reply: Str) -> Report {
  contracts.verify_endpoints(all, ["tags", "health"], route, set_up, (edit _, _) => reply)
}

test "the whole reply's items are [], at an endpoint too" {
  report = verify_routed([contract_at("tags", "a", "it", needs_strings)], `["p"]`)
  expect callers(report.who_relies_on("[]")) == "a"
  expect callers(report.who_would_break("[]", :becomes("null"))) == "a"
  expect report.who_would_break("[]", :removed) == []
  expect callers(report.who_relies_on_at("tags", "[]")) == "a"
  expect callers(report.who_would_break_at("tags", "[]", :becomes("null"))) == "a"
  expect report.who_would_break_at("tags", "[]", :removed) == []
  expect report.who_relies_on_at("health", "[]") fails UnknownField { .. }
}

test "an unplaced example's empty list is known at every endpoint, but its reply's at none" {
  report =
    verify_routed([contract_at("old", "a", "it", `{"none": []}`)], `{"none": [], "ids": [1]}`)
  expect report.who_relies_on_at("health", "none[]") == []
  expect report.who_relies_on("ids[]") == []
  expect report.who_relies_on_at("health", "ids[]") fails UnknownField { .. }
}

test "a list of empty lists relies on the outer items, and not on the inner ones" {
  all = [
    contract("a", `{"grid":{"$each":[]}}`, request: "1"),
    contract("b", `{"grid":{"$each":{"$each":{"$kind":"integer"}}}}`, request: "2"),
  ]

  report = verify_reply(all, `{"grid":[]}`)
  expect callers(report.who_relies_on("grid[]")) == "a b"
  expect callers(report.who_would_break("grid[]", :becomes("[1]"))) == "a"
  expect callers(report.who_relies_on("grid[][]")) == "b"
  expect callers(report.who_would_break("grid[][]", :becomes(`"p"`))) == "b"
  expect report.who_would_break("grid[][]", :removed) == []
  expect report.who_relies_on("grid[][][]") fails UnknownField { .. }
}

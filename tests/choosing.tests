// Runs that choose some of the callers, and skip the others' examples.

import contracts { Contract, Report, UnknownCaller, UnknownField }
import ./helpers {
  contract, contract_at, contract_of, example, lookalikes, names, request_to, route, set_up,
}

fn shows(name: Str) -> Text { example(`{"id": 7}`, "refunded", request_to("orders"), name) }

fn three_contracts(mobile: [Text] = [shows("shows")]) -> List<Contract> {
  [
    contract_at("orders", "billing", "pays", `{"id": 7, "cents": {"$kind": "integer"}}`),
    contract_of("mobile", mobile),
    contract_at("users", "billing", "bills", `{"name": {"$kind": "string"}}`),
  ]
}

fn with_audit(endpoint: Str, reply: Str) -> List<Contract> {
  three_contracts() + [contract_at(endpoint, "audit", "scans", reply)]
}

fn respond(edit _state: Int, request: Str) -> Text {
  if request == `{"to":"orders"}` { `{"id":7,"cents":450,"fax":null}` } else { `{"name":"Ann"}` }
}

// What the provider has been asked.
data Asked { conditions: List<Text> = [], requests: List<Text> = [] }

fn Asked.verify(edit self, all: [Contract], callers: [Text]) -> Report {
  contracts.verify_callers(
    all,
    callers,
    condition => {
      @conditions.push(condition)
      set_up(condition)
    },
    (edit state, request) => {
      @requests.push(request)
      respond(edit state, request)
    },
  )
}

fn verify(all: [Contract], callers: [Text]) -> Report {
  contracts.verify_callers(all, callers, set_up, respond)
}

test "only the chosen caller's examples are run, from all of its contracts" {
  var asked = Asked {}
  report = asked.verify(three_contracts(), ["billing"])
  expect asked.conditions == ["default", "default"]
  expect asked.requests == [`{"to":"orders"}`, `{"to":"users"}`]
  expect report.skipped == 1 and report.passed()
  expect names(report.who_would_break("cents", :removed)) == [`billing "pays"`]
  expect "{report}" == """
    Passed: 2 of 2 examples verified, 1 skipped.

    Fields that nobody relies on:
      fax, in the reply to billing "pays"
    """
}

test "a chosen caller's failures are reported" {
  var asked = Asked {}
  report = asked.verify(three_contracts(), ["mobile"])
  expect asked.conditions == ["refunded"] and asked.requests == []
  expect "{report}" == """
    Failed: 0 of 1 example verified, 2 skipped.

    Failures for mobile:
      "shows"
        the provider doesn't know the condition "refunded"
    """
}

test "choosing everyone is a full run, whatever the order and however often they're named" {
  report = verify(three_contracts(), ["mobile", "billing", "mobile"])
  expect report.outcomes.map(outcome => outcome.example.name) == ["pays", "shows", "bills"]

  full = contracts.verify(three_contracts(), set_up, respond)
  expect report.skipped == 0 and full.skipped == 0
  expect "{report}" == "{full}"
  expect "{report}".lines()[0] == "Failed: 2 of 3 examples verified."
}

test "the first name that's no contract's caller fails the run before it begins" {
  var asked = Asked {}
  expect asked.verify(three_contracts(), ["billing", "Mobile", "audit"]) fails UnknownCaller {
    caller: "Mobile",
  }

  expect asked == Asked {}
  expect "{UnknownCaller { caller: "Mobile\n" }}" == `no contract has the caller "Mobile\n"`
}

test "a run with no outcomes doesn't pass" {
  var asked = Asked {}
  nobody = asked.verify(three_contracts(), [])
  idle = asked.verify(three_contracts() + [contract_of("audit", [])], ["audit"])
  expect asked == Asked {}
  expect "{nobody}" == "Failed: 0 of 0 examples verified, 3 skipped." and not nobody.passed()
  expect "{idle}" == "{nobody}" and not idle.passed()
}

test "it's examples that are counted as skipped, and not callers or contracts" {
  var asked = Asked {}
  report = asked.verify(three_contracts(List.filled_by(1_200, i => shows("{i}"))), ["billing"])
  expect asked.conditions.size == 2 and report.skipped == 1_200
  expect "{report}".lines()[0] == "Passed: 2 of 2 examples verified, 1,200 skipped."
}

test "callers' names are compared exactly" {
  callers = lookalikes.filter(name => not name.is_empty())
  name = callers[each(0..callers.size)]
  report = verify(callers.map(caller => contract(caller, "1")), [name])
  expect report.outcomes.map(outcome => outcome.example.caller) == [name]

  others = callers.filter(caller => caller != name).map(caller => contract(caller, "1"))
  expect verify(others, [name]) fails UnknownCaller { .. }
}

test "a field that a skipped example relies on isn't unused, and it would break that example" {
  report = verify(with_audit("orders", `{"fax": null}`), ["billing"])
  expect "{report}" == "Passed: 2 of 2 examples verified, 2 skipped."
  expect names(report.who_relies_on("fax")) == [`audit "scans"`]
  expect names(report.who_would_break("id", :removed)) == [`billing "pays"`, `mobile "shows"`]
}

test "a field that only a skipped example's reply would have had is unknown" {
  report = verify(three_contracts(), ["mobile"])
  expect report.who_relies_on("fax") fails UnknownField { field: "fax", endpoint: none }
}

test "a contradiction is reported whoever was chosen" {
  all = with_audit("orders", `{"id": 8}`) + [contract("mailer", `{"name": "Ann"}`)]
  report = verify(all, each(["billing"], ["mailer"]))
  expect report.failures_by_caller().is_empty() and not report.passed()
  expect report.contradictions.size == 1
  expect names(report.contradictions[0].conflicts[0].expectations.map(side => side.example))
    == [`billing "pays"`, `audit "scans"`]
}

fn verify_at(all: [Contract], callers: [Text], endpoints: [Text] = ["orders", "users"]) -> Report {
  contracts.verify_callers_with_endpoints(all, callers, endpoints, route, set_up, respond)
}

test "callers can be chosen in a run with endpoints" {
  expect "{verify_at(three_contracts(), ["billing"])}" == """
    Passed: 2 of 2 examples verified, 1 skipped.

    Fields that nobody relies on at "orders":
      fax, in the reply to billing "pays"
    """
}

test "an unknown caller fails the run before the router or the provider is asked" {
  expect contracts.verify_callers_with_endpoints(
    three_contracts(),
    ["billing", "Mobile", "audit"],
    ["orders"],
    _ => panic("the router was asked"),
    condition => if condition == "" { some(0) } else { panic("a condition was set up") },
    respond,
  ) fails UnknownCaller { caller: "Mobile" }
}

test "a skipped example counts at its own endpoint, and at no other" {
  here = verify_at(with_audit("orders", `{"fax": null}`), ["billing"])
  expect here.unused_at["orders"].is_empty()
  expect names(here.who_would_break_at("orders", "fax", :removed)) == [`audit "scans"`]

  elsewhere = verify_at(with_audit("users", `{"fax": null}`), ["billing"])
  expect elsewhere.unused_at["orders"].keys() == ["fax"]
  expect names(elsewhere.who_calls("orders")) == [`billing "pays"`, `mobile "shows"`]
  expect names(elsewhere.who_relies_on_at("users", "fax")) == [`audit "scans"`]
}

test "an endpoint that only skipped examples call isn't unused" {
  expect "{verify_at(three_contracts(), [], ["orders", "users", "health"])}" == """
    Failed: 0 of 0 examples verified, 3 skipped.

    Endpoints that nobody calls:
      "health"
    """
}

test "a skipped example that's unplaced counts everywhere, and the text says why" {
  report = verify_at(with_audit("old", `{"fax": null}`), ["billing"], ["orders", "users", "health"])
  expect names(report.who_calls("health")) == [`audit "scans"`]
  expect "{report}" == """
    Passed: 2 of 2 examples verified, 2 skipped.

    Examples with no endpoint:
      audit "scans": the router named "old", which isn't listed
    """
}

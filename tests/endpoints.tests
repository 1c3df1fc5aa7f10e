// A service with three endpoints, whose replies share their fields' names.

import contracts { Contract, ExampleId, Report, UnknownEndpoint, UnknownField }
import json
import ./helpers { Trouble, contract_at, names, route, set_up }

const endpoints: List<Text> = ["orders", "users", "health"]
const any_name = `{"name": {"$kind": "string"}}`

fn billing_and_mailer() -> List<Contract> {
  [
    contract_at("orders", "billing", "pays", `{"id": 7, "status": "paid"}`),
    contract_at("users", "mailer", "greets", any_name),
  ]
}

fn respond(edit _state: Int, request: Str) -> Text {
  match request {
    `{"to":"orders"}` => `{"id":7,"name":"gift","status":"paid"}`
    `{"to":"users"}` => `{"id":3,"name":"Ann","status":"active"}`
    else => `{"name":"x","fax":1}`
  }
}

fn verify_with(more: [Contract], listed: [Text] = endpoints) -> Report {
  contracts.verify_endpoints(billing_and_mailer() + more, listed, route, set_up, respond)
}

// The ways that a router can leave a request unplaced.
type Miss = unlisted | no_route | fail_on_it

fn verify_with_audit(miss: Miss) -> Report {
  contracts.verify_endpoints(
    billing_and_mailer() + [contract_at("old", "audit", "scans", any_name)],
    endpoints,
    request => match (request, miss) {
      (`{"to":"old"}`, :no_route) => none
      (`{"to":"old"}`, :fail_on_it) => fail Trouble { reason: "the route is gone" }
      else => route(request)
    },
    set_up,
    respond,
  )
}

fn support() -> Contract {
  contract_at("users", "support", "looks up", `{"status": "active"}`, "unheard of")
}

fn billing_again() -> Contract { contract_at("users", "billing", "pays", `{"id": 3}`) }

// Has a line for each endpoint, with its unused fields.
fn unused(report: Report) -> List<Text> {
  report.unused_at.map((endpoint, fields) => "{endpoint}: {fields.keys().join(" ")}")
}

test "needing a field at one endpoint doesn't hide that nobody needs it at another" {
  report = verify_with([])
  expect report.unused.is_empty()
  expect unused(report) == ["orders: name", "users: id status", "health: "]
  expect report.unused_at["users"]["id"] == ExampleId { caller: "mailer", name: "greets" }
  expect report.unused_endpoints == ["health"]
}

test "what an unplaced example mentions is used everywhere, and its reply belongs nowhere" {
  report = verify_with_audit(each(Miss.all))
  expect report.passed() and report.outcomes[2].placement is not :at(_)
  expect unused(report) == ["orders: ", "users: id status", "health: "]
  expect report.unused.keys() == ["fax"]
  expect report.unused_endpoints == []
}

test "an example that couldn't be run still counts at its endpoint, and only there" {
  report = verify_with([support()])
  expect not report.passed()
  expect unused(report) == ["orders: name", "users: id", "health: "]
  expect verify_with([contract_at("health", "probe", "pings", "1", "unheard of")]).unused_endpoints
    == []
}

test "examples with the same caller and name each count at their own endpoint" {
  expect unused(verify_with([billing_again()])) == ["orders: name", "users: status", "health: "]
}

test "a field beneath another is used only at the endpoint where it's mentioned" {
  all = [
    contract_at("orders", "billing", "pays", `{"lines": {"$each": {"sku": "a"}}}`),
    contract_at("users", "mailer", "greets", "\{}"),
  ]

  reply = `{"lines":[{"sku":"a","qty":1}]}`
  expect unused(contracts.verify_endpoints(all, endpoints, route, set_up, (edit _, _) => reply))
    == ["orders: lines[].qty", "users: lines lines[].sku lines[].qty", "health: "]
}

test "an endpoint that's listed twice counts once, in its first place" {
  report = verify_with([], ["users", "orders", "users"])
  expect unused(report) == ["users: id status", "orders: name"]
  expect report.unused_endpoints == []
  expect verify_with([], ["b", "users", "a", "orders", "b"]).unused_endpoints == ["b", "a"]
}

test "with an empty list every example is unplaced, and the run passes" {
  report = verify_with([], [])
  expect report.outcomes.map(outcome => outcome.placement)
    == [:unlisted("orders"), :unlisted("users")]
  expect report.passed() and report.unused_at.is_empty()
}

test "with no examples nobody calls any endpoint" {
  report = contracts.verify_endpoints([], endpoints, route, set_up, respond)
  expect not report.passed() and report.unused_endpoints == endpoints
}

test "a question at an endpoint is about just the examples there" {
  report = verify_with([])
  expect names(report.who_would_break_at("orders", "status", :removed)) == [`billing "pays"`]
  expect names(report.who_relies_on_at("orders", "status")) == [`billing "pays"`]
  expect report.who_would_break_at("orders", "status", :becomes(`"paid"`)) == []
  expect report.who_would_break_at("users", "status", :removed) == []
  expect report.who_relies_on_at("users", "status") == []
  expect names(report.who_calls("users")) == [`mailer "greets"`]
  expect report.who_calls("health") == []
}

test "a field that's only known elsewhere is unknown at an endpoint" {
  report = verify_with([])
  expect report.who_would_break_at("health", "status", :removed) fails UnknownField {
    field: "status",
    endpoint: some("health"),
  }

  expect report.who_relies_on_at("health", "status") fails UnknownField {
    field: "status",
    endpoint: some("health"),
  }
}

test "an endpoint that isn't listed fails with its own error, before anything else is checked" {
  report = verify_with([])
  expect report.who_calls("Orders") fails UnknownEndpoint { endpoint: "Orders" }
  expect report.who_relies_on_at("Orders", "status") fails UnknownEndpoint { .. }
  expect report.who_would_break_at("Orders", "status", :removed) fails UnknownEndpoint { .. }
  expect report.who_would_break_at("Orders", "typo", :becomes("oops")) fails UnknownEndpoint { .. }
  expect report.who_would_break_at("orders", "typo", :becomes("oops")) fails json.Error { .. }
  expect verify_with_audit(:unlisted).who_calls("old") fails UnknownEndpoint { .. }
  expect contracts.verify(billing_and_mailer(), set_up, respond)
    .who_calls("orders") fails UnknownEndpoint { .. }
  expect "{UnknownEndpoint { endpoint: "Orders" }}" == `the endpoint "Orders" isn't listed`
}

test "an unplaced example is in the answers at every endpoint" {
  report = verify_with_audit(each(Miss.all))
  expect endpoints.map(endpoint => names(report.who_would_break_at(endpoint, "name", :removed)))
    == [[`audit "scans"`], [`mailer "greets"`, `audit "scans"`], [`audit "scans"`]]
  expect names(report.who_calls("health")) == [`audit "scans"`]
  expect report.who_relies_on("fax") == []
  for endpoint in endpoints {
    expect report.who_relies_on_at(endpoint, "fax") fails UnknownField { .. }
    expect report.who_would_break_at(endpoint, "fax", :removed) fails UnknownField { .. }
  }
}

test "an example that couldn't be run is in the answers at its endpoint" {
  report = verify_with([support()])
  expect names(report.who_would_break_at("users", "status", :becomes(`"gone"`)))
    == [`support "looks up"`]
  expect names(report.who_calls("users")) == [`mailer "greets"`, `support "looks up"`]
}

test "examples with the same caller and name are each named at their own endpoint" {
  report = verify_with([billing_again()])
  expect names(report.who_would_break_at("orders", "id", :removed)) == [`billing "pays"`]
  expect names(report.who_would_break_at("users", "id", :removed)) == [`billing "pays"`]
  expect names(report.who_would_break("id", :removed)) == [`billing "pays"`, `billing "pays"`]
}

test "the text has each endpoint's unused fields, and the endpoints that nobody calls" {
  expect "{verify_with([])}" == """
    Passed: 2 of 2 examples verified.

    Fields that nobody relies on at "orders":
      name, in the reply to billing "pays"

    Fields that nobody relies on at "users":
      id, in the reply to mailer "greets"
      status, in the reply to mailer "greets"

    Endpoints that nobody calls:
      "health"
    """
  expect "{contracts.verify(billing_and_mailer(), set_up, respond)}"
    == "Passed: 2 of 2 examples verified."
}

test "the text says why an example is unplaced, and leaves out the map for the whole service" {
  miss = each(Miss.all)
  reason = match miss {
    :unlisted => `the router named "old", which isn't listed`
    :no_route => "the router named no endpoint"
    :fail_on_it => "the router failed: the route is gone"
  }

  expect "{verify_with_audit(miss)}" == """
    Passed: 3 of 3 examples verified.

    Fields that nobody relies on at "users":
      id, in the reply to mailer "greets"
      status, in the reply to mailer "greets"

    Examples with no endpoint:
      audit "scans": {reason}
    """
}

test "a failure's heading ends with its endpoint, and the sections are in the list's order" {
  expect "{verify_with([support()], ["users", "orders", "users"])}" == """
    Failed: 2 of 3 examples verified.

    Failures for support:
      "looks up" at "users"
        the provider doesn't know the condition "unheard of"

    Fields that nobody relies on at "users":
      id, in the reply to mailer "greets"

    Fields that nobody relies on at "orders":
      name, in the reply to billing "pays"
    """
}

test "an empty list of endpoints still replaces the section on unused fields" {
  expect "{verify_with([contract_at("old", "audit", "scans", `{"id": 1}`)], [])}" == """
    Failed: 2 of 3 examples verified.

    Failures for audit:
      "scans"
        id: expected 1, but it's missing

    Examples with no endpoint:
      billing "pays": the router named "orders", which isn't listed
      mailer "greets": the router named "users", which isn't listed
      audit "scans": the router named "old", which isn't listed
    """
}

test "a field that's unknown at an endpoint is said to be unknown there, and not everywhere" {
  report = verify_with([contract_at("users", "mobile", "shows", `{"age": {"$kind": "integer"}}`)])
  var messages = List<Text>()
  _ = report.who_relies_on_at("orders", "age") catch e { messages.push("{e}") }
  _ = report.who_would_break_at("orders", "age", :removed) catch e { messages.push("{e}") }
  _ = report.who_relies_on("agee") catch e { messages.push("{e}") }
  expect messages == [
    `no contract or reply has the field age at "orders"`,
    `no contract or reply has the field age at "orders"`,
    "no contract or reply has the field agee",
  ]
}

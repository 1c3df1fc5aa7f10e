// A service with three endpoints, whose replies share their fields' names.

import contracts { Contract, ExampleId, Report }
import json

fn example(caller: Str, name: Str, to: Str, reply: Str, given: Str = "default") -> Contract {
  Contract.parse("""
    \{"caller": "{caller}", "examples": [
      \{"name": "{name}", "given": "{given}", "request": \{"to": "{to}"}, "reply": {reply}}
    ]}
    """)
}

const endpoints: List<Text> = ["orders", "users", "health"]
const any_name = `{"name": {"$kind": "string"}}`

fn billing_and_mailer() -> List<Contract> {
  [
    example("billing", "pays", "orders", `{"id": 7, "status": "paid"}`),
    example("mailer", "greets", "users", any_name),
  ]
}

fn route(request: Str) -> Text? { Text(json.parse(request).at("to").text()) }
fn set_up(condition: Str) -> Int? { ["default"].find(condition) }

fn respond(edit _state: Int, request: Str) -> Text {
  match request {
    `{"to":"orders"}` => `{"id":7,"name":"gift","status":"paid"}`
    `{"to":"users"}` => `{"id":3,"name":"Ann","status":"active"}`
    else => `{"name":"x","fax":1}`
  }
}

fn verify_with(more: [Contract], listed: [Text] = endpoints) -> Report {
  contracts.verify_endpoints(billing_and_mailer() + more, listed, route, set_up, respond)
}

data Lost {}

Lost is Shown {
  fn text(self) -> Text { "the route is gone" }
}

// The ways that a router can leave a request unplaced.
type Miss = unlisted | no_route | fail_on_it

fn verify_with_audit(miss: Miss) -> Report {
  contracts.verify_endpoints(
    billing_and_mailer() + [example("audit", "scans", "old", any_name)],
    endpoints,
    request => match (request, miss) {
      (`{"to":"old"}`, :no_route) => none
      (`{"to":"old"}`, :fail_on_it) => fail Lost {}
      else => route(request)
    },
    set_up,
    respond,
  )
}

fn support() -> Contract {
  example("support", "looks up", "users", `{"status": "active"}`, "unheard of")
}

fn billing_again() -> Contract { example("billing", "pays", "users", `{"id": 3}`) }

// Has a line for each endpoint, with its unused fields.
fn unused(report: Report) -> List<Text> {
  report.unused_at.map((endpoint, fields) => "{endpoint}: {fields.keys().join(" ")}")
}

test "needing a field at one endpoint doesn't hide that nobody needs it at another" {
  report = verify_with([])
  expect report.unused.is_empty()
  expect unused(report) == ["orders: name", "users: id status", "health: "]
  expect report.unused_at["users"]["id"] == ExampleId { caller: "mailer", name: "greets" }
  expect report.unused_endpoints == ["health"]
}

test "what an unplaced example mentions is used everywhere, and its reply belongs nowhere" {
  report = verify_with_audit(each(Miss.all))
  expect report.passed() and report.outcomes[2].placement is not :at(_)
  expect unused(report) == ["orders: ", "users: id status", "health: "]
  expect report.unused.keys() == ["fax"]
  expect report.unused_endpoints == []
}

test "an example that couldn't be run still counts at its endpoint, and only there" {
  report = verify_with([support()])
  expect not report.passed()
  expect unused(report) == ["orders: name", "users: id", "health: "]
  expect verify_with([example("probe", "pings", "health", "1", "unheard of")]).unused_endpoints
    == []
}

test "examples with the same caller and name each count at their own endpoint" {
  expect unused(verify_with([billing_again()])) == ["orders: name", "users: status", "health: "]
}

test "a field beneath another is used only at the endpoint where it's mentioned" {
  all = [
    example("billing", "pays", "orders", `{"lines": {"$each": {"sku": "a"}}}`),
    example("mailer", "greets", "users", "\{}"),
  ]

  reply = `{"lines":[{"sku":"a","qty":1}]}`
  expect unused(contracts.verify_endpoints(all, endpoints, route, set_up, (edit _, _) => reply))
    == ["orders: lines[].qty", "users: lines lines[].sku lines[].qty", "health: "]
}

test "an endpoint that's listed twice counts once, in its first place" {
  report = verify_with([], ["users", "orders", "users"])
  expect unused(report) == ["users: id status", "orders: name"]
  expect report.unused_endpoints == []
  expect verify_with([], ["b", "users", "a", "orders", "b"]).unused_endpoints == ["b", "a"]
}

test "with an empty list every example is unplaced, and the run passes" {
  report = verify_with([], [])
  expect report.outcomes.map(outcome => outcome.placement)
    == [:unlisted("orders"), :unlisted("users")]
  expect report.passed() and report.unused_at.is_empty()
}

test "with no examples nobody calls any endpoint" {
  report = contracts.verify_endpoints([], endpoints, route, set_up, respond)
  expect not report.passed() and report.unused_endpoints == endpoints
}

// Which sections a report's text has, and their order.

import contracts { Contract, Report, UnknownField }
import ./helpers { contract_at, contract_of, route, set_up }

const endpoints: List<Text> = ["orders", "health"]

fn three_contracts() -> List<Contract> {
  [
    contract_at("orders", "mobile", "shows", `{"id":"7"}`),
    contract_at("orders", "billing", "pays", `{"id":7,"note":{"$optional":{"$kind":"string"}}}`),
    contract_at("old", "audit", "scans", `{"tag":{"$optional":1}}`),
  ]
}

fn is_old(request: Str) -> Bool { request == `{"to":"old"}` }

fn route_unless_old(request: Str) -> Text? {
  if is_old(request) { none } else { route(request) }
}

fn respond(edit _state: Int, request: Str) -> Text {
  if is_old(request) { `{"zip":1}` } else { `{"id":7,"fax":1}` }
}

fn verify(all: [Contract], listed: [Text] = endpoints) -> Report {
  contracts.verify_endpoints(all, listed, route_unless_old, set_up, respond)
}

test "the sections go from failures to fields that no reply had" {
  expect "{verify(three_contracts())}" == """
    Failed: 2 of 3 examples verified.

    Failures for mobile:
      "shows" at "orders"
        id: expected "7", but found 7

    Contradictions:
      For \{"to":"orders"} given "default"
        id
          mobile "shows" expects "7"
          billing "pays" expects 7

    Fields that nobody relies on at "orders":
      fax, in the reply to mobile "shows"

    Examples with no endpoint:
      audit "scans": the router named no endpoint

    Fields that no reply had at "orders":
      note, mentioned by billing "pays"

    Fields that no reply had:
      tag, mentioned by audit "scans"
    """
}

test "a field that only an unplaced example's reply had is unused, but unknown at an endpoint" {
  report = verify(three_contracts())
  expect report.unused.keys() == ["fax", "zip"]
  expect report.who_relies_on("zip") == []

  var message = ""
  _ = report.who_relies_on_at("orders", "zip") catch UnknownField(e) { message = "{e}" }
  expect message == `no contract or reply has the field zip at "orders"`
}

test "an example that comes after a skipped one keeps its own verdict and endpoint" {
  report = contracts.verify_callers_with_endpoints(
    three_contracts(),
    ["billing"],
    endpoints,
    route_unless_old,
    set_up,
    respond,
  )

  expect report.unseen.keys() == ["note"] and report.unseen_unplaced.is_empty()
  expect "{report}" == """
    Failed: 1 of 1 example verified, 2 skipped.

    Contradictions:
      For \{"to":"orders"} given "default"
        id
          mobile "shows" expects "7"
          billing "pays" expects 7

    Fields that nobody relies on at "orders":
      fax, in the reply to billing "pays"

    Examples with no endpoint:
      audit "scans": the router named no endpoint

    Fields that no reply had at "orders":
      note, mentioned by billing "pays"
    """
}

test "with no examples, the only section is on the endpoints that nobody calls" {
  all = [contract_of("audit", [])]
  expect "{contracts.verify(all, set_up, respond)}" == "Failed: 0 of 0 examples verified."
  expect "{verify(all, ["orders"])}" == """
    Failed: 0 of 0 examples verified.

    Endpoints that nobody calls:
      "orders"
    """
}

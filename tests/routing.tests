import contracts { Contract, ExampleId, Outcome, Placement, Report }
import ./helpers { Trouble, contract, lookalikes, set_up, verify_reply }

fn placements(report: Report) -> List<Placement> {
  report.outcomes.map(outcome => outcome.placement)
}

test "each outcome has its endpoint or the reason for none, and the run still passes" {
  all = ["1", "2", "3", "4"].map(request => contract("billing", request, request: request))
  report = contracts.verify_endpoints(
    all,
    ["orders", "users"],
    request => match request {
      "1" => "users"
      "2" => none
      "3" => fail Trouble { reason: "the routes aren't loaded" }
      else => "old"
    },
    _ => some(0),
    (edit _, request) => request,
  )

  expect placements(report)
    == [:at("users"), :no_route, :router_failed("the routes aren't loaded"), :unlisted("old")]
  expect report.passed()
}

test "the router is asked once for each example, with the request as the provider gets it" {
  request = `{ "b": 1.0, "a": ["\u0041"] }`
  all = ["default", "default", "unheard of", "down"].map(
    given => contract("a", "1", given, request)
  )
  var routed = List<Text>(), sent = List<Text>()
  report = contracts.verify_endpoints(
    all,
    ["1", "2", "3", "4"],
    body => {
      routed.push(body)
      "{routed.size}"
    },
    given => if given == "down" { fail Trouble { reason: "it's down" } } else { set_up(given) },
    (edit _, body) => {
      sent.push(body)
      "1"
    },
  )

  expect sent == List.filled(2, Text(`{"b":1.0,"a":["\u0041"]}`))
  expect routed == sent + sent
  expect placements(report) == [:at("1"), :at("2"), :at("3"), :at("4")]
}

fn verify_routed_to(name: Str, endpoints: [Text]) -> Report {
  contracts.verify_endpoints(
    [contract("a", "1")],
    endpoints,
    _ => name,
    _ => some(0),
    (edit _, _) => "1",
  )
}

test "endpoints' names are compared exactly" {
  name = lookalikes[each(0..lookalikes.size)]
  expect placements(verify_routed_to(name, lookalikes)) == [:at(name)]
  expect placements(verify_routed_to(name, lookalikes.filter(other => other != name)))
    == [:unlisted(name)]
}

test "without endpoints, an outcome has the default placement" {
  expect verify_reply([contract("a", "1")], "1").outcomes
    == [Outcome { example: ExampleId { caller: "a", name: "it" }, verdict: :verified }]
}

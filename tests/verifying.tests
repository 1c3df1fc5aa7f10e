import contracts { Report, UnknownField, Verdict }
import json
import sim
import tasks
import ./helpers { Trouble, contract, verify_reply }

fn verdicts(report: Report) -> List<Verdict> { report.outcomes.map(outcome => outcome.verdict) }

test "only the callers who need a missing field fail" {
  all = [
    contract("billing", `{"total": {"$kind": "number"}}`),
    contract("shipping", `{"address": {"city": "Oslo"}}`),
    contract("billing", `{"tax": 0}`),
    contract("mobile", `{"address": {}}`),
  ]

  expect verify_reply(all, `{"total": 5, "tax": 0, "address": {"city": "Oslo"}}`).passed()

  report = verify_reply(all, `{"address": {}}`)
  expect not report.passed()
  expect report.failures_by_caller().map((caller, failures) => "{caller} {failures.size}")
    == ["billing 2", "shipping 1"]
  :broken(mismatches) = report.outcomes[1].verdict else panic("shipping is broken")
  expect mismatches.map(each => "{each}") == [`address.city: expected "Oslo", but it's missing`]
}

test "an extra field breaks nobody, whatever it holds" {
  deep = "[".repeat(20_000) + "]".repeat(20_000)
  extra =
    each(deep, `{"a": 1, "a": 2}`, `"\ud83d"`, `"\u0000"`, "1e99999999999999999999", `1, "x": 2`)
  all = [contract("billing", `{"lines": [{"id": 7}]}`)]
  expect verify_reply(all, `{"x": ` + extra + `, "lines": [{"x": ` + extra + `, "id": 7}]}`)
    .passed()
}

test "an example whose condition can't be set up is never sent or verified" {
  // These would accept any reply at all.
  all = ["unheard of", "down", "fine"].map(given => contract("billing", `{"$kind": "any"}`, given))
  var asked = List<Text>()
  report = contracts.verify(
    all,
    condition => match condition {
      "down" => fail Trouble { reason: "database_down" }
      "fine" => some(Text(condition))
      else => none
    },
    (edit state, _) => {
      asked.push(state)
      "1"
    },
  )

  expect verdicts(report)
    == [:unknown_condition("unheard of"), :set_up_failed("down", "database_down"), :verified]
  expect asked == ["fine"]
  expect not report.passed() and report.failures_by_caller()["billing"].size == 2
}

test "a provider that fails, or doesn't reply in JSON, fails only that example" {
  all = ["1", "2", "3"].map(request => contract("billing", `{"$kind": "any"}`, request: request))
  report = contracts.verify(
    all,
    _ => some(0),
    (edit _, request) => match request {
      "1" => fail Trouble { reason: "crashed" }
      "2" => "<html>"
      else => "\{}"
    },
  )

  expect verdicts(report) is [:provider_failed("crashed"), :not_json(_), :verified]
}

test "each example starts from a state of its own" {
  all = [contract("billing", "1"), contract("shipping", "1")]
  report = contracts.verify(
    all,
    _ => some(0),
    (edit count, _) => {
      count += 1
      "{count}"
    },
  )

  expect report.passed()
}

fn echo_number(edit started: Moment, request: Str) -> Text {
  if Clock.now() < started { fail Trouble { reason: "crashed" } }
  "{json.parse(request).at("n").int()}"
}

test "a provider may use ports, and fail in several ways" {
  all = [contract("billing", "1", request: "\{}"), contract("mobile", "1", request: `{"n": 1}`)]
  report = contracts.verify(all, _ => some(Clock.now()), echo_number)
  expect verdicts(report) is [:provider_failed(_), :verified]
}

fn respond_or_panic(request: Str) -> Text {
  if request == "1" { panic("a bug in the provider") }
  "null"
}

test "a provider that's isolated fails only the example that it panics on" {
  sim.allow_panics(1)
  all = ["1", "2"].map(request => contract("billing", "null", request: request))
  report = contracts.verify(
    all,
    _ => some(0),
    (edit _, request) => tasks.isolated(() => respond_or_panic(request)),
  )

  expect verdicts(report) is [:provider_failed(_), :verified]
}

test "a run that checks nothing doesn't pass" { expect not verify_reply([], "1").passed() }

test "a list needs its least number of items, and no more" {
  least = each(1, 3, 1000)
  all = [contract("a", "\{\"$each\": 1, \"$min\": {least}}")]
  size = each(least - 1, least, least + 1)
  reply = "[" + List.filled(size, "1").join(",") + "]"
  expect verify_reply(all, reply).passed() == (size >= least)
}

test "an example that needs more items than a list can hold fails, and blames nobody else" {
  all = [contract("a", "\{\"$each\": 1, \"$min\": {1 << 50}}"), contract("b", "[1]")]
  expect verdicts(verify_reply(all, "[1]")) is [:broken(_), :verified]
}

test "nothing but null passes for null" {
  shape = each("null", `{"$nullable": 1}`)
  replies = ["null", "false", "0", `""`, `"null"`, "[]", "[null]", "\{}"]
  expect replies.filter(reply => verify_reply([contract("a", shape)], reply).passed()) == ["null"]
}

test "a reply may begin with a byte order mark" {
  expect verify_reply([contract("a", "1")], "\u{feff}1").passed()
}

test "a reply that's nearly JSON isn't verified, even where nobody looks" {
  deep = "[".repeat(200) + "oops" + "]".repeat(200)
  reply = each(
    "\{},",
    "\{} \{}",
    `{"x": 1,}`,
    `{"x": 1 /* a */}`,
    `{"x": NaN}`,
    `{x: 1}`,
    "\{\"x\": {deep}}",
  )
  expect verdicts(verify_reply([contract("a", "\{}")], reply)) is [:not_json(_)]
}

test "only the last value of a repeated name counts, and 450.0 is an integer" {
  all = [contract("a", `{"id":{"$kind":"integer"}}`)]
  report = verify_reply(all, `{"id":{"tags":[1]},"id":450.0}`)
  expect report.passed() and report.unused.is_empty()
  expect report.who_relies_on(each("id.tags", "id.tags[]")) fails UnknownField { .. }
}

test "an empty reply isn't JSON, even to an example that needs any value" {
  all = [contract("a", `{"$kind":"any"}`)]
  report = verify_reply(all, "")
  expect verdicts(report) is [:not_json(_)]
  expect "{report}".lines().last() == "    the reply must be JSON, but is empty"
  expect verify_reply(all, "null").passed()
}

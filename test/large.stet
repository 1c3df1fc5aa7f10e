// Runs far more than a real service would have, so that work that grows too fast would show.

import contracts { Contract, Report, UnknownCaller, UnknownEndpoint, UnknownField }
import json

fn joined(count: Size, item: fn(Int) -> Text) -> Text {
  List.filled_by(count, i => item(i)).join(",")
}

fn example(number: Int, request: Str, reply: Str) -> Text {
  "\{\"name\": \"{number}\", \"request\": {request}, \"reply\": {reply}}"
}

fn contract(caller: Int, examples: Str) -> Contract {
  Contract.parse("\{\"caller\": \"{caller}\", \"examples\": [{examples}]}")
}

fn verify(all: [Contract], reply: Str) -> Report {
  contracts.verify(all, _ => some(0), (edit _, _) => reply)
}

fn numbered_fields(count: Size) -> Text { "\{" + joined(count, i => "\"f{i}\": {i}") + "}" }

// 200 callers have examples for the same 100 requests.
fn many_examples() -> Bool {
  all = List.filled_by(
    200,
    caller => contract(caller, joined(100, i => example(i, "{i}", numbered_fields(10)))),
  )
  report = verify(all, numbered_fields(50))
  report.passed()
    and report.unused.size == 40
    and report.who_relies_on("f9").size == 20_000
    and report.who_would_break("f9", :removed).size == 20_000
}

fn wide_object() -> Bool {
  all = List.filled_by(2, caller => contract(caller, example(0, "0", numbered_fields(100_000))))
  report = verify(all, numbered_fields(200_000))
  report.passed() and report.unused.size == 100_000
}

// The request is as long as the reply, and the callers disagree about every item.
fn long_list() -> Bool {
  batch = "[" + joined(200_000, i => "{i}") + "]"
  written_out = "[" + joined(200_000, i => "\{\"id\": {i}}") + "]"
  all = [
    contract(0, example(0, batch, written_out)),
    contract(1, example(0, batch, `{"$each": {"id": {"$kind": "string"}}}`)),
  ]

  report = verify(all, written_out)
  report.outcomes[0].verdict is :verified
    and report.outcomes[1].verdict.problems().size == 200_000
    and report.contradictions.map(each => each.conflicts.size) == [200_000]
    and "{report}".count(batch) == 1
    and report.who_relies_on("[]").size == 2
    and report.who_would_break("[]", :removed).size == 1
}

// A field is renamed in each of 10,000 rows, for 200 examples.
fn renamed_field() -> Bool {
  all = [contract(0, joined(200, i => example(i, "{i}", `{"$each": {"id": 1}}`)))]
  report = verify(all, "[" + joined(10_000, _ => `{"ID": 1}`) + "]")
  text = "{report}"
  report.outcomes.all(outcome => outcome.verdict is :broken(found) and found.size == 10_000)
    and text.count("and 9,997 more at [].id") == 200
    and text.size < 50_000
}

fn late_repeat() -> Bool {
  reply = numbered_fields(200_000).trim_suffix("}") + `, "f7": 7}`
  _ = contract(0, example(0, "0", reply)) catch e {
    return "{e}" == `"examples[0].reply.f7": is repeated in its object`
  }

  false
}

// Request i goes to endpoint i % 1,000, and the last 1,000 are unplaced. Each of those mentions
// fields of its own, which mustn't be gathered again for each endpoint.
fn many_endpoints() -> Bool {
  endpoints = List.filled_by(1_000, i => "e{i}")
  placed = joined(20_000, i => example(i, "{i}", "\{\"f{i % 5}\": {i % 5}}"))
  unplaced = joined(1_000, i => {
    optional = joined(10, n => "\"x{i}-{n}\": \{\"$optional\": 1}")
    example(i, "{20_000 + i}", "\{\"f9\": 9, {optional}}")
  })

  reply = numbered_fields(10)
  report = contracts.verify_endpoints(
    [contract(0, placed), contract(1, unplaced)],
    endpoints,
    request => if request.to_int() is some(i) and i < 20_000 { "e{i % 1_000}" } else { none },
    _ => some(0),
    (edit _, _) => reply,
  )

  text = "{report}"
  report.passed()
    and text.count("in the reply to") == 8_000
    and text.count("the router named no endpoint") == 1_000
    and text.count("mentioned by") == 10_000
    and report.who_calls("e999").size == 1_020
    and report.who_relies_on_at("e999", "f4").size == 20
    and report.who_would_break_at("e999", "f9", :removed).size == 1_000
}

// Every other one of 50,000 callers is chosen, and is named twice.
fn many_callers() -> Bool {
  all = List.filled_by(50_000, i => contract(i, example(0, "{i}", "\{\"f{i % 2}\": {i % 2}}")))
  names = List.filled_by(50_000, i => "{i - i % 2}")
  reply = numbered_fields(3)
  plain = contracts.verify_callers(all, names, _ => some(0), (edit _, _) => reply)
  routed = contracts.verify_callers_with_endpoints(
    all,
    names,
    List.filled_by(1_000, i => "e{i}"),
    request => "e{(try request.to_int()) % 1_000}",
    _ => some(0),
    (edit _, _) => reply,
  )

  "{plain}".starts_with("Passed: 25,000 of 25,000 examples verified, 25,000 skipped.")
    and plain.unused.keys() == ["f2"]
    and plain.who_would_break("f1", :removed).size == 25_000
    and "{routed}".count("in the reply to") == 1_000
    and routed.unused_endpoints.is_empty()
    and routed.who_calls("e999").size == 50
}

data WrongAnswer { name: Text }

fn check(
  name: Str,
  run: fn() -> Bool fails json.Error | UnknownCaller | UnknownEndpoint | UnknownField,
) {
  start = Clock.monotonic()
  if not run() { fail WrongAnswer { name } }
  Console.print("{name}: {Clock.monotonic() - start}")
}

fn main() {
  check("many examples", many_examples)
  check("a wide object", wide_object)
  check("a long list", long_list)
  check("a renamed field", renamed_field)
  check("a late repeat", late_repeat)
  check("many endpoints", many_endpoints)
  check("many callers", many_callers)
}

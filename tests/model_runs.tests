// Compares the package with the model, on runs with several requests, conditions and endpoints.

import contracts { Change, Contract, ExampleId, Outcome, Report, UnknownEndpoint, UnknownField }
import json
import ./drawing { Caller, Level, any_value, number_in, pick, position_of, world }
import ./helpers { Trouble, contract, verify_reply }
import ./model { Atom, Doc, Want, accepts }

// Requests with the same `meaning` are the same request.
table Request | json: Str    | meaning: Int {
  upper       | `["A"]`      | 0
  escaped     | `["\u0041"]` | 0
  lower       | `["a"]`      | 1
}

// The provider knows only the first two.
type Condition = paid | unpaid | unheard_of | down

data Exchange { caller: Caller, given: Condition, request: Request }

fn Exchange.is_rival_of(self, other: Exchange) -> Bool {
  @given == other.given and @request.meaning == other.request.meaning
}

// Each example's caller is its position.
fn contracts_of(exchanges: [Exchange], levels: [Level; 2]) -> List<Contract> {
  List.filled_by(exchanges.size, i => {
    Exchange { caller, given, request } = exchanges[i]
    contract("{i}", caller.want(levels).json(), given.name, request.json)
  })
}

// `replies` has a row for each condition that can be set up, and a column for each meaning.
fn verify_table(all: [Contract], replies: [List<Doc>]) -> Report {
  contracts.verify(all, row_for, (edit row, request) => reply_in(replies[row], request))
}

fn row_for(given: Str) -> Int? {
  if given == "down" {
    fail Trouble { reason: "it's down" }
  } else {
    ["paid", "unpaid"].find(given)
  }
}

fn reply_in(row: [Doc], request: Str) -> Text {
  row[if request == `["a"]` { 1 } else { 0 }].json()
}

test "each example is judged by the reply to its own request, under its own condition" (
  levels: [Level; 2],
  exchanges: [Exchange; 6],
  numbers: [u16; 4],
) {
  docs = world(levels)
  wants = exchanges.map(exchange => exchange.caller.want(levels))
  replies = [0, 2].map(row => [row, row + 1].map(i => pick(docs, wants[i], true, numbers[i])))
  report = verify_table(contracts_of(exchanges, levels), replies)

  mentioned = wants.flat_map(want => want.fields())
  var failed = List<Text>(), unused = Map<Text, Text>()
  for i, exchange in exchanges {
    reply = replies.get(Int(exchange.given))?.get(exchange.request.meaning)
    is_verified = reply is some(doc) and accepts(wants[i], doc)
    expect (report.outcomes[i].verdict is :verified) == is_verified
    if not is_verified { failed.push("{i}") }
    for field in reply?.fields() else [] {
      if not mentioned.has(field) { _ = unused.get_or_insert(field, "{i}") }
    }
  }

  expect report.failures_by_caller().keys() == failed
  expect Map.of_pairs(report.unused.map((field, first) => (copy field, copy first.caller)))
    == unused
}

test "a request and a condition have a contradiction exactly when no reply suits their examples" (
  levels: [Level; 2],
  exchanges: [Exchange; 10],
) {
  docs = world(levels)
  found = verify_reply(contracts_of(exchanges, levels), "null").contradictions
  for exchange in exchanges {
    rivals = exchanges.filter(other => other.is_rival_of(exchange))
    wants = rivals.map(rival => rival.caller.want(levels))
    is_reported = found.any(
      each => each.given == exchange.given.name
        and rivals.any(rival => rival.request.json == each.request)
    )
    expect is_reported == not docs.any(doc => wants.all(want => accepts(want, doc)))
  }

  // Nobody is drawn into a contradiction about another request or condition.
  for each in found {
    for conflict in each.conflicts {
      sides = conflict.expectations.map(side => exchanges[position_of(side.example)])
      expect sides.size >= 2 and sides.all(side => side.is_rival_of(sides[0]))
      first = exchanges.first_where(other => other.is_rival_of(sides[0])) else panic("it's there")
      expect each.given == first.given.name and each.request == first.request.json
    }
  }
}

// A request or a condition may be as long as a reply, so a copy for each place would be too many.
test "a request and its condition are reported once, however many places are in dispute" (
  levels: [Level; 2],
  exchanges: [Exchange; 10],
) {
  report = verify_reply(contracts_of(exchanges, levels), "null")
  subjects = report.contradictions.map(each => (copy each.given, json.normalize(each.request)))
  expect Set.of(subjects).size == subjects.size

  // No condition is known here, so each example's failure names its own.
  text = "{report}"
  expect Request.all.sum(request => text.count(request.json)) == subjects.size
  for given in Condition.all {
    expect text.count(json.quote(given.name))
      == exchanges.count(each => each.given == given) + subjects.count(each => each.0 == given.name)
  }
}

// What the router says of an example. It's mostly an endpoint, or few runs would have all placed.
table Route    | endpoint: Str? {
  orders       | "orders"
  orders_again | "orders"
  users        | "users"
  users_again  | "users"
  health       | "health"
  nothing      | none
  failure      | none
}

type Endpoint = orders | users | health | idle

type CallCount = Int where 0 <= it <= 5

data Call { exchange: Exchange, route: Route }

fn Call.is_at(self, endpoint: Str) -> Bool { @route.endpoint == endpoint }

fn Call.counts_at(self, endpoint: Str, listed: [Text]) -> Bool {
  @is_at(endpoint) or not listed.any(other => @is_at(other))
}

// The router goes by how often it's been asked, so even the same request may get another answer.
fn next_route(calls: [Call], edit asked: Int) -> Text? {
  route = calls[asked].route
  asked += 1
  if route is :failure { fail Trouble { reason: "it's down" } }
  route.endpoint.map(name => Text(name))
}

fn verify_routed(all: [Contract], listed: [Text], calls: [Call], replies: [List<Doc>]) -> Report {
  var asked = 0
  contracts.verify_endpoints(
    all,
    listed,
    _ => next_route(calls, edit asked),
    row_for,
    (edit row, request) => reply_in(replies[row], request),
  )
}

// Both questions fail, and neither says more than that the path is unknown at that endpoint.
fn expect_unknown_at(report: Report, endpoint: Str, path: Str, change: Change) {
  var messages = List<Text>()
  _ = report.who_relies_on_at(endpoint, path) catch UnknownField(e) { messages.push("{e}") }
  _ = report.who_would_break_at(endpoint, path, change) catch UnknownField(e) {
    messages.push("{e}")
  }

  expect messages == List.filled(2, "no contract or reply has the field {path} at \"{endpoint}\"")
}

test "each endpoint's maps and answers agree with the model, and nothing else changes" (
  levels: [Level; 2],
  most_calls: [Call; 5],
  count: CallCount,
  endpoints: [Endpoint; 5],
  numbers: [u16; 4],
  atom: Atom?,
) {
  docs = world(levels)
  wants = most_calls.map(call => call.exchange.caller.want(levels))
  replies = [0, 2].map(row => [row, row + 1].map(i => pick(docs, wants[i], true, numbers[i])))
  calls = most_calls[..count]
  listed = endpoints.map(endpoint => Text(endpoint.name))
  all = contracts_of(calls.map(call => call.exchange), levels)
  report = verify_routed(all, listed, calls, replies)

  plain = verify_table(all, replies)
  expect report.outcomes.map(each => each.verdict) == plain.outcomes.map(each => each.verdict)
  expect report.contradictions == plain.contradictions and report.passed() == plain.passed()
  expect report.unused.entry_list() == plain.unused.entry_list()

  var distinct = List<Text>()
  for endpoint in listed { distinct.push_unique(endpoint) }
  expect report.unused_at.keys() == distinct
  expect report.unused_endpoints
    == distinct.filter(endpoint => not calls.any(call => call.counts_at(endpoint, listed)))

  change: Change = if atom is some(new) { :becomes(new.json) } else { :removed }
  known = Set.of(plain.unused.keys() + wants[..calls.size].flat_map(want => want.fields()))
  for endpoint in Endpoint.all.map(each => each.name) {
    if not listed.has(endpoint) {
      expect report.who_calls(endpoint) fails UnknownEndpoint { .. }
      continue
    }

    counting = List.filled_by(calls.size, i => i).filter(i => calls[i].counts_at(endpoint, listed))
    expect report.who_calls(endpoint).map(position_of) == counting

    mentioned = counting.flat_map(i => wants[i].fields())
    var had = List<Text>(), unused = Map<Text, Text>()
    for i, call in calls {
      if not call.is_at(endpoint) { continue }
      reply = replies.get(Int(call.exchange.given))?.get(call.exchange.request.meaning)
      for field in reply?.fields() else [] {
        had.push(field)
        if not mentioned.has(field) { _ = unused.get_or_insert(field, "{i}") }
      }
    }

    expect Map.of_pairs(
      report.unused_at[endpoint].map((field, first) => (copy field, copy first.caller))
    ) == unused

    for field in known {
      expect report.who_would_break(field, change) == plain.who_would_break(field, change)
      if mentioned.has(field) or had.has(field) {
        expect report.who_relies_on_at(endpoint, field).map(position_of)
          == counting.filter(i => wants[i].fields().has(field))
        expect report.who_would_break_at(endpoint, field, change)
          == plain.who_would_break(field, change).filter(id => counting.has(position_of(id)))
      } else {
        expect_unknown_at(report, endpoint, field, change)
      }
    }
  }
}

// The fields of these examples' replies that aren't mentioned, each with the first that had it.
fn unused_in(
  positions: [Int],
  calls: [Call],
  replies: [List<Doc>],
  mentioned: [Text],
) -> Map<Text, ExampleId> {
  var unused = Map<Text, ExampleId>()
  for i in positions {
    exchange = calls[i].exchange
    for field in replies.get(Int(exchange.given))?.get(exchange.request.meaning)?.fields() else [] {
      if mentioned.has(field) { continue }
      _ = unused.get_or_insert(field, ExampleId { caller: "{i}", name: "it" })
    }
  }

  unused
}

type Position = Int where 0 <= it <= 4

test "a run of some callers has their outcomes and replies, and everyone's expectations" (
  levels: [Level; 2],
  calls: [Call; 5],
  most_chosen: [Position; 5],
  count: CallCount,
  endpoints: [Endpoint; 5],
  numbers: [u16; 4],
) {
  docs = world(levels)
  wants = calls.map(call => call.exchange.caller.want(levels))
  replies = [0, 2].map(row => [row, row + 1].map(i => pick(docs, wants[i], true, numbers[i])))
  listed = endpoints.map(endpoint => Text(endpoint.name))
  all = contracts_of(calls.map(call => call.exchange), levels)
  names = most_chosen[..count].map(i => "{i}")
  positions = List.filled_by(calls.size, i => i)
  run = positions.filter(i => names.has("{i}"))

  var asked = 0, conditions = List<Text>(), requests = List<Text>()
  report = contracts.verify_callers_with_endpoints(
    all,
    names,
    listed,
    _ => next_route(calls, edit asked),
    given => {
      conditions.push(given)
      row_for(given)
    },
    (edit row, request) => {
      requests.push(request)
      reply_in(replies[row], request)
    },
  )

  exchanges = run.map(i => calls[i].exchange)
  expect conditions == exchanges.map(each => Text(each.given.name))
  expect requests
    == exchanges.filter(each => each.given is :paid | :unpaid).map(each => Text(each.request.json))

  full = verify_routed(all, listed, calls, replies)
  plain = contracts.verify_callers(
    all,
    names,
    row_for,
    (edit row, request) => reply_in(replies[row], request),
  )
  expect report.outcomes == run.map(i => full.outcomes[i])
  expect plain.outcomes == run.map(i => Outcome { ..full.outcomes[i], placement: :not_asked })

  mentioned = wants.flat_map(want => want.fields())
  verified = run.count(i => full.outcomes[i].verdict is :verified)
  for each in [report, plain] {
    expect each.skipped == calls.size - run.size
    expect "{each}".lines()[0].ends_with(
      if run.size == calls.size { " verified." } else { " verified, {each.skipped} skipped." }
    )
    expect each.contradictions == full.contradictions
    expect each.passed()
      == (verified > 0 and verified == run.size and full.contradictions.is_empty())
    expect each.unused == unused_in(run, calls, replies, mentioned)
    for path in mentioned {
      expect each.who_relies_on(path) == full.who_relies_on(path)
      expect each.who_would_break(path, :removed) == full.who_would_break(path, :removed)
    }
  }

  expect report.unused_endpoints == full.unused_endpoints
  for endpoint in listed {
    counting = positions.filter(i => calls[i].counts_at(endpoint, listed))
    mentioned_here = counting.flat_map(i => wants[i].fields())
    expect report.who_calls(endpoint).map(position_of) == counting
    expect report.unused_at[endpoint]
      == unused_in(run.filter(i => calls[i].is_at(endpoint)), calls, replies, mentioned_here)
    for path in mentioned_here {
      expect report.who_relies_on_at(endpoint, path) == full.who_relies_on_at(endpoint, path)
      expect report.who_would_break_at(endpoint, path, :removed)
        == full.who_would_break_at(endpoint, path, :removed)
    }
  }
}

// How many more fields a reply may have than the barest one. Full ones would leave none unseen.
type Slack = Int where 0 <= it <= 2

// An example with a reply of its own. It's mostly run and verified.
data Trial { caller: Caller, route: Route, fate: Fate, slack: Slack, number: u16 }
type Fate = suited | suited_again | any_reply | no_reply | skipped

fn Trial.reply(self, levels: [Level; 2]) -> Doc {
  want = @caller.want(levels)
  docs = world(levels).filter(doc => @fate is :any_reply or accepts(want, doc))
  fewest = docs.map(doc => doc.fields().size).min() else panic("every want can be met")
  pick(docs.filter(doc => doc.fields().size <= fewest + @slack), any_value, false, @number)
}

// Each example's caller and request are its position.
fn contracts_on_trial(trials: [Trial], wants: [Want]) -> List<Contract> {
  List.filled_by(trials.size, i => {
    given = if trials[i].fate is :no_reply { "down" } else { "paid" }
    contract("{i}", wants[i].json(), given, "{i}")
  })
}

// Runs the trials that aren't skipped, each with its own route and reply.
fn verify_trials(trials: [Trial], wants: [Want], replies: [Doc], listed: [Text]) -> Report {
  chosen = List.filled_by(trials.size, i => i).filter(i => trials[i].fate is not :skipped)
  contracts.verify_callers_with_endpoints(
    contracts_on_trial(trials, wants),
    chosen.map(i => "{i}"),
    listed,
    request => trials[number_in(request)].route.endpoint.map(name => Text(name)),
    row_for,
    (edit _, request) => replies[number_in(request)].json(),
  )
}

// The section on what the examples at `verified` mention, and those at `replied` didn't get.
fn unseen_section(
  heading: Str,
  verified: [Int],
  replied: [Int],
  wants: [Want],
  replies: [Doc],
) -> Text {
  var known = replied.flat_map(i => replies[i].fields()), lines = ""
  for i in verified {
    for field in wants[i].fields() {
      if not known.has(field) { lines += "\n  {field}, mentioned by {i} \"it\"" }

      known.push(field)
    }
  }

  if lines.is_empty() { "" } else { "\n\n{heading}{lines}" }
}

fn from_first_unseen(report: Report) -> Text {
  text = "{report}"
  text[text.find_bytes("\n\nFields that no reply had") else text.size..]
}

test "the text ends with just the fields that verified examples mention and no reply had" (
  levels: [Level; 2],
  trials: [Trial; 4],
  endpoints: [Endpoint; 3],
) {
  wants = trials.map(trial => trial.caller.want(levels))
  replies = trials.map(trial => trial.reply(levels))
  positions = List.filled_by(trials.size, i => i)
  names = positions.filter(i => trials[i].fate is not :skipped).map(i => "{i}")
  replied = positions.filter(i => trials[i].fate is not :skipped | :no_reply)
  verified = replied.filter(i => accepts(wants[i], replies[i]))
  plain = contracts.verify_callers(
    contracts_on_trial(trials, wants),
    names,
    row_for,
    (edit _, request) => replies[number_in(request)].json(),
  )

  expect from_first_unseen(plain)
    == unseen_section("Fields that no reply had:", verified, replied, wants, replies)

  var listed = List<Text>()
  for endpoint in endpoints { listed.push_unique(endpoint.name) }
  routed = verify_trials(trials, wants, replies, listed)
  expect routed.unseen.entry_list() == plain.unseen.entry_list()
  expect plain.unseen.entry_list() == plain.unseen_unplaced.entry_list()

  sections = listed.map(
    endpoint => unseen_section(
      "Fields that no reply had at \"{endpoint}\":",
      verified.filter(i => trials[i].route.endpoint == endpoint),
      replied.filter(i => trials[i].route.endpoint == endpoint),
      wants,
      replies,
    )
  )

  unplaced = verified.filter(i => not listed.any(endpoint => trials[i].route.endpoint == endpoint))
  expect from_first_unseen(routed)
    == sections.join("")
      + unseen_section("Fields that no reply had:", unplaced, replied, wants, replies)
}

test "questions about items are answered just where there's a list, and name just who's affected" (
  levels: [Level; 2],
  trials: [Trial; 3],
  is_removed: Bool,
  number: u16,
) {
  wants = trials.map(trial => trial.caller.want(levels))
  replies = trials.map(trial => trial.reply(levels))
  listed: List<Text> = ["orders", "users"]
  report = verify_trials(trials, wants, replies, listed)

  docs = world(levels)
  new = pick(world(levels[1..]), any_value, false, number)
  replacement = if is_removed { none } else { some(new) }
  change: Change = if is_removed { :removed } else { :becomes(new.json()) }
  positions = List.filled_by(trials.size, i => i)
  unplaced = positions.filter(i => not listed.any(name => trials[i].route.endpoint == name))
  for items in ["[]", "[][]", "a[]", "b[]", "[][][]", "[].a[]", "a.b[]"] {
    wanting = positions.filter(i => wants[i].lists().any(list => list.0 == items))
    relying = positions.filter(i => wants[i].lists().has((Text(items), false)))
    having = positions.filter(
      i => trials[i].fate is not :skipped | :no_reply and replies[i].lists().has(items)
    )
    breaking = wanting.filter(
      i => docs.any(
        doc => accepts(wants[i], doc) and not accepts(wants[i], doc.changed(items, replacement))
      )
    )

    if wanting.is_empty() and having.is_empty() {
      expect report.who_relies_on(items) fails UnknownField { .. }
      expect report.who_would_break(items, change) fails UnknownField { .. }
    } else {
      expect report.who_relies_on(items).map(position_of) == relying
      expect report.who_would_break(items, change).map(position_of) == breaking
    }

    for endpoint in listed {
      placed = positions.filter(i => trials[i].route.endpoint == endpoint)
      counting = placed + unplaced
      if wanting.any(i => counting.has(i)) or having.any(i => placed.has(i)) {
        expect report.who_relies_on_at(endpoint, items).map(position_of)
          == relying.filter(i => counting.has(i))
        expect report.who_would_break_at(endpoint, items, change).map(position_of)
          == breaking.filter(i => counting.has(i))
      } else {
        expect_unknown_at(report, endpoint, items, change)
      }
    }
  }
}

// Compares the package, from the text of its contracts to its report, with a plain reading of the
// spec. The replies come from a world that's small enough to try in full.

import contracts { Change, Contract, ExampleId, Outcome, Report, UnknownEndpoint, UnknownField }
import json
import ./helpers { Trouble, contract, verify_reply }

table Atom | json: Str | kinds: Str {
  null     | "null"    | "any"
  yes      | "true"    | "any boolean"
  one      | "1"       | "any number integer"
  half     | "0.5"     | "any number"
  word     | `"1"`     | "any string"
}

type Doc = atom(Atom) | list(List<Doc>) | object(List<(Text, Doc)>)

type Want =
  | atom(Atom)
  | kind(Text)
  | nullable(Want)
  | list(List<Want>)
  | each(Want, Int)
  | object(List<WantedField>)

data WantedField { name: Text, want: Want, is_optional: Bool }

fn Doc.json(self) -> Text {
  match self {
    :atom(atom) => atom.json
    :list(items) => "[" + items.map(item => item.json()).join(",") + "]"
    :object(members) =>
      "\{" + members.map(((name, member)) => "\"{name}\":{member.json()}").join(",") + "}"
  }
}

fn Want.json(self) -> Text {
  match self {
    :atom(atom) => atom.json
    :kind(name) => "\{\"$kind\":\"{name}\"}"
    :nullable(inner) => "\{\"$nullable\":{inner.json()}}"
    :list(wants) => "[" + wants.map(want => want.json()).join(",") + "]"
    :each(inner, min) => "\{\"$each\":{inner.json()},\"$min\":{min}}"
    :object(fields) => "\{" + fields.map(field => field.json()).join(",") + "}"
  }
}

fn WantedField.json(self) -> Text {
  "\"{@name}\":" + if @is_optional { "\{\"$optional\":{@want.json()}}" } else { @want.json() }
}

fn accepts(want: Want, doc: Doc) -> Bool {
  match (want, doc) {
    (:kind("any"), _) => true
    (:kind(name), :atom(atom)) => atom.kinds.words().has(name)
    (:atom(wanted), :atom(atom)) => wanted == atom
    (:nullable(inner), _) => doc == :atom(:null) or accepts(inner, doc)
    (:list(wants), :list(items)) => wants.size == items.size
      and List.filled_by(items.size, i => accepts(wants[i], items[i])).all(is_met => is_met)
    (:each(inner, min), :list(items)) =>
      items.size >= min and items.all(item => accepts(inner, item))
    (:object(fields), :object(members)) => fields.all(field => {
      found = members.first_where(member => member.0 == field.name) else return field.is_optional
      accepts(field.want, found.1)
    })
    else => false
  }
}

// Paths are written as a report writes them, as in a[].b. The whole reply's is empty.
fn field_in(at: Str, name: Str) -> Text {
  if at.is_empty() { name } else { "{at}.{name}" }
}

fn Doc.fields(self, at: Str = "") -> List<Text> {
  match self {
    :atom(_) => []
    :list(items) => items.flat_map(item => item.fields("{at}[]"))
    :object(members) => members.flat_map(((name, member)) => {
      path = field_in(at, name)
      member.fields(path) + [path]
    })
  }
}

fn Want.fields(self, at: Str = "") -> List<Text> {
  match self {
    :atom(_) | :kind(_) => []
    :nullable(inner) => inner.fields(at)
    :list(wants) => wants.flat_map(want => want.fields("{at}[]"))
    :each(inner, _) => inner.fields("{at}[]")
    :object(fields) => fields.flat_map(field => {
      path = field_in(at, field.name)
      [copy path] + field.want.fields(path)
    })
  }
}

// The path of the items of each list, as in a[].
fn Doc.lists(self, at: Str = "") -> List<Text> {
  match self {
    :atom(_) => []
    :list(items) => ["{at}[]"] + items.flat_map(item => item.lists("{at}[]"))
    :object(members) => members.flat_map(((name, member)) => member.lists(field_in(at, name)))
  }
}

// The same for each list that's wanted, with whether it has to be empty.
fn Want.lists(self, at: Str = "") -> List<(Text, Bool)> {
  match self {
    :atom(_) | :kind(_) => []
    :nullable(inner) => inner.lists(at)
    :list(wants) => [("{at}[]", wants.is_empty())] + wants.flat_map(want => want.lists("{at}[]"))
    :each(inner, _) => [("{at}[]", false)] + inner.lists("{at}[]")
    :object(fields) => fields.flat_map(field => field.want.lists(field_in(at, field.name)))
  }
}

// Replaces a field or a list's items wherever they occur, or removes them if `replacement` is none.
fn Doc.changed(self, field: Str, replacement: Doc?, at: Str = "") -> Doc {
  match self {
    :atom(_) => self
    :list(items) if field == "{at}[]" => :list(items.filter_map(_ => replacement))
    :list(items) => :list(items.map(item => item.changed(field, replacement, "{at}[]")))
    :object(members) => :object(members.filter_map(((name, member)) => {
      path = field_in(at, name)
      (
        copy name,
        if path == field { try replacement } else { member.changed(field, replacement, path) },
      )
    }))
  }
}

// Callers whose wants were unrelated would nearly always clash at the top. So a case chooses what
// each level of the reply is, and each caller chooses what it wants of that level.
type Level = list | object
type Form = Int where 0 <= it <= 6
data Choice { form: Form, is_nullable: Bool }
type Leaf = Int where 0 <= it <= 9
data Caller { choices: [Choice; 2], leaf: Leaf }

const any_value = Want.kind("any")

fn Caller.want(self, levels: [Level; 2]) -> Want {
  kinds = ["any", "boolean", "integer", "number", "string"]
  var want: Want = if @leaf < 5 { :kind(kinds[@leaf]) } else { :atom(Atom.all[@leaf - 5]) }
  for depth in reverse 0..2 {
    want = wrapped(want, levels[depth], @choices[depth].form)
    if @choices[depth].is_nullable { want = :nullable(want) }
  }

  want
}

fn wrapped(inner: Want, level: Level, form: Form) -> Want {
  match (level, form) {
    (:list, 0..=2) => :each(inner, form)
    (:list, 3) => :list([inner])
    (:list, 4) => :list([any_value, inner])
    (:object, 0..=3) => :object([
      WantedField {
        name: if form < 2 { "a" } else { "b" },
        want: inner,
        is_optional: form % 2 == 1,
      },
    ])
    (:object, 4) =>
      :object(["a", "b"].map(name => WantedField { name, want: inner, is_optional: name == "b" }))
    (:list, 6) => :list([])
    (:object, 6) => :object([])
    else => any_value
  }
}

// Every reply that has these levels, with lists of up to two items.
fn world(levels: [Level]) -> List<Doc> {
  var docs = Atom.all.map(atom => Doc.atom(atom))
  level = levels.first() else return docs
  inner = world(levels[1..])
  docs.push(if level is :list { :list([]) } else { :object([]) })
  for a in inner {
    if level is :list {
      docs.push(:list([a]))
      for b in inner { docs.push(:list([a, b])) }
    } else {
      docs.push(:object([("a", a)]))
      docs.push(:object([("b", a)]))
      for b in inner { docs.push(:object([("a", a), ("b", b)])) }
    }
  }

  docs
}

fn contracts_for(wants: [Want]) -> List<Contract> {
  List.filled_by(wants.size, i => contract("{i}", wants[i].json()))
}

fn number_in(text: Str) -> Int { text.to_int() else panic("it's a position") }
fn position_of(example: ExampleId) -> Int { number_in(example.caller) }

fn containers(levels: [Level]) -> List<Doc> { world(levels).filter(doc => doc is not :atom(_)) }

// Picks a reply that the want accepts, or one from the whole world.
fn pick(docs: [Doc], want: Want, is_accepted: Bool, number: u16) -> Doc {
  choices = docs.filter(doc => not is_accepted or accepts(want, doc))
  choices[Int(number) * 7919 % choices.size]
}

test "verdicts and unused fields agree with the model" (
  levels: [Level; 2],
  callers: [Caller; 3],
  is_accepted: Bool,
  number: u16,
) {
  wants = callers.map(caller => caller.want(levels))
  reply = pick(world(levels), wants[0], is_accepted, number)
  report = verify_reply(contracts_for(wants), reply.json())
  expect report.outcomes.map(outcome => outcome.verdict is :verified)
    == wants.map(want => accepts(want, reply))

  mentioned = wants.flat_map(want => want.fields())
  unused = reply.fields().filter(field => not mentioned.any(each => each.starts_with(field)))
  expect Set.of(report.unused.keys()) == Set.of(unused)
}

test "there's a contradiction exactly when no reply suits everyone" (
  levels: [Level; 2],
  callers: [Caller; 3],
) {
  wants = callers.map(caller => caller.want(levels))
  expect verify_reply(contracts_for(wants), "null").contradictions.is_empty()
    == world(levels).any(doc => wants.all(want => accepts(want, doc)))
}

test "a caller would break exactly when the change spoils some reply that suited it" (
  levels: [Level; 2],
  caller: Caller,
  atom: Atom?,
) {
  want = caller.want(levels)
  report = verify_reply(contracts_for([want]), "null")
  suitable = world(levels).filter(doc => accepts(want, doc))
  replacement = atom.map(each => Doc.atom(each))
  change: Change = if replacement is some(doc) { :becomes(doc.json()) } else { :removed }
  for field in want.fields() {
    expect report.who_relies_on(field).size == 1
    expect report.who_would_break(field, change).is_empty()
      == suitable.all(doc => accepts(want, doc.changed(field, replacement)))
  }
}

test "just those callers are named whom a new list or object would break" (
  levels: [Level; 2],
  callers: [Caller; 3],
  new_level: Level,
  numbers: [u16; 3],
) {
  wants = callers.map(caller => caller.want(levels))
  report = verify_reply(contracts_for(wants), "null")
  docs = world(levels)
  suitable = wants.map(want => docs.filter(doc => accepts(want, doc)))

  // The first two are like what an outer field holds now, so that some callers accept them.
  replacements = [
    pick(containers(levels[1..]), any_value, false, numbers[0]),
    pick(containers(levels[1..]), any_value, false, numbers[1]),
    pick(containers([new_level, levels[1]]), any_value, false, numbers[2]),
  ]

  positions = List.filled_by(wants.size, i => i)
  for field in Set.of(wants.flat_map(want => want.fields())) {
    expect report.who_relies_on(field).map(position_of)
      == positions.filter(i => wants[i].fields().has(field))
    for doc in replacements {
      expect report.who_would_break(field, :becomes(doc.json())).map(position_of)
        == positions.filter(
          i => suitable[i].any(before => not accepts(wants[i], before.changed(field, doc)))
        )
    }
  }
}

// Requests with the same `meaning` are the same request.
table Request | json: Str    | meaning: Int {
  upper       | `["A"]`      | 0
  escaped     | `["\u0041"]` | 0
  lower       | `["a"]`      | 1
}

// The provider knows only the first two.
type Condition = paid | unpaid | unheard_of | down

data Exchange { caller: Caller, given: Condition, request: Request }

fn Exchange.is_rival_of(self, other: Exchange) -> Bool {
  @given == other.given and @request.meaning == other.request.meaning
}

// Each example's caller is its position.
fn contracts_of(exchanges: [Exchange], levels: [Level; 2]) -> List<Contract> {
  List.filled_by(exchanges.size, i => {
    Exchange { caller, given, request } = exchanges[i]
    contract("{i}", caller.want(levels).json(), given.name, request.json)
  })
}

// `replies` has a row for each condition that can be set up, and a column for each meaning.
fn verify_table(all: [Contract], replies: [List<Doc>]) -> Report {
  contracts.verify(all, row_for, (edit row, request) => reply_in(replies[row], request))
}

fn row_for(given: Str) -> Int? {
  if given == "down" {
    fail Trouble { reason: "it's down" }
  } else {
    ["paid", "unpaid"].find(given)
  }
}

fn reply_in(row: [Doc], request: Str) -> Text {
  row[if request == `["a"]` { 1 } else { 0 }].json()
}

test "each example is judged by the reply to its own request, under its own condition" (
  levels: [Level; 2],
  exchanges: [Exchange; 6],
  numbers: [u16; 4],
) {
  docs = world(levels)
  wants = exchanges.map(exchange => exchange.caller.want(levels))
  replies = [0, 2].map(row => [row, row + 1].map(i => pick(docs, wants[i], true, numbers[i])))
  report = verify_table(contracts_of(exchanges, levels), replies)

  mentioned = wants.flat_map(want => want.fields())
  var failed = List<Text>(), unused = Map<Text, Text>()
  for i, exchange in exchanges {
    reply = replies.get(Int(exchange.given))?.get(exchange.request.meaning)
    is_verified = reply is some(doc) and accepts(wants[i], doc)
    expect (report.outcomes[i].verdict is :verified) == is_verified
    if not is_verified { failed.push("{i}") }
    for field in reply?.fields() else [] {
      if not mentioned.has(field) { _ = unused.get_or_insert(field, "{i}") }
    }
  }

  expect report.failures_by_caller().keys() == failed
  expect Map.of_pairs(report.unused.map((field, first) => (copy field, copy first.caller)))
    == unused
}

test "a request and a condition have a contradiction exactly when no reply suits their examples" (
  levels: [Level; 2],
  exchanges: [Exchange; 10],
) {
  docs = world(levels)
  found = verify_reply(contracts_of(exchanges, levels), "null").contradictions
  for exchange in exchanges {
    rivals = exchanges.filter(other => other.is_rival_of(exchange))
    wants = rivals.map(rival => rival.caller.want(levels))
    is_reported = found.any(
      each => each.given == exchange.given.name
        and rivals.any(rival => rival.request.json == each.request)
    )
    expect is_reported == not docs.any(doc => wants.all(want => accepts(want, doc)))
  }

  // Nobody is drawn into a contradiction about another request or condition.
  for each in found {
    for conflict in each.conflicts {
      sides = conflict.expectations.map(side => exchanges[position_of(side.example)])
      expect sides.size >= 2 and sides.all(side => side.is_rival_of(sides[0]))
      first = exchanges.first_where(other => other.is_rival_of(sides[0])) else panic("it's there")
      expect each.given == first.given.name and each.request == first.request.json
    }
  }
}

// A request or a condition may be as long as a reply, so a copy for each place would be too many.
test "a request and its condition are reported once, however many places are in dispute" (
  levels: [Level; 2],
  exchanges: [Exchange; 10],
) {
  report = verify_reply(contracts_of(exchanges, levels), "null")
  subjects = report.contradictions.map(each => (copy each.given, json.normalize(each.request)))
  expect Set.of(subjects).size == subjects.size

  // No condition is known here, so each example's failure names its own.
  text = "{report}"
  expect Request.all.sum(request => text.count(request.json)) == subjects.size
  for given in Condition.all {
    expect text.count(json.quote(given.name))
      == exchanges.count(each => each.given == given) + subjects.count(each => each.0 == given.name)
  }
}

// What the router says of an example. It's mostly an endpoint, or few runs would have all placed.
table Route    | endpoint: Str? {
  orders       | "orders"
  orders_again | "orders"
  users        | "users"
  users_again  | "users"
  health       | "health"
  nothing      | none
  failure      | none
}

type Endpoint = orders | users | health | idle

type CallCount = Int where 0 <= it <= 5

data Call { exchange: Exchange, route: Route }

fn Call.is_at(self, endpoint: Str) -> Bool { @route.endpoint == endpoint }

fn Call.counts_at(self, endpoint: Str, listed: [Text]) -> Bool {
  @is_at(endpoint) or not listed.any(other => @is_at(other))
}

// The router goes by how often it's been asked, so even the same request may get another answer.
fn next_route(calls: [Call], edit asked: Int) -> Text? {
  route = calls[asked].route
  asked += 1
  if route is :failure { fail Trouble { reason: "it's down" } }
  route.endpoint.map(name => Text(name))
}

fn verify_routed(all: [Contract], listed: [Text], calls: [Call], replies: [List<Doc>]) -> Report {
  var asked = 0
  contracts.verify_endpoints(
    all,
    listed,
    _ => next_route(calls, edit asked),
    row_for,
    (edit row, request) => reply_in(replies[row], request),
  )
}

// Both questions fail, and neither says more than that the path is unknown at that endpoint.
fn expect_unknown_at(report: Report, endpoint: Str, path: Str, change: Change) {
  var messages = List<Text>()
  _ = report.who_relies_on_at(endpoint, path) catch UnknownField(e) { messages.push("{e}") }
  _ = report.who_would_break_at(endpoint, path, change) catch UnknownField(e) {
    messages.push("{e}")
  }

  expect messages == List.filled(2, "no contract or reply has the field {path} at \"{endpoint}\"")
}

test "each endpoint's maps and answers agree with the model, and nothing else changes" (
  levels: [Level; 2],
  most_calls: [Call; 5],
  count: CallCount,
  endpoints: [Endpoint; 5],
  numbers: [u16; 4],
  atom: Atom?,
) {
  docs = world(levels)
  wants = most_calls.map(call => call.exchange.caller.want(levels))
  replies = [0, 2].map(row => [row, row + 1].map(i => pick(docs, wants[i], true, numbers[i])))
  calls = most_calls[..count]
  listed = endpoints.map(endpoint => Text(endpoint.name))
  all = contracts_of(calls.map(call => call.exchange), levels)
  report = verify_routed(all, listed, calls, replies)

  plain = verify_table(all, replies)
  expect report.outcomes.map(each => each.verdict) == plain.outcomes.map(each => each.verdict)
  expect report.contradictions == plain.contradictions and report.passed() == plain.passed()
  expect report.unused.entry_list() == plain.unused.entry_list()

  var distinct = List<Text>()
  for endpoint in listed { distinct.push_unique(endpoint) }
  expect report.unused_at.keys() == distinct
  expect report.unused_endpoints
    == distinct.filter(endpoint => not calls.any(call => call.counts_at(endpoint, listed)))

  change: Change = if atom is some(new) { :becomes(new.json) } else { :removed }
  known = Set.of(plain.unused.keys() + wants[..calls.size].flat_map(want => want.fields()))
  for endpoint in Endpoint.all.map(each => each.name) {
    if not listed.has(endpoint) {
      expect report.who_calls(endpoint) fails UnknownEndpoint { .. }
      continue
    }

    counting = List.filled_by(calls.size, i => i).filter(i => calls[i].counts_at(endpoint, listed))
    expect report.who_calls(endpoint).map(position_of) == counting

    mentioned = counting.flat_map(i => wants[i].fields())
    var had = List<Text>(), unused = Map<Text, Text>()
    for i, call in calls {
      if not call.is_at(endpoint) { continue }
      reply = replies.get(Int(call.exchange.given))?.get(call.exchange.request.meaning)
      for field in reply?.fields() else [] {
        had.push(field)
        if not mentioned.has(field) { _ = unused.get_or_insert(field, "{i}") }
      }
    }

    expect Map.of_pairs(
      report.unused_at[endpoint].map((field, first) => (copy field, copy first.caller))
    ) == unused

    for field in known {
      expect report.who_would_break(field, change) == plain.who_would_break(field, change)
      if mentioned.has(field) or had.has(field) {
        expect report.who_relies_on_at(endpoint, field).map(position_of)
          == counting.filter(i => wants[i].fields().has(field))
        expect report.who_would_break_at(endpoint, field, change)
          == plain.who_would_break(field, change).filter(id => counting.has(position_of(id)))
      } else {
        expect_unknown_at(report, endpoint, field, change)
      }
    }
  }
}

// The fields of these examples' replies that aren't mentioned, each with the first that had it.
fn unused_in(
  positions: [Int],
  calls: [Call],
  replies: [List<Doc>],
  mentioned: [Text],
) -> Map<Text, ExampleId> {
  var unused = Map<Text, ExampleId>()
  for i in positions {
    exchange = calls[i].exchange
    for field in replies.get(Int(exchange.given))?.get(exchange.request.meaning)?.fields() else [] {
      if mentioned.has(field) { continue }
      _ = unused.get_or_insert(field, ExampleId { caller: "{i}", name: "it" })
    }
  }

  unused
}

type Position = Int where 0 <= it <= 4

test "a run of some callers has their outcomes and replies, and everyone's expectations" (
  levels: [Level; 2],
  calls: [Call; 5],
  most_chosen: [Position; 5],
  count: CallCount,
  endpoints: [Endpoint; 5],
  numbers: [u16; 4],
) {
  docs = world(levels)
  wants = calls.map(call => call.exchange.caller.want(levels))
  replies = [0, 2].map(row => [row, row + 1].map(i => pick(docs, wants[i], true, numbers[i])))
  listed = endpoints.map(endpoint => Text(endpoint.name))
  all = contracts_of(calls.map(call => call.exchange), levels)
  names = most_chosen[..count].map(i => "{i}")
  positions = List.filled_by(calls.size, i => i)
  run = positions.filter(i => names.has("{i}"))

  var asked = 0, conditions = List<Text>(), requests = List<Text>()
  report = contracts.verify_callers_with_endpoints(
    all,
    names,
    listed,
    _ => next_route(calls, edit asked),
    given => {
      conditions.push(given)
      row_for(given)
    },
    (edit row, request) => {
      requests.push(request)
      reply_in(replies[row], request)
    },
  )

  exchanges = run.map(i => calls[i].exchange)
  expect conditions == exchanges.map(each => Text(each.given.name))
  expect requests
    == exchanges.filter(each => each.given is :paid | :unpaid).map(each => Text(each.request.json))

  full = verify_routed(all, listed, calls, replies)
  plain = contracts.verify_callers(
    all,
    names,
    row_for,
    (edit row, request) => reply_in(replies[row], request),
  )
  expect report.outcomes == run.map(i => full.outcomes[i])
  expect plain.outcomes == run.map(i => Outcome { ..full.outcomes[i], placement: :not_asked })

  mentioned = wants.flat_map(want => want.fields())
  verified = run.count(i => full.outcomes[i].verdict is :verified)
  for each in [report, plain] {
    expect each.skipped == calls.size - run.size
    expect "{each}".lines()[0].ends_with(
      if run.size == calls.size { " verified." } else { " verified, {each.skipped} skipped." }
    )
    expect each.contradictions == full.contradictions
    expect each.passed()
      == (verified > 0 and verified == run.size and full.contradictions.is_empty())
    expect each.unused == unused_in(run, calls, replies, mentioned)
    for path in mentioned {
      expect each.who_relies_on(path) == full.who_relies_on(path)
      expect each.who_would_break(path, :removed) == full.who_would_break(path, :removed)
    }
  }

  expect report.unused_endpoints == full.unused_endpoints
  for endpoint in listed {
    counting = positions.filter(i => calls[i].counts_at(endpoint, listed))
    mentioned_here = counting.flat_map(i => wants[i].fields())
    expect report.who_calls(endpoint).map(position_of) == counting
    expect report.unused_at[endpoint]
      == unused_in(run.filter(i => calls[i].is_at(endpoint)), calls, replies, mentioned_here)
    for path in mentioned_here {
      expect report.who_relies_on_at(endpoint, path) == full.who_relies_on_at(endpoint, path)
      expect report.who_would_break_at(endpoint, path, :removed)
        == full.who_would_break_at(endpoint, path, :removed)
    }
  }
}

// How many more fields a reply may have than the barest one. Full ones would leave none unseen.
type Slack = Int where 0 <= it <= 2

// An example with a reply of its own. It's mostly run and verified.
data Trial { caller: Caller, route: Route, fate: Fate, slack: Slack, number: u16 }
type Fate = suited | suited_again | any_reply | no_reply | skipped

fn Trial.reply(self, levels: [Level; 2]) -> Doc {
  want = @caller.want(levels)
  docs = world(levels).filter(doc => @fate is :any_reply or accepts(want, doc))
  fewest = docs.map(doc => doc.fields().size).min() else panic("every want can be met")
  pick(docs.filter(doc => doc.fields().size <= fewest + @slack), any_value, false, @number)
}

// Each example's caller and request are its position.
fn contracts_on_trial(trials: [Trial], wants: [Want]) -> List<Contract> {
  List.filled_by(trials.size, i => {
    given = if trials[i].fate is :no_reply { "down" } else { "paid" }
    contract("{i}", wants[i].json(), given, "{i}")
  })
}

// Runs the trials that aren't skipped, each with its own route and reply.
fn verify_trials(trials: [Trial], wants: [Want], replies: [Doc], listed: [Text]) -> Report {
  chosen = List.filled_by(trials.size, i => i).filter(i => trials[i].fate is not :skipped)
  contracts.verify_callers_with_endpoints(
    contracts_on_trial(trials, wants),
    chosen.map(i => "{i}"),
    listed,
    request => trials[number_in(request)].route.endpoint.map(name => Text(name)),
    row_for,
    (edit _, request) => replies[number_in(request)].json(),
  )
}

// The section on what the examples at `verified` mention, and those at `replied` didn't get.
fn unseen_section(
  heading: Str,
  verified: [Int],
  replied: [Int],
  wants: [Want],
  replies: [Doc],
) -> Text {
  var known = replied.flat_map(i => replies[i].fields()), lines = ""
  for i in verified {
    for field in wants[i].fields() {
      if not known.has(field) { lines += "\n  {field}, mentioned by {i} \"it\"" }

      known.push(field)
    }
  }

  if lines.is_empty() { "" } else { "\n\n{heading}{lines}" }
}

fn from_first_unseen(report: Report) -> Text {
  text = "{report}"
  text[text.find_bytes("\n\nFields that no reply had") else text.size..]
}

test "the text ends with just the fields that verified examples mention and no reply had" (
  levels: [Level; 2],
  trials: [Trial; 4],
  endpoints: [Endpoint; 3],
) {
  wants = trials.map(trial => trial.caller.want(levels))
  replies = trials.map(trial => trial.reply(levels))
  positions = List.filled_by(trials.size, i => i)
  names = positions.filter(i => trials[i].fate is not :skipped).map(i => "{i}")
  replied = positions.filter(i => trials[i].fate is not :skipped | :no_reply)
  verified = replied.filter(i => accepts(wants[i], replies[i]))
  plain = contracts.verify_callers(
    contracts_on_trial(trials, wants),
    names,
    row_for,
    (edit _, request) => replies[number_in(request)].json(),
  )

  expect from_first_unseen(plain)
    == unseen_section("Fields that no reply had:", verified, replied, wants, replies)

  var listed = List<Text>()
  for endpoint in endpoints { listed.push_unique(endpoint.name) }
  routed = verify_trials(trials, wants, replies, listed)
  expect routed.unseen.entry_list() == plain.unseen.entry_list()
  expect plain.unseen.entry_list() == plain.unseen_unplaced.entry_list()

  sections = listed.map(
    endpoint => unseen_section(
      "Fields that no reply had at \"{endpoint}\":",
      verified.filter(i => trials[i].route.endpoint == endpoint),
      replied.filter(i => trials[i].route.endpoint == endpoint),
      wants,
      replies,
    )
  )

  unplaced = verified.filter(i => not listed.any(endpoint => trials[i].route.endpoint == endpoint))
  expect from_first_unseen(routed)
    == sections.join("")
      + unseen_section("Fields that no reply had:", unplaced, replied, wants, replies)
}

test "questions about items are answered just where there's a list, and name just who's affected" (
  levels: [Level; 2],
  trials: [Trial; 3],
  is_removed: Bool,
  number: u16,
) {
  wants = trials.map(trial => trial.caller.want(levels))
  replies = trials.map(trial => trial.reply(levels))
  listed: List<Text> = ["orders", "users"]
  report = verify_trials(trials, wants, replies, listed)

  docs = world(levels)
  new = pick(world(levels[1..]), any_value, false, number)
  replacement = if is_removed { none } else { some(new) }
  change: Change = if is_removed { :removed } else { :becomes(new.json()) }
  positions = List.filled_by(trials.size, i => i)
  unplaced = positions.filter(i => not listed.any(name => trials[i].route.endpoint == name))
  for items in ["[]", "[][]", "a[]", "b[]", "[][][]", "[].a[]", "a.b[]"] {
    wanting = positions.filter(i => wants[i].lists().any(list => list.0 == items))
    relying = positions.filter(i => wants[i].lists().has((Text(items), false)))
    having = positions.filter(
      i => trials[i].fate is not :skipped | :no_reply and replies[i].lists().has(items)
    )
    breaking = wanting.filter(
      i => docs.any(
        doc => accepts(wants[i], doc) and not accepts(wants[i], doc.changed(items, replacement))
      )
    )

    if wanting.is_empty() and having.is_empty() {
      expect report.who_relies_on(items) fails UnknownField { .. }
      expect report.who_would_break(items, change) fails UnknownField { .. }
    } else {
      expect report.who_relies_on(items).map(position_of) == relying
      expect report.who_would_break(items, change).map(position_of) == breaking
    }

    for endpoint in listed {
      placed = positions.filter(i => trials[i].route.endpoint == endpoint)
      counting = placed + unplaced
      if wanting.any(i => counting.has(i)) or having.any(i => placed.has(i)) {
        expect report.who_relies_on_at(endpoint, items).map(position_of)
          == relying.filter(i => counting.has(i))
        expect report.who_would_break_at(endpoint, items, change).map(position_of)
          == breaking.filter(i => counting.has(i))
      } else {
        expect_unknown_at(report, endpoint, items, change)
      }
    }
  }
}

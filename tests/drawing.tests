// Draws cases for the model. The replies come from a world that's small enough to try in full.

import contracts { Contract, ExampleId, Report }
import ./helpers { Trouble, contract }
import ./model { Atom, Doc, Want, WantedField, accepts }

// Callers whose wants were unrelated would nearly always clash at the top. So a case chooses what
// each level of the reply is, and each caller chooses what it wants of that level.
pub type Level = list | object
pub type Form = Int where 0 <= it <= 6
pub data Choice { form: Form, is_nullable: Bool }
pub type Leaf = Int where 0 <= it <= 9
pub data Caller { choices: [Choice; 2], leaf: Leaf }

pub const any_value = Want.kind("any")

pub fn Caller.want(self, levels: [Level; 2]) -> Want {
  kinds = ["any", "boolean", "integer", "number", "string"]
  var want: Want = if @leaf < 5 { :kind(kinds[@leaf]) } else { :atom(Atom.all[@leaf - 5]) }
  for depth in reverse 0..2 {
    want = wrapped(want, levels[depth], @choices[depth].form)
    if @choices[depth].is_nullable { want = :nullable(want) }
  }

  want
}

fn wrapped(inner: Want, level: Level, form: Form) -> Want {
  match (level, form) {
    (:list, 0..=2) => :each(inner, form)
    (:list, 3) => :list([inner])
    (:list, 4) => :list([any_value, inner])
    (:object, 0..=3) => :object([
      WantedField {
        name: if form < 2 { "a" } else { "b" },
        want: inner,
        is_optional: form % 2 == 1,
      },
    ])
    (:object, 4) =>
      :object(["a", "b"].map(name => WantedField { name, want: inner, is_optional: name == "b" }))
    (:list, 6) => :list([])
    (:object, 6) => :object([])
    else => any_value
  }
}

// Every reply that has these levels, with lists of up to two items.
pub fn world(levels: [Level]) -> List<Doc> {
  var docs = Atom.all.map(atom => Doc.atom(atom))
  level = levels.first() else return docs
  inner = world(levels[1..])
  docs.push(if level is :list { :list([]) } else { :object([]) })
  for a in inner {
    if level is :list {
      docs.push(:list([a]))
      for b in inner { docs.push(:list([a, b])) }
    } else {
      docs.push(:object([("a", a)]))
      docs.push(:object([("b", a)]))
      for b in inner { docs.push(:object([("a", a), ("b", b)])) }
    }
  }

  docs
}

// Each drawn example's caller is its position.
pub fn position_of(example: ExampleId) -> Int {
  example.caller.to_int() else panic("it's a number")
}

pub fn containers(levels: [Level]) -> List<Doc> { world(levels).filter(doc => doc is not :atom(_)) }

// Picks a reply that the want accepts, or one from the whole world.
pub fn pick(docs: [Doc], want: Want, is_accepted: Bool, number: u16) -> Doc {
  choices = docs.filter(doc => not is_accepted or accepts(want, doc))
  choices[Int(number) * 7919 % choices.size]
}

// Requests with the same `meaning` are the same request.
pub table Request | json: Str    | meaning: Int {
  upper           | `["A"]`      | 0
  escaped         | `["\u0041"]` | 0
  lower           | `["a"]`      | 1
}

// An example's condition, and whether its reply is drawn to suit it. A row is repeated to make it
// likelier. The provider knows only the first two conditions.
pub table Fate     | given: Str   | is_suited: Bool {
  paid             | "paid"       | true
  paid_again       | "paid"       | true
  unpaid           | "unpaid"     | true
  unpaid_again     | "unpaid"     | true
  paid_any_reply   | "paid"       | false
  unpaid_any_reply | "unpaid"     | false
  unheard_of       | "unheard_of" | false
  down             | "down"       | false
}

// What the router says of an example. It's mostly an endpoint, or few runs would have all placed.
pub table Route | endpoint: Str? {
  orders        | "orders"
  orders_again  | "orders"
  users         | "users"
  users_again   | "users"
  health        | "health"
  nothing       | none
  failure       | none
}

// How many more fields a sparse reply may have than the barest one.
pub type Slack = Int where 0 <= it <= 2

// One example, with what the router and the provider will say to it.
pub data Trial {
  caller: Caller,
  request: Request,
  fate: Fate,
  route: Route,
  slack: Slack,
  number: u16,
}

pub fn Trial.is_set_up(self) -> Bool { @fate is not :unheard_of | :down }

pub fn Trial.is_rival_of(self, other: Trial) -> Bool {
  @fate.given == other.fate.given and @request.meaning == other.request.meaning
}

fn Trial.reply(self, want: Want, docs: [Doc], is_sparse: Bool) -> Doc {
  if not is_sparse { return pick(docs, want, @fate.is_suited, @number) }

  choices = docs.filter(doc => not @fate.is_suited or accepts(want, doc))
  fewest = choices.map(doc => doc.fields().size).min() else panic("every want can be met")
  pick(choices.filter(doc => doc.fields().size <= fewest + @slack), any_value, false, @number)
}

pub fn contracts_of(trials: [Trial], levels: [Level; 2]) -> List<Contract> {
  List.filled_by(trials.size, i => {
    trial = trials[i]
    contract("{i}", trial.caller.want(levels).json(), trial.fate.given, trial.request.json)
  })
}

// The lists have an item for each example.
pub data Run {
  positions: List<Int>,
  trials: List<Trial>,
  contracts: List<Contract>,
  wants: List<Want>,
  replies: List<Doc>,
}

// Sparse replies have few fields beyond what's needed. Full ones would leave none unseen.
pub fn Run.new(levels: [Level; 2], trials: [Trial], is_sparse: Bool = false) -> Run {
  docs = world(levels)
  positions = List.filled_by(trials.size, i => i)
  wants = trials.map(trial => trial.caller.want(levels))
  replies = positions.map(i => trials[i].reply(wants[i], docs, is_sparse))
  Run { positions, trials, contracts: contracts_of(trials, levels), wants, replies }
}

// These narrow a list of positions, or read what's at them.

pub fn Run.replied(self, among: [Int]) -> List<Int> { among.filter(i => @trials[i].is_set_up()) }

pub fn Run.verified(self, among: [Int]) -> List<Int> {
  @replied(among).filter(i => accepts(@wants[i], @replies[i]))
}

pub fn Run.placed_at(self, endpoint: Str, among: [Int]) -> List<Int> {
  among.filter(i => @trials[i].route.endpoint == endpoint)
}

pub fn Run.unplaced(self, listed: [Text], among: [Int]) -> List<Int> {
  among.filter(i => not listed.any(endpoint => @trials[i].route.endpoint == endpoint))
}

pub fn Run.counting_at(self, endpoint: Str, listed: [Text]) -> List<Int> {
  (@placed_at(endpoint, @positions) + @unplaced(listed, @positions)).sorted()
}

pub fn Run.mentioned_by(self, among: [Int]) -> List<Text> {
  among.flat_map(i => @wants[i].fields())
}

pub fn Run.had_by(self, among: [Int]) -> List<Text> {
  @replied(among).flat_map(i => @replies[i].fields())
}

// Runs the chosen examples, or all of them, and expects that the provider is asked about just
// those. It and the router go by how often they've been asked, so the same request may get another
// answer.
pub fn Run.verify(self, chosen: List<Int>? = none, endpoints: List<Text>? = none) -> Report {
  turns = @positions.filter(i => chosen is not some(named) or named.has(i))
  callers = chosen.map(named => named.map(i => "{i}"))
  var routed = 0, started = 0, answered = List<Int>()
  report = match (callers, endpoints) {
    (none, none) => contracts.verify(
      @contracts,
      given => @set_up(given, turns, edit started),
      (edit i, request) => @respond(i, request, edit answered),
    )
    (some(names), none) => contracts.verify_callers(
      @contracts,
      names,
      given => @set_up(given, turns, edit started),
      (edit i, request) => @respond(i, request, edit answered),
    )
    (none, some(listed)) => contracts.verify_endpoints(
      @contracts,
      listed,
      request => @route(request, edit routed),
      given => @set_up(given, turns, edit started),
      (edit i, request) => @respond(i, request, edit answered),
    )
    (some(names), some(listed)) => contracts.verify_callers_with_endpoints(
      @contracts,
      names,
      listed,
      request => @route(request, edit routed),
      given => @set_up(given, turns, edit started),
      (edit i, request) => @respond(i, request, edit answered),
    )
  }

  expect started == turns.size and answered == @replied(turns)
  report
}

fn Run.route(self, request: Str, edit routed: Int) -> Text? {
  trial = @trials[routed]
  routed += 1
  expect request == trial.request.json
  if trial.route is :failure { fail Trouble { reason: "the route is gone" } }
  trial.route.endpoint.map(name => Text(name))
}

// The state is the position of the example whose turn it is.
fn Run.set_up(self, given: Str, turns: [Int], edit started: Int) -> Int? {
  i = turns[started]
  started += 1
  expect given == @trials[i].fate.given
  if given == "down" { fail Trouble { reason: "the database is down" } }
  if @trials[i].is_set_up() { i } else { none }
}

fn Run.respond(self, i: Int, request: Str, edit answered: List<Int>) -> Text {
  answered.push(i)
  expect request == @trials[i].request.json
  @replies[i].json()
}

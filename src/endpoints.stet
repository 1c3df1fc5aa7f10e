// What a report says about each of the provider's endpoints.

part of report

// The report wasn't made with an endpoint of this name.
pub data UnknownEndpoint { endpoint: Text }

pub UnknownEndpoint is Shown {
  fn text(self) -> Text { "the endpoint {json.quote(@endpoint)} isn't listed" }
}

// Returns the examples that count at an endpoint: those placed there, and all the unplaced ones.
pub fn Report.who_calls(self, endpoint: Str) -> List<ExampleId> fails UnknownEndpoint {
  @check_listed(endpoint)
  @examples_at(endpoint, _ => true)
}

// Answers as `who_relies_on` does, over just the examples that count at an endpoint.
pub fn Report.who_relies_on_at(self, endpoint: Str, field: Str) -> List<ExampleId>
    fails UnknownEndpoint | UnknownField {
  @check_listed(endpoint)
  @examples_at_where(endpoint, field, relies_on)
}

// Answers as `who_would_break` does, over just the examples that count at an endpoint.
pub fn Report.who_would_break_at(self, endpoint: Str, field: Str, change: Change) -> List<ExampleId>
    fails UnknownEndpoint | UnknownField | json.Error {
  @check_listed(endpoint)
  replacement = new_value(change)
  @examples_at_where(
    endpoint,
    field,
    (example, path) => impact.rejects(example.reply, path, replacement),
  )
}

fn Report.check_listed(self, endpoint: Str) fails UnknownEndpoint {
  if not @unused_at.has(endpoint) { fail UnknownEndpoint { endpoint } }
}

// A field that a reply here had is either unused here, or mentioned by an example that counts here.
// So any other is unknown.
fn Report.examples_at_where(
  self,
  endpoint: Str,
  field: Str,
  test: fn(Example, [Step]) -> Bool,
) -> List<ExampleId> fails UnknownField {
  if @unused_at[endpoint].has(field) { return [] }
  path = @mentioned.get(field) else fail UnknownField { field }
  found = @examples_at(endpoint, example => test(example, path))
  if found.is_empty() and @examples_at(endpoint, example => relies_on(example, path)).is_empty() {
    fail UnknownField { field }
  }

  found
}

fn Report.examples_at(self, endpoint: Str, test: fn(Example) -> Bool) -> List<ExampleId> {
  var found = List<ExampleId>()
  for i, example in @examples {
    if @outcomes[i].placement.counts_at(endpoint) and test(example) { found.push(example.id) }
  }

  found
}

// `sightings` has the fields of the replies at each endpoint that's listed.
fn unused_at_each(
  sightings: Map<Text, Sightings>,
  examples: [Example],
  outcomes: [Outcome],
) -> Map<Text, Map<Text, ExampleId>> {
  var unused = Map<Text, Map<Text, ExampleId>>()
  if sightings.is_empty() { return unused }

  mentioned = gather_mentions(examples, outcomes)
  for endpoint, seen in sightings {
    unused[endpoint] = seen.except(path => mentioned.has(endpoint, path))
  }

  unused
}

// What unplaced examples mention is kept once, since a copy for each endpoint would cost the
// product of their numbers.
type Mentions { placed: Map<Text, Set<List<Step>>>, unplaced: Set<List<Step>> }

fn Mentions.has(self, endpoint: Str, path: [Step]) -> Bool {
  @unplaced.has(path) or (@placed.get(endpoint) is some(paths) and paths.has(path))
}

fn gather_mentions(examples: [Example], outcomes: [Outcome]) -> Mentions {
  var found = Mentions { placed: Map(), unplaced: Set() }
  for i, example in examples {
    if outcomes[i].placement is :at(endpoint) {
      usage.add_mentions(example.reply, [], edit found.placed.get_or_insert(endpoint, Set()))
    } else {
      usage.add_mentions(example.reply, [], edit found.unplaced)
    }
  }

  found
}

fn uncalled(endpoints: [Text], outcomes: [Outcome]) -> List<Text> {
  var called = Set<Text>()
  for outcome in outcomes {
    // An unplaced example could belong to any of them.
    :at(endpoint) = outcome.placement else return []
    called.add(endpoint)
  }

  endpoints.filter(endpoint => not called.has(endpoint))
}

fn Report.endpoint_sections(self) -> List<Text> {
  var lines = List<Text>()
  for endpoint, unused in @unused_at {
    lines += section("Fields that nobody relies on at {json.quote(endpoint)}:", field_lines(unused))
  }

  lines += section("Endpoints that nobody calls:", @unused_endpoints.map(name => json.quote(name)))
  unplaced = @outcomes.filter_map(outcome => "{outcome.example}: {try outcome.placement.problem()}")
  lines + section("Examples with no endpoint:", unplaced)
}

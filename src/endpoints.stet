// What a report says about each of the provider's endpoints.

part of report

// The report wasn't made with an endpoint of this name.
pub data UnknownEndpoint { endpoint: Text }

pub UnknownEndpoint is Shown {
  fn text(self) -> Text { "the endpoint {json.quote(@endpoint)} isn't listed" }
}

// Returns the examples that count at an endpoint: those placed there, and all the unplaced ones.
pub fn Report.who_calls(self, endpoint: Str) -> List<ExampleId> fails UnknownEndpoint {
  claim succeeds == @unused_at.has(endpoint)
  claim if succeeds {
    every id: ExampleId {
      result.has(id) == any i, example in @examples {
        could_belong(@placements[i], endpoint) and example.id == id
      }
    }
  }

  @check_listed(endpoint)
  @examples_at(endpoint).map(example => example.id)
}

// Answers as `who_relies_on` does, over just the examples that count at an endpoint.
pub fn Report.who_relies_on_at(self, endpoint: Str, field: Str) -> List<ExampleId>
    fails UnknownEndpoint | UnknownField {
  claim every path: List<Step> {
    if succeeds and spelling(path) == field.bytes {
      every id: ExampleId { result.has(id) == @is_mentioned_at_by(endpoint, id, path) }
    }
  }

  claim (fails UnknownEndpoint) == not @unused_at.has(endpoint)
  claim if @unused_at.has(endpoint) and @has_mentioned_path_at(endpoint, field) { succeeds }

  @check_listed(endpoint)
  path = @used_path_at(endpoint, field) else return []
  @examples_at(endpoint).filter(example => relies_on(example, path)).map(example => example.id)
}

// Answers as `who_would_break` does, over just the examples that count at an endpoint.
pub fn Report.who_would_break_at(self, endpoint: Str, field: Str, change: Change) -> List<ExampleId>
    fails UnknownEndpoint | UnknownField | json.Error {
  // Nobody who could belong there is left out, if the change could spoil their reply.
  claim every path: List<Step> {
    if succeeds and spelling(path) == field.bytes {
      every i, example in @examples {
        would_break = match change {
          :removed => can_spoil(example.reply, path, none)
          :becomes(text) => value.parse(text) returns new and can_spoil(example.reply, path, new)
        }

        if could_belong(@placements[i], endpoint) and would_break { result.has(example.id) }
      }
    }
  }

  // It names nobody who's placed elsewhere, or who doesn't mention the field.
  claim every path: List<Step> {
    if succeeds and spelling(path) == field.bytes {
      every id in result { @is_mentioned_at_by(endpoint, id, path) }
    }
  }

  claim (fails UnknownEndpoint) == not @unused_at.has(endpoint)
  claim if @unused_at.has(endpoint) and @has_mentioned_path_at(endpoint, field) {
    succeeds == (change is not :becomes(text) or value.parse(text) returns _)
  }

  @check_listed(endpoint)
  replacement = new_value(change)
  path = @used_path_at(endpoint, field) else return []
  @examples_at(endpoint)
    .filter(example => impact.rejects(example.reply, path, replacement))
    .map(example => example.id)
}

fn Report.check_listed(self, endpoint: Str) fails UnknownEndpoint {
  if not @unused_at.has(endpoint) { fail UnknownEndpoint { endpoint } }
}

// Returns a field's path, or none if it's unused at the endpoint. A field that a reply there had is
// either unused there, or mentioned by an example that counts there. So any other is unknown. A
// list's items are known wherever there's a list, even if nobody relies on them.
fn Report.used_path_at(self, endpoint: Str, field: Str) -> List<Step>? fails UnknownField {
  require @unused_at.has(endpoint)

  claim if @has_mentioned_path_at(endpoint, field) { succeeds }
  claim every path: List<Step> {
    if succeeds and spelling(path) == field.bytes {
      if result is some(found) {
        found == path
      } else {
        not is_mentioned_at(path, endpoint, @examples, @placements)
      }
    }
  }

  if @unused_at[endpoint].has(field) { return none }
  path = @paths.get(field) else fail UnknownField { field, endpoint }
  proof only_path_with_its_text(path)
  is_known = @lists_at[endpoint].has(path)
    or @examples_at(endpoint)
      .any(example => relies_on(example, path) or usage.empty_lists([example]).has(path))

  if not is_known { fail UnknownField { field, endpoint } }
  path
}

fn Report.examples_at(self, endpoint: Str) -> List<read Example> {
  claim every i, example in @examples {
    if could_belong(@placements[i], endpoint) {
      any each in result { identical(each, example) }
    }
  }

  claim every each in result {
    any i, example in @examples {
      could_belong(@placements[i], endpoint) and identical(each, example)
    }
  }

  var found = List<read Example>()
  for i, example in @examples {
    if @placements[i].counts_at(endpoint) { found.push(example) }
  }

  found
}

// `sightings` has the fields of the replies at each endpoint that's listed.
fn unused_at_each(
  sightings: Map<Text, Sightings>,
  examples: [Example],
  placements: [Placement],
) -> Map<Text, Map<Text, ExampleId>> {
  require placements.size == examples.size

  claim every endpoint: Text { result.has(endpoint) == sightings.has(endpoint) }
  claim every endpoint, fields in result {
    are_unused_at(fields, endpoint, sightings[endpoint], examples, placements)
  }

  claim every endpoint, fields in result {
    every field, _ in fields { is_unmentioned_at(field, endpoint, examples, placements) }
  } by {
    unused_by_any_reading(fields, endpoint, sightings[endpoint], examples, placements)
  }

  var unused = Map<Text, Map<Text, ExampleId>>()
  if sightings.is_empty() { return unused }

  mentioned = gather_mentions(examples, placements)
  for endpoint, seen in sightings {
    invariant every done: Text {
      unused.has(done) == (sightings.has(done) and not _rest.has(done))
    }

    unused[endpoint] = unused_at_one(endpoint, seen, mentioned)
  }

  unused
}

fn unused_at_one(endpoint: Str, seen: Sightings, mentioned: Mentions) -> Map<Text, ExampleId> {
  claim every field, _ in result {
    any path: List<Step> {
      field.bytes == spelling(path) and seen.has(path) and not mentioned.has(endpoint, path)
    }
  }

  claim every path: List<Step> {
    if seen.has(path) and not mentioned.has(endpoint, path) {
      any field, _ in result { field.bytes == spelling(path) }
    }
  }

  seen.except(path => mentioned.has(endpoint, path))
}

// What unplaced examples mention is kept once, since a copy for each endpoint would cost the
// product of their numbers.
type Mentions { placed: Map<Text, Set<List<Step>>>, unplaced: Set<List<Step>> }

fn Mentions.has(self, endpoint: Str, path: [Step]) -> Bool {
  @unplaced.has(path) or (@placed.get(endpoint) is some(paths) and paths.has(path))
}

fn gather_mentions(examples: [Example], placements: [Placement]) -> Mentions {
  require placements.size == examples.size

  claim every endpoint: Text, path: List<Step> {
    result.has(endpoint, path) == is_mentioned_at(path, endpoint, examples, placements)
  }

  var found = Mentions { placed: Map(), unplaced: Set() }
  for i, example in examples {
    if placements[i] is :at(endpoint) {
      usage.add_mentions(example.reply, [], edit found.placed.get_or_insert(endpoint, Set()))
    } else {
      usage.add_mentions(example.reply, [], edit found.unplaced)
    }
  }

  found
}

fn uncalled(endpoints: [Text], placements: [Placement]) -> List<Text> {
  claim every endpoint: Text {
    result.has(endpoint) == (endpoints.has(endpoint) and not is_called(endpoint, placements))
  }

  var called = Set<Text>()
  for placement in placements {
    // An unplaced example could belong to any of them.
    :at(endpoint) = placement else return []
    called.add(endpoint)
  }

  endpoints.filter(endpoint => not called.has(endpoint))
}

fn Report.endpoint_sections(self) -> List<Text> {
  var lines = List<Text>()
  for endpoint, unused in @unused_at {
    lines += section(
      "Fields that nobody relies on at {json.quote(endpoint)}:",
      unused_lines(unused),
    )
  }

  lines += section("Endpoints that nobody calls:", @unused_endpoints.map(name => json.quote(name)))
  var unplaced = List<Text>()
  for i, example in @examples {
    if @placements[i].problem() is some(problem) { unplaced.push("{example.id}: {problem}") }
  }

  lines + section("Examples with no endpoint:", unplaced)
}

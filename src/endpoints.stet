// What a report says about each of the provider's endpoints.

part of report

// `sightings` has the fields of the replies at each endpoint that's listed.
fn unused_at_each(
  sightings: Map<Text, Sightings>,
  examples: [Example],
  outcomes: [Outcome],
) -> Map<Text, Map<Text, ExampleId>> {
  var unused = Map<Text, Map<Text, ExampleId>>()
  if sightings.is_empty() { return unused }

  mentioned = gather_mentions(examples, outcomes)
  for endpoint, seen in sightings {
    unused[endpoint] = seen.except(path => mentioned.has(endpoint, path))
  }

  unused
}

// What unplaced examples mention is kept once, since a copy for each endpoint would cost the
// product of their numbers.
type Mentions { placed: Map<Text, Set<List<Step>>>, unplaced: Set<List<Step>> }

fn Mentions.has(self, endpoint: Str, path: [Step]) -> Bool {
  @unplaced.has(path) or (@placed.get(endpoint) is some(paths) and paths.has(path))
}

fn gather_mentions(examples: [Example], outcomes: [Outcome]) -> Mentions {
  var found = Mentions { placed: Map(), unplaced: Set() }
  for i, example in examples {
    if outcomes[i].placement is :at(endpoint) {
      usage.add_mentions(example.reply, [], edit found.placed.get_or_insert(endpoint, Set()))
    } else {
      usage.add_mentions(example.reply, [], edit found.unplaced)
    }
  }

  found
}

fn uncalled(endpoints: [Text], outcomes: [Outcome]) -> List<Text> {
  var called = Set<Text>()
  for outcome in outcomes {
    // An unplaced example could belong to any of them.
    :at(endpoint) = outcome.placement else return []
    called.add(endpoint)
  }

  endpoints.filter(endpoint => not called.has(endpoint))
}

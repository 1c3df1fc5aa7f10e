// Works out what's unused at each of the provider's endpoints.

part of report

// `sightings` has the fields of the replies at each endpoint that's listed.
fn unused_at_each(
  sightings: Map<Text, Sightings>,
  entries: [Entry],
) -> Map<Text, Map<Text, ExampleId>> {
  claim every endpoint: Text { result.has(endpoint) == sightings.has(endpoint) }
  claim every endpoint, fields in result {
    are_unused_at(fields, endpoint, sightings[endpoint], entries)
  }

  claim every endpoint, fields in result {
    every field, _ in fields { is_unmentioned_at(field, endpoint, entries) }
  } by {
    unused_by_any_reading(fields, endpoint, sightings[endpoint], entries)
  }

  var unused = Map<Text, Map<Text, ExampleId>>()
  if sightings.is_empty() { return unused }

  mentioned = gather_mentions(entries)
  for endpoint, seen in sightings {
    invariant every done: Text {
      unused.has(done) == (sightings.has(done) and not _rest.has(done))
    }

    unused[endpoint] = unused_at_one(endpoint, seen, mentioned)
  }

  unused
}

fn unused_at_one(endpoint: Str, seen: Sightings, mentioned: Mentions) -> Map<Text, ExampleId> {
  claim every field, _ in result {
    any path: List<Step> {
      field.bytes == spelling(path) and seen.has(path) and not mentioned.has(endpoint, path)
    }
  }

  claim every path: List<Step> {
    if seen.has(path) and not mentioned.has(endpoint, path) {
      any field, _ in result { field.bytes == spelling(path) }
    }
  }

  seen.except(path => mentioned.has(endpoint, path))
}

// What unplaced examples mention is kept once, since a copy for each endpoint would cost the
// product of their numbers.
type Mentions { placed: Map<Text, Set<List<Step>>>, unplaced: Set<List<Step>> }

fn Mentions.has(self, endpoint: Str, path: [Step]) -> Bool {
  @unplaced.has(path) or (@placed.get(endpoint) is some(paths) and paths.has(path))
}

fn gather_mentions(entries: [Entry]) -> Mentions {
  claim every endpoint: Text, path: List<Step> {
    result.has(endpoint, path) == is_mentioned_at(path, endpoint, entries)
  }

  var found = Mentions { placed: Map(), unplaced: Set() }
  for entry in entries {
    if entry.placement is :at(endpoint) {
      usage.add_mentions(entry.example.reply, [], edit found.placed.get_or_insert(endpoint, Set()))
    } else {
      usage.add_mentions(entry.example.reply, [], edit found.unplaced)
    }
  }

  found
}

fn uncalled(endpoints: [Text], entries: [Entry]) -> List<Text> {
  claim every endpoint: Text {
    result.has(endpoint) == (endpoints.has(endpoint) and not is_called(endpoint, entries))
  }

  var called = Set<Text>()
  for entry in entries {
    // An unplaced example could belong to any of them.
    :at(endpoint) = entry.placement else return []
    called.add(endpoint)
  }

  endpoints.filter(endpoint => not called.has(endpoint))
}

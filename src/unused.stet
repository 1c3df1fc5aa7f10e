// Works out what's unused, in the whole service and at each endpoint.

part of report

fn unused_in(seen: Sightings, known: KnownPaths) -> Map<Text, ExampleId> {
  claim every field, _ in result {
    any path: List<Step> {
      field == path_text(path)
        and field.bytes == spelling(path)
        and seen.has_field(path)
        and not known.mentions(path)
    }
  }

  claim every path: List<Step> {
    if seen.has_field(path) and not known.mentions(path) { result.has(path_text(path)) }
  }

  seen.except(path => known.mentions(path))
}

// `sightings` has the fields of the replies at each endpoint that's listed.
fn unused_at_each(
  sightings: Map<Text, Sightings>,
  known: KnownPaths,
) -> Map<Text, Map<Text, ExampleId>> {
  claim every endpoint: Text { result.has(endpoint) == sightings.has(endpoint) }
  claim every endpoint, fields in result {
    are_unused_at(fields, endpoint, sightings[endpoint], known)
  }

  var unused = Map<Text, Map<Text, ExampleId>>()
  for endpoint, seen in sightings { unused[endpoint] = unused_at_one(endpoint, seen, known) }

  unused
}

fn unused_at_one(endpoint: Str, seen: Sightings, known: KnownPaths) -> Map<Text, ExampleId> {
  claim every field, _ in result {
    any path: List<Step> {
      field.bytes == spelling(path)
        and seen.has_field(path)
        and not known.mentions_at(endpoint, path)
    }
  }

  claim every path: List<Step> {
    if seen.has_field(path) and not known.mentions_at(endpoint, path) {
      any field, _ in result { field.bytes == spelling(path) }
    }
  }

  seen.except(path => known.mentions_at(endpoint, path))
}

// Whether the map has just the fields that were seen, and that aren't mentioned there.
spec fn are_unused_at(
  fields: Map<Text, ExampleId>,
  endpoint: Str,
  seen: Sightings,
  known: KnownPaths,
) -> Bool {
  (every field, _ in fields {
    any path: List<Step> {
      field.bytes == spelling(path)
        and seen.has_field(path)
        and not known.mentions_at(endpoint, path)
    }
  })
    and every path: List<Step> {
      if seen.has_field(path) and not known.mentions_at(endpoint, path) {
        any field, _ in fields { field.bytes == spelling(path) }
      }
    }
}

fn uncalled(endpoints: [Text], entries: [Entry]) -> List<Text> {
  claim every endpoint: Text {
    result.has(endpoint) == (endpoints.has(endpoint) and not is_called(endpoint, entries))
  }

  var called = Set<Text>()
  for entry in entries {
    // An unplaced example could belong to any of them.
    :at(endpoint) = entry.placement else return []
    called.add(endpoint)
  }

  endpoints.filter(endpoint => not called.has(endpoint))
}

// Which paths are known, and which of them are mentioned, in the whole service and at each
// endpoint.
//
// A path is known if a contract or a reply has it, be it a field or a list's items. At an endpoint,
// that goes by the examples that count there, and by the replies to those that are placed there.

import ./path { Step, only_path_with_its_text, path_text, spelling }
import ./turn { Entry }
import ./usage { Paths, Sightings, is_mentioned, is_mentioned_at }

// It leaves out the unused fields. There may be millions, and a report already has them by their
// text.
pub type KnownPaths {
  overall: Paths,
  placed: Map<Text, Paths>,

  // What unplaced examples have is kept once, since a copy for each endpoint would cost the product
  // of their numbers.
  unplaced: Paths,

  by_text: Map<Text, List<Step>>,
}

// `seen` has the paths of all the replies, and `seen_at` those at each endpoint that's listed.
pub fn KnownPaths.new(
  entries: [Entry],
  seen: Sightings,
  seen_at: Map<Text, Sightings>,
) -> KnownPaths {
  claim result.covers(entries)
  claim every endpoint: Text { result.has_endpoint(endpoint) == seen_at.has(endpoint) }
  claim every endpoint, _ in seen_at {
    every path: List<Step> {
      result.mentions_at(endpoint, path) == is_mentioned_at(path, endpoint, entries)
    }
  }

  var overall = Paths.new(), unplaced = Paths.new()
  var placed = Map.of(seen_at.keys(), endpoint => (copy endpoint, Paths.new()))
  for i, entry in entries {
    invariant every endpoint: Text { placed.has(endpoint) == seen_at.has(endpoint) }
    invariant every path: List<Step> { overall.mentions(path) == is_mentioned(path, entries[..i]) }
    invariant are_mentions_at(placed, unplaced, entries[..i])

    shape = entry.example.reply
    overall.add_shape(shape)
    if entry.placement is :at(endpoint) {
      placed[endpoint].add_shape(shape)
    } else if not placed.is_empty() {
      unplaced.add_shape(shape)
    }
  }

  overall.add_items(seen)
  for endpoint, seen_there in seen_at {
    invariant every name: Text { placed.has(name) == seen_at.has(name) }
    invariant are_mentions_at(placed, unplaced, entries)

    placed[endpoint].add_items(seen_there)
  }

  KnownPaths { by_text: index(overall), overall, placed, unplaced }
}

// It leaves out the empty path, since the reply as a whole can't be asked about.
fn index(paths: Paths) -> Map<Text, List<Step>> {
  claim is_index_of(result, paths)

  var by_text = Map<Text, List<Step>>()
  for path, _ in paths.is_mentioned {
    proof only_path_with_its_text(path)
    if not path.is_empty() { by_text[path_text(path)] = path }
  }

  by_text
}

// Returns the path with this text, if it's known at the endpoint, or anywhere if that's none.
pub fn KnownPaths.find(self, endpoint: Str?, field: Str) -> [Step]? {
  path = try @by_text.get(field)
  name = endpoint else return path
  if @placed[name].has(path) or @unplaced.has(path) { path } else { none }
}

pub fn KnownPaths.mentions(self, path: [Step]) -> Bool { @overall.mentions(path) }

pub fn KnownPaths.mentions_at(self, endpoint: Str, path: [Step]) -> Bool {
  @unplaced.mentions(path) or (@placed.get(endpoint) is some(paths) and paths.mentions(path))
}

// Whether it has just what these examples mention, and can find each such path by its text.
pub spec fn KnownPaths.covers(self, entries: [Entry]) -> Bool {
  is_index_of(@by_text, @overall)
    and (every path: List<Step> { @overall.mentions(path) == is_mentioned(path, entries) })
    and are_mentions_at(@placed, @unplaced, entries)
}

pub spec fn KnownPaths.has_endpoint(self, endpoint: Str) -> Bool { @placed.has(endpoint) }

spec fn are_mentions_at(placed: Map<Text, Paths>, unplaced: Paths, entries: [Entry]) -> Bool {
  every endpoint, here in placed {
    every path: List<Step> {
      (here.mentions(path) or unplaced.mentions(path)) == is_mentioned_at(path, endpoint, entries)
    }
  }
}

spec fn is_index_of(by_text: Map<Text, List<Step>>, paths: Paths) -> Bool {
  (every field, path in by_text { field.bytes == spelling(path) }) and every path: List<Step> {
    if path.size > 0 and paths.mentions(path) {
      any _, found in by_text { found == path }
    }
  }
}

// Finds the fields that verified examples mention and no reply had. What a caller needs of such a
// field was never tested, so it may have been renamed or misspelled.

import ./contract { Example, ExampleId }
import ./path { Step, path_text }
import ./placement { Placement }
import ./usage { Sightings }

// Each map has its fields in the order written, each with the first example that mentions it.
pub data Unseen {
  overall: Map<Text, ExampleId>,
  at: Map<Text, Map<Text, ExampleId>>,
  unplaced: Map<Text, ExampleId>,
}

// `seen` has the fields of all the replies, and `seen_at` those at each endpoint that's listed.
pub fn find(
  examples: [Example],
  placements: [Placement],
  are_verified: [Bool],
  seen: Sightings,
  seen_at: Map<Text, Sightings>,
) -> Unseen {
  require placements.size == examples.size, are_verified.size == examples.size

  var found = Unseen {
    overall: Map(),
    at: Map.of(seen_at.keys(), endpoint => (copy endpoint, Map<Text, ExampleId>())),
    unplaced: Map(),
  }

  for i, example in examples {
    if not are_verified[i] { continue }

    var paths = Set<List<Step>>()
    usage.add_mentions(example.reply, [], edit paths)
    add_unseen(paths, example.id, seen, edit found.overall)
    if placements[i] is :at(endpoint) {
      add_unseen(paths, example.id, seen_at[endpoint], edit found.at[endpoint])
    } else {
      add_unseen(paths, example.id, seen, edit found.unplaced)
    }
  }

  found
}

fn add_unseen(
  paths: Set<List<Step>>,
  example: ExampleId,
  seen: Sightings,
  edit fields: Map<Text, ExampleId>,
) {
  for path in paths {
    if path.last() is some(:field(_)) and not seen.has(path) {
      _ = fields.get_or_insert(path_text(path), example)
    }
  }
}

// Finds the fields that verified examples mention and no reply had. What a caller needs of such a
// field was never tested, so it may have been renamed or misspelled.

import ./contract { ExampleId }
import ./path { Step, is_field, path_text, spelling }
import ./shape { Shape }
import ./turn { Turn }
import ./usage { Paths, Sightings, mentions }

// Each map has its fields in the order written, each with the first example that mentions it.
pub data Unseen {
  overall: Map<Text, ExampleId>,
  at: Map<Text, Map<Text, ExampleId>>,
  unplaced: Map<Text, ExampleId>,
}

// `seen` has the fields of all the replies, and `seen_at` those at each endpoint that's listed.
pub fn find(turns: [Turn], seen: Sightings, seen_at: Map<Text, Sightings>) -> Unseen {
  claim every turn in turns {
    if turn.verdict is some(:verified) { result.covers(turn, seen, seen_at) }
  }

  var found = Unseen {
    overall: Map(),
    at: Map.of(seen_at.keys(), endpoint => (copy endpoint, Map<Text, ExampleId>())),
    unplaced: Map(),
  }

  for i, turn in turns {
    invariant every done in turns[..i] {
      if done.verdict is some(:verified) { found.covers(done, seen, seen_at) }
    }

    if turn.verdict is not some(:verified) { continue }

    example = turn.example
    var paths = Paths.new()
    paths.add_shape(example.reply)
    add_unseen(paths, example.id, seen, edit found.overall)
    if turn.placement is :at(endpoint) {
      add_unseen(paths, example.id, seen_at[endpoint], edit found.at[endpoint])
    } else {
      add_unseen(paths, example.id, seen, edit found.unplaced)
    }
  }

  found
}

// Whether what's unseen of one example is listed both for the whole service and where it's placed.
spec fn Unseen.covers(self, turn: Turn, seen: Sightings, seen_at: Map<Text, Sightings>) -> Bool {
  shape = turn.example.reply
  has_all_unseen(@overall, shape, seen)
    and if turn.placement is :at(endpoint) {
      @at.get(endpoint) is some(fields)
        and seen_at.get(endpoint) is some(seen_there)
        and has_all_unseen(fields, shape, seen_there)
    } else {
      has_all_unseen(@unplaced, shape, seen)
    }
}

// Whether the map has each field that the shape mentions and that wasn't seen.
spec fn has_all_unseen(fields: Map<Text, ExampleId>, shape: Shape, seen: Sightings) -> Bool {
  every path: List<Step> {
    if path.last() is some(:field(_)) and mentions(shape, path) and not seen.has_field(path) {
      is_listed(path, fields)
    }
  }
}

pub spec fn is_listed(path: [Step], fields: Map<Text, ExampleId>) -> Bool {
  any field, _ in fields { field.bytes == spelling(path) }
}

fn add_unseen(
  paths: Paths,
  example: ExampleId,
  seen: Sightings,
  edit fields: Map<Text, ExampleId>,
) {
  claim every field, _ in old fields { fields.has(field) }
  claim every path: List<Step> {
    if path.last() is some(:field(_)) and paths.mentions(path) and not seen.has_field(path) {
      is_listed(path, fields)
    }
  }

  for path, is_mentioned in paths.is_mentioned {
    if is_mentioned and is_field(path) and not seen.has_field(path) {
      _ = fields.get_or_insert(path_text(path), example)
    }
  }
}

// The terms that the claims about endpoints are written in, and their lemmas.

part of report

// Only an example that's placed at another endpoint is known not to belong to this one.
spec fn could_belong(placement: Placement, endpoint: Str) -> Bool {
  not (placement is :at(other) and other != endpoint)
}

spec fn is_called(endpoint: Str, placements: [Placement]) -> Bool {
  any placement in placements { could_belong(placement, endpoint) }
}

pub spec fn is_mentioned_at(
  path: [Step],
  endpoint: Str,
  examples: [Example],
  placements: [Placement],
) -> Bool {
  any i, example in examples {
    i < placements.size and could_belong(placements[i], endpoint) and mentions(example.reply, path)
  }
}

// Whether no example that could belong there mentions the field with this text, or anything beneath
// it.
spec fn is_unmentioned_at(
  field: [u8],
  endpoint: Str,
  examples: [Example],
  placements: [Placement],
) -> Bool {
  every path: List<Step> {
    if spelling(path) == field {
      not is_mentioned_at(path, endpoint, examples, placements) and every beneath: List<Step> {
        not is_mentioned_at(path + beneath, endpoint, examples, placements)
      }
    }
  }
}

// Whether the map has just the fields that were seen, and that nobody who could belong there
// mentions.
spec fn are_unused_at(
  fields: Map<Text, ExampleId>,
  endpoint: Str,
  seen: Sightings,
  examples: [Example],
  placements: [Placement],
) -> Bool {
  (every field, _ in fields {
    any path: List<Step> {
      field.bytes == spelling(path)
        and seen.has(path)
        and not is_mentioned_at(path, endpoint, examples, placements)
    }
  })
    and every path: List<Step> {
      if seen.has(path) and not is_mentioned_at(path, endpoint, examples, placements) {
        any field, _ in fields { field.bytes == spelling(path) }
      }
    }
}

spec fn Report.is_mentioned_at_by(self, endpoint: Str, id: ExampleId, path: [Step]) -> Bool {
  any i, example in @examples {
    could_belong(@placements[i], endpoint) and example.id == id and mentions(example.reply, path)
  }
}

spec fn Report.has_mentioned_path_at(self, endpoint: Str, field: [u8]) -> Bool {
  any path: List<Step> {
    spelling(path) == field
      and path.size > 0
      and is_mentioned_at(path, endpoint, @examples, @placements)
  }
}

proof fn unused_by_any_reading(
  fields: Map<Text, ExampleId>,
  endpoint: Str,
  seen: Sightings,
  examples: [Example],
  placements: [Placement],
) {
  require are_unused_at(fields, endpoint, seen, examples, placements)
  claim every field, _ in fields { is_unmentioned_at(field, endpoint, examples, placements) }

  prove every path: List<Step> {
    if not is_mentioned_at(path, endpoint, examples, placements) {
      is_unmentioned_at(spelling(path), endpoint, examples, placements)
    }
  } by {
    unmentioned_at_by_any_reading(path, endpoint, examples, placements)
  }
}

proof fn unmentioned_at_by_any_reading(
  unused: [Step],
  endpoint: Str,
  examples: [Example],
  placements: [Placement],
) {
  claim if not is_mentioned_at(unused, endpoint, examples, placements) {
    is_unmentioned_at(spelling(unused), endpoint, examples, placements)
  }

  only_path_with_its_text(unused)
  prove every example in examples {
    every beneath: List<Step> {
      if mentions(example.reply, unused + beneath) { mentions(example.reply, unused) }
    }
  } by {
    usage.mentioning_a_field_mentions_its_parents(example.reply, unused, beneath)
  }
}

// Whether the reply to some example that's placed at the endpoint had this field.
pub spec fn had_field_at(
  path: [Step],
  endpoint: Str,
  outcomes: [Outcome],
  replies: [Value?],
) -> Bool {
  any i, outcome in outcomes {
    outcome.placement is :at(name)
      and name == endpoint
      and i < replies.size
      and replies[i] is some(reply)
      and usage.has_field(reply, path)
  }
}

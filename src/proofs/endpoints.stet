// The terms that the claims about endpoints are written in, and their lemmas.

part of report

// Only an example that's placed at another endpoint is known not to belong to this one.
spec fn could_belong(placement: Placement, endpoint: Str) -> Bool {
  not (placement is :at(other) and other != endpoint)
}

spec fn is_called(endpoint: Str, entries: [Entry]) -> Bool {
  any entry in entries { could_belong(entry.placement, endpoint) }
}

pub spec fn is_mentioned_at(path: [Step], endpoint: Str, entries: [Entry]) -> Bool {
  any entry in entries {
    could_belong(entry.placement, endpoint) and mentions(entry.example.reply, path)
  }
}

// Whether no example that could belong there mentions the field with this text, or anything beneath
// it.
spec fn is_unmentioned_at(field: [u8], endpoint: Str, entries: [Entry]) -> Bool {
  every path: List<Step> {
    if spelling(path) == field {
      not is_mentioned_at(path, endpoint, entries)
        and every beneath: List<Step> { not is_mentioned_at(path + beneath, endpoint, entries) }
    }
  }
}

// Whether the map has just the fields that were seen, and that nobody who could belong there
// mentions.
spec fn are_unused_at(
  fields: Map<Text, ExampleId>,
  endpoint: Str,
  seen: Sightings,
  entries: [Entry],
) -> Bool {
  (every field, _ in fields {
    any path: List<Step> {
      field.bytes == spelling(path)
        and seen.has(path)
        and not is_mentioned_at(path, endpoint, entries)
    }
  })
    and every path: List<Step> {
      if seen.has(path) and not is_mentioned_at(path, endpoint, entries) {
        any field, _ in fields { field.bytes == spelling(path) }
      }
    }
}

spec fn Report.is_mentioned_at_by(self, endpoint: Str, id: ExampleId, path: [Step]) -> Bool {
  any entry in @entries {
    could_belong(entry.placement, endpoint)
      and entry.example.id == id
      and mentions(entry.example.reply, path)
  }
}

spec fn Report.has_mentioned_path_at(self, endpoint: Str, field: [u8]) -> Bool {
  any path: List<Step> {
    spelling(path) == field and path.size > 0 and is_mentioned_at(path, endpoint, @entries)
  }
}

proof fn unused_by_any_reading(
  fields: Map<Text, ExampleId>,
  endpoint: Str,
  seen: Sightings,
  entries: [Entry],
) {
  require are_unused_at(fields, endpoint, seen, entries)
  claim every field, _ in fields { is_unmentioned_at(field, endpoint, entries) }

  prove every path: List<Step> {
    if not is_mentioned_at(path, endpoint, entries) {
      is_unmentioned_at(spelling(path), endpoint, entries)
    }
  } by {
    unmentioned_at_by_any_reading(path, endpoint, entries)
  }
}

proof fn unmentioned_at_by_any_reading(unused: [Step], endpoint: Str, entries: [Entry]) {
  claim if not is_mentioned_at(unused, endpoint, entries) {
    is_unmentioned_at(spelling(unused), endpoint, entries)
  }

  only_path_with_its_text(unused)
  prove every entry in entries {
    every beneath: List<Step> {
      if mentions(entry.example.reply, unused + beneath) { mentions(entry.example.reply, unused) }
    }
  } by {
    usage.mentioning_a_field_mentions_its_parents(entry.example.reply, unused, beneath)
  }
}

// Whether the reply to some example that's placed at the endpoint had this field.
pub spec fn had_field_at(
  path: [Step],
  endpoint: Str,
  outcomes: [Outcome],
  replies: [Value?],
) -> Bool {
  any i, outcome in outcomes {
    outcome.placement is :at(name)
      and name == endpoint
      and i < replies.size
      and replies[i] is some(reply)
      and usage.has_field(reply, path)
  }
}

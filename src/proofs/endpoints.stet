// The terms that the claims about endpoints are written in, and their lemmas.

part of report

spec fn is_called(endpoint: Str, entries: [Entry]) -> Bool {
  any entry in entries { could_belong(entry.placement, endpoint) }
}

// Whether no example that could belong there mentions the field with this text, or anything beneath
// it.
spec fn is_unmentioned_at(field: [u8], endpoint: Str, entries: [Entry]) -> Bool {
  every path: List<Step> {
    if spelling(path) == field {
      not is_mentioned_at(path, endpoint, entries)
        and every beneath: List<Step> { not is_mentioned_at(path + beneath, endpoint, entries) }
    }
  }
}

spec fn Report.is_mentioned_at_by(self, endpoint: Str, id: ExampleId, path: [Step]) -> Bool {
  any entry in @entries {
    could_belong(entry.placement, endpoint)
      and entry.example.id == id
      and mentions(entry.example.reply, path)
  }
}

spec fn Report.has_mentioned_path_at(self, endpoint: Str, field: [u8]) -> Bool {
  any path: List<Step> {
    spelling(path) == field and path.size > 0 and is_mentioned_at(path, endpoint, @entries)
  }
}

// A path that isn't mentioned is the only one with its text, and has nothing mentioned beneath it.
proof fn unmentioned_by_any_reading(entries: [Entry]) {
  claim every unused: List<Step> {
    if not is_mentioned(unused, entries) { is_unmentioned(spelling(unused), entries) }
  } by {
    only_path_with_its_text(unused)
    mentions_have_parents(unused, entries)
  }

  claim every unused: List<Step>, endpoint: Text {
    if not is_mentioned_at(unused, endpoint, entries) {
      is_unmentioned_at(spelling(unused), endpoint, entries)
    }
  }
}

proof fn mentions_have_parents(path: [Step], entries: [Entry]) {
  claim every entry in entries {
    every beneath: List<Step> {
      if mentions(entry.example.reply, path + beneath) { mentions(entry.example.reply, path) }
    }
  } by {
    usage.mentioning_a_field_mentions_its_parents(entry.example.reply, path, beneath)
  }
}

// Whether the reply to some example that's placed at the endpoint had this field. Each outcome
// comes from one replay, in the same order.
pub spec fn had_field_at(path: [Step], endpoint: Str, outcomes: [Outcome]) -> Bool {
  any i, outcome in outcomes {
    outcome.placement is :at(name)
      and name == endpoint
      and i < replay.replay.calls.size
      and replay.replay.calls[i].result?.reply is some(reply)
      and usage.has_field(reply, path)
  }
}

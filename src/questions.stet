// The questions that a report answers, about the whole service or one endpoint.

part of report

// `becomes` holds the new value, as JSON. For a list's items, it replaces every one of them, and
// `removed` leaves the list empty.
pub type Change = removed | becomes(Text)

// No contract or reply has a field, or a list's items, with this path. It's probably misspelled, so
// it wouldn't be safe to answer that nobody relies on it. If the question named an endpoint, this
// is only about that one, and another may have the field.
pub data UnknownField { field: Text, endpoint: Text? = none }

pub UnknownField is Shown {
  fn text(self) -> Text {
    at = if @endpoint is some(endpoint) { " at {json.quote(endpoint)}" } else { "" }
    "no contract or reply has the field {@field}{at}"
  }
}

// The report wasn't made with an endpoint of this name.
pub data UnknownEndpoint { endpoint: Text }

pub UnknownEndpoint is Shown {
  fn text(self) -> Text { "the endpoint {json.quote(@endpoint)} isn't listed" }
}

// Returns the examples that mention a field or anything beneath it. `field` is a path such as
// lines[].sku. One that ends in [], such as tags[], is all of that list's items.
pub fn Report.who_relies_on(self, field: Str) -> List<ExampleId> fails UnknownField {
  claim every path: List<Step> {
    if succeeds and spelling(path) == field.bytes {
      every id: ExampleId { result.has(id) == @is_mentioned_by(id, path) }
    }
  }

  claim if @has_mentioned_path(field) { succeeds }

  @examples_where(none, field, relies_on)
}

// Returns the examples that wouldn't accept a change to a field. It goes by the contracts, so it
// includes examples that were skipped or couldn't be run. It fails with a json.Error if the new
// value isn't JSON.
pub fn Report.who_would_break(self, field: Str, change: Change) -> List<ExampleId>
    fails UnknownField | json.Error {
  // Nobody is left out whose reply the change could spoil.
  claim every path: List<Step> {
    if succeeds and spelling(path) == field.bytes {
      every entry in @entries {
        would_break = match change {
          :removed => can_spoil(entry.example.reply, path, none)
          :becomes(text) =>
            value.parse(text) returns new and can_spoil(entry.example.reply, path, new)
        }

        if would_break { result.has(entry.example.id) }
      }
    }
  }

  // It names nobody who doesn't mention the field.
  claim every path: List<Step> {
    if succeeds and spelling(path) == field.bytes {
      every id in result { @is_mentioned_by(id, path) }
    }
  }

  // It answers for every field and all the items that a contract mentions, unless the new value
  // isn't JSON.
  claim if @has_mentioned_path(field) {
    succeeds == (change is not :becomes(text) or value.parse(text) returns _)
  }

  replacement = new_value(change)
  @examples_where(none, field, (shape, path) => impact.rejects(shape, path, replacement))
}

// Returns the examples that count at an endpoint: those placed there, and all the unplaced ones.
pub fn Report.who_calls(self, endpoint: Str) -> List<ExampleId> fails UnknownEndpoint {
  claim succeeds == @lists(endpoint)
  claim if succeeds {
    every id: ExampleId {
      result.has(id) == any entry in @entries {
        could_belong(entry.placement, endpoint) and entry.example.id == id
      }
    }
  }

  @check_listed(endpoint)
  @entries.filter_map(entry => if entry.placement.counts_at(endpoint) {
    some(entry.example.id)
  } else {
    none
  })
}

// Answers as `who_relies_on` does, over just the examples that count at an endpoint.
pub fn Report.who_relies_on_at(self, endpoint: Str, field: Str) -> List<ExampleId>
    fails UnknownEndpoint | UnknownField {
  claim every path: List<Step> {
    if succeeds and spelling(path) == field.bytes {
      every id: ExampleId { result.has(id) == @is_mentioned_at_by(endpoint, id, path) }
    }
  }

  claim (fails UnknownEndpoint) == not @lists(endpoint)
  claim if @lists(endpoint) and @has_mentioned_path_at(endpoint, field) { succeeds }

  @check_listed(endpoint)
  @examples_where(endpoint, field, relies_on)
}

// Answers as `who_would_break` does, over just the examples that count at an endpoint.
pub fn Report.who_would_break_at(self, endpoint: Str, field: Str, change: Change) -> List<ExampleId>
    fails UnknownEndpoint | UnknownField | json.Error {
  // Nobody who could belong there is left out, if the change could spoil their reply.
  claim every path: List<Step> {
    if succeeds and spelling(path) == field.bytes {
      every entry in @entries {
        would_break = match change {
          :removed => can_spoil(entry.example.reply, path, none)
          :becomes(text) =>
            value.parse(text) returns new and can_spoil(entry.example.reply, path, new)
        }

        if could_belong(entry.placement, endpoint) and would_break { result.has(entry.example.id) }
      }
    }
  }

  // It names nobody who's placed elsewhere, or who doesn't mention the field.
  claim every path: List<Step> {
    if succeeds and spelling(path) == field.bytes {
      every id in result { @is_mentioned_at_by(endpoint, id, path) }
    }
  }

  claim (fails UnknownEndpoint) == not @lists(endpoint)
  claim if @lists(endpoint) and @has_mentioned_path_at(endpoint, field) {
    succeeds == (change is not :becomes(text) or value.parse(text) returns _)
  }

  @check_listed(endpoint)
  replacement = new_value(change)
  @examples_where(endpoint, field, (shape, path) => impact.rejects(shape, path, replacement))
}

fn Report.check_listed(self, endpoint: Str) fails UnknownEndpoint {
  if not (@endpoints is some(listed) and listed.has(endpoint)) { fail UnknownEndpoint { endpoint } }
}

fn new_value(change: Change) -> Value? fails json.Error {
  match change {
    :removed => none
    :becomes(text) => value.parse(text)
  }
}

// Returns the examples whose shapes pass a test of the field's path, from those that count at the
// endpoint, or from all of them if that's none. Only a shape that mentions the path may pass.
fn Report.examples_where(
  self,
  endpoint: Str?,
  field: Str,
  test: fn(Shape, [Step]) -> Bool,
) -> List<ExampleId> fails UnknownField {
  unused = if endpoint is some(name) { @unused_at[name] } else { @unused }
  if unused.has(field) { return [] }

  path = @known.find(endpoint, field) else fail UnknownField { field, endpoint }
  proof only_path_with_its_text(path)
  @entries.filter_map(entry => {
    counts = endpoint is not some(name) or entry.placement.counts_at(name)
    if counts and test(entry.example.reply, path) { some(entry.example.id) } else { none }
  })
}

spec fn Report.is_mentioned_by(self, id: ExampleId, path: [Step]) -> Bool {
  any entry in @entries {
    entry.example.id == id and mentions(entry.example.reply, path)
  }
}

spec fn Report.has_mentioned_path(self, field: [u8]) -> Bool {
  any path: List<Step> {
    spelling(path) == field and path.size > 0 and is_mentioned(path, @entries)
  }
}

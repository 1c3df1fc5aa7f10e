// A plain reading of the spec, which shares no code with the package. drawing.tests draws cases for
// it, and model_shapes.tests and model_runs.tests compare the package with it.

pub table Atom | json: Str | kinds: Str {
  null         | "null"    | "any"
  yes          | "true"    | "any boolean"
  one          | "1"       | "any number integer"
  half         | "0.5"     | "any number"
  word         | `"1"`     | "any string"
}

pub type Doc = atom(Atom) | list(List<Doc>) | object(List<(Text, Doc)>)

pub type Want =
  | atom(Atom)
  | kind(Text)
  | nullable(Want)
  | list(List<Want>)
  | each(Want, Int)
  | object(List<WantedField>)

pub data WantedField { name: Text, want: Want, is_optional: Bool }

pub fn Doc.json(self) -> Text {
  match self {
    :atom(atom) => atom.json
    :list(items) => "[" + items.map(item => item.json()).join(",") + "]"
    :object(members) =>
      "\{" + members.map(((name, member)) => "\"{name}\":{member.json()}").join(",") + "}"
  }
}

pub fn Want.json(self) -> Text {
  match self {
    :atom(atom) => atom.json
    :kind(name) => "\{\"$kind\":\"{name}\"}"
    :nullable(inner) => "\{\"$nullable\":{inner.json()}}"
    :list(wants) => "[" + wants.map(want => want.json()).join(",") + "]"
    :each(inner, min) => "\{\"$each\":{inner.json()},\"$min\":{min}}"
    :object(fields) => "\{" + fields.map(field => field.json()).join(",") + "}"
  }
}

fn WantedField.json(self) -> Text {
  "\"{@name}\":" + if @is_optional { "\{\"$optional\":{@want.json()}}" } else { @want.json() }
}

pub fn accepts(want: Want, doc: Doc) -> Bool {
  match (want, doc) {
    (:kind("any"), _) => true
    (:kind(name), :atom(atom)) => atom.kinds.words().has(name)
    (:atom(wanted), :atom(atom)) => wanted == atom
    (:nullable(inner), _) => doc == :atom(:null) or accepts(inner, doc)
    (:list(wants), :list(items)) => wants.size == items.size
      and List.filled_by(items.size, i => accepts(wants[i], items[i])).all(is_met => is_met)
    (:each(inner, min), :list(items)) =>
      items.size >= min and items.all(item => accepts(inner, item))
    (:object(fields), :object(members)) => fields.all(field => {
      found = members.first_where(member => member.0 == field.name) else return field.is_optional
      accepts(field.want, found.1)
    })
    else => false
  }
}

// Paths are written as a report writes them, as in a[].b. The whole reply's is empty.
fn field_in(at: Str, name: Str) -> Text {
  if at.is_empty() { name } else { "{at}.{name}" }
}

pub fn Doc.fields(self, at: Str = "") -> List<Text> {
  match self {
    :atom(_) => []
    :list(items) => items.flat_map(item => item.fields("{at}[]"))
    :object(members) => members.flat_map(((name, member)) => {
      path = field_in(at, name)
      member.fields(path) + [path]
    })
  }
}

pub fn Want.fields(self, at: Str = "") -> List<Text> {
  match self {
    :atom(_) | :kind(_) => []
    :nullable(inner) => inner.fields(at)
    :list(wants) => wants.flat_map(want => want.fields("{at}[]"))
    :each(inner, _) => inner.fields("{at}[]")
    :object(fields) => fields.flat_map(field => {
      path = field_in(at, field.name)
      [copy path] + field.want.fields(path)
    })
  }
}

// The path of the items of each list, as in a[].
pub fn Doc.lists(self, at: Str = "") -> List<Text> {
  match self {
    :atom(_) => []
    :list(items) => ["{at}[]"] + items.flat_map(item => item.lists("{at}[]"))
    :object(members) => members.flat_map(((name, member)) => member.lists(field_in(at, name)))
  }
}

// The same for each list that's wanted, with whether it has to be empty.
pub fn Want.lists(self, at: Str = "") -> List<(Text, Bool)> {
  match self {
    :atom(_) | :kind(_) => []
    :nullable(inner) => inner.lists(at)
    :list(wants) => [("{at}[]", wants.is_empty())] + wants.flat_map(want => want.lists("{at}[]"))
    :each(inner, _) => [("{at}[]", false)] + inner.lists("{at}[]")
    :object(fields) => fields.flat_map(field => field.want.lists(field_in(at, field.name)))
  }
}

// Replaces a field or a list's items wherever they occur, or removes them if `replacement` is none.
pub fn Doc.changed(self, field: Str, replacement: Doc?, at: Str = "") -> Doc {
  match self {
    :atom(_) => self
    :list(items) if field == "{at}[]" => :list(items.filter_map(_ => replacement))
    :list(items) => :list(items.map(item => item.changed(field, replacement, "{at}[]")))
    :object(members) => :object(members.filter_map(((name, member)) => {
      path = field_in(at, name)
      (
        copy name,
        if path == field { try replacement } else { member.changed(field, replacement, path) },
      )
    }))
  }
}

// The fields that the replies at these positions had and that aren't mentioned, each with the
// position of the first that had it.
pub fn unused_in(positions: [Int], replies: [Doc], mentioned: [Text]) -> Map<Text, Int> {
  var unused = Map<Text, Int>()
  for i in positions {
    for field in replies[i].fields() {
      if not mentioned.has(field) { _ = unused.get_or_insert(field, i) }
    }
  }

  unused
}

// The fields that the wants at these positions mention and that no reply had, in the order written,
// each with the position of the first that mentions it.
pub fn unseen_in(positions: [Int], wants: [Want], had: [Text]) -> Map<Text, Int> {
  var unseen = Map<Text, Int>()
  for i in positions {
    for field in wants[i].fields() {
      if not had.has(field) { _ = unseen.get_or_insert(field, i) }
    }
  }

  unseen
}

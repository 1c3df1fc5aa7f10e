// Compares the package, from the text of its contracts to its report, with a plain reading of the
// spec. The replies come from a world that's small enough to try in full.

import contracts { Change, Contract }
import ./helpers { contract, verify_reply }

table Atom | json: Str | kinds: Str {
  null     | "null"    | "any"
  yes      | "true"    | "any boolean"
  one      | "1"       | "any number integer"
  half     | "0.5"     | "any number"
  word     | `"1"`     | "any string"
}

type Doc = atom(Atom) | list(List<Doc>) | object(List<(Text, Doc)>)

type Want =
  | atom(Atom)
  | kind(Text)
  | nullable(Want)
  | list(List<Want>)
  | each(Want, Int)
  | object(List<WantedField>)

data WantedField { name: Text, want: Want, is_optional: Bool }

fn Doc.json(self) -> Text {
  match self {
    :atom(atom) => atom.json
    :list(items) => "[" + items.map(item => item.json()).join(",") + "]"
    :object(members) =>
      "\{" + members.map(((name, member)) => "\"{name}\":{member.json()}").join(",") + "}"
  }
}

fn Want.json(self) -> Text {
  match self {
    :atom(atom) => atom.json
    :kind(name) => "\{\"$kind\":\"{name}\"}"
    :nullable(inner) => "\{\"$nullable\":{inner.json()}}"
    :list(wants) => "[" + wants.map(want => want.json()).join(",") + "]"
    :each(inner, min) => "\{\"$each\":{inner.json()},\"$min\":{min}}"
    :object(fields) => "\{" + fields.map(field => field.json()).join(",") + "}"
  }
}

fn WantedField.json(self) -> Text {
  "\"{@name}\":" + if @is_optional { "\{\"$optional\":{@want.json()}}" } else { @want.json() }
}

fn accepts(want: Want, doc: Doc) -> Bool {
  match (want, doc) {
    (:kind("any"), _) => true
    (:kind(name), :atom(atom)) => atom.kinds.words().has(name)
    (:atom(wanted), :atom(atom)) => wanted == atom
    (:nullable(inner), _) => doc == :atom(:null) or accepts(inner, doc)
    (:list(wants), :list(items)) => wants.size == items.size
      and List.filled_by(items.size, i => accepts(wants[i], items[i])).all(is_met => is_met)
    (:each(inner, min), :list(items)) =>
      items.size >= min and items.all(item => accepts(inner, item))
    (:object(fields), :object(members)) => fields.all(field => {
      found = members.first_where(member => member.0 == field.name) else return field.is_optional
      accepts(field.want, found.1)
    })
    else => false
  }
}

// Paths here begin with a dot, as in .a[].b.
fn Doc.fields(self, at: Str) -> List<Text> {
  match self {
    :atom(_) => []
    :list(items) => items.flat_map(item => item.fields("{at}[]"))
    :object(members) =>
      members.flat_map(((name, member)) => member.fields("{at}.{name}") + ["{at}.{name}"])
  }
}

fn Want.fields(self, at: Str) -> List<Text> {
  match self {
    :atom(_) | :kind(_) => []
    :nullable(inner) => inner.fields(at)
    :list(wants) => wants.flat_map(want => want.fields("{at}[]"))
    :each(inner, _) => inner.fields("{at}[]")
    :object(fields) =>
      fields.flat_map(field => field.want.fields("{at}.{field.name}") + ["{at}.{field.name}"])
  }
}

// Replaces a field wherever it occurs, or removes it if `replacement` is none.
fn Doc.changed(self, at: Str, field: Str, replacement: Doc?) -> Doc {
  match self {
    :atom(_) => self
    :list(items) => :list(items.map(item => item.changed("{at}[]", field, replacement)))
    :object(members) => :object(members.filter_map(((name, member)) => {
      path = "{at}.{name}"
      (
        copy name,
        if path == field { try replacement } else { member.changed(path, field, replacement) },
      )
    }))
  }
}

// Callers whose wants were unrelated would nearly always clash at the top. So a case chooses what
// each level of the reply is, and each caller chooses what it wants of that level.
type Level = list | object
type Form = Int where 0 <= it <= 5
data Choice { form: Form, is_nullable: Bool }
type Leaf = Int where 0 <= it <= 9
data Caller { choices: [Choice; 2], leaf: Leaf }

const any_value = Want.kind("any")

fn Caller.want(self, levels: [Level; 2]) -> Want {
  kinds = ["any", "boolean", "integer", "number", "string"]
  var want: Want = if @leaf < 5 { :kind(kinds[@leaf]) } else { :atom(Atom.all[@leaf - 5]) }
  for depth in reverse 0..2 {
    want = wrapped(want, levels[depth], @choices[depth].form)
    if @choices[depth].is_nullable { want = :nullable(want) }
  }

  want
}

fn wrapped(inner: Want, level: Level, form: Form) -> Want {
  match (level, form) {
    (:list, 0..=2) => :each(inner, form)
    (:list, 3) => :list([inner])
    (:list, 4) => :list([any_value, inner])
    (:object, 0..=3) => :object([
      WantedField {
        name: if form < 2 { "a" } else { "b" },
        want: inner,
        is_optional: form % 2 == 1,
      },
    ])
    (:object, 4) =>
      :object(["a", "b"].map(name => WantedField { name, want: inner, is_optional: name == "b" }))
    else => any_value
  }
}

// Every reply that has these levels, with lists of up to two items.
fn world(levels: [Level]) -> List<Doc> {
  var docs = Atom.all.map(atom => Doc.atom(atom))
  level = levels.first() else return docs
  inner = world(levels[1..])
  docs.push(if level is :list { :list([]) } else { :object([]) })
  for a in inner {
    if level is :list {
      docs.push(:list([a]))
      for b in inner { docs.push(:list([a, b])) }
    } else {
      docs.push(:object([("a", a)]))
      docs.push(:object([("b", a)]))
      for b in inner { docs.push(:object([("a", a), ("b", b)])) }
    }
  }

  docs
}

fn contracts_for(wants: [Want]) -> List<Contract> {
  List.filled_by(wants.size, i => contract("{i}", wants[i].json()))
}

// Picks a reply that the want accepts, or one from the whole world.
fn pick(docs: [Doc], want: Want, is_accepted: Bool, number: u16) -> Doc {
  choices = docs.filter(doc => not is_accepted or accepts(want, doc))
  choices[Int(number) * 7919 % choices.size]
}

test "verdicts and unused fields agree with the model" (
  levels: [Level; 2],
  callers: [Caller; 3],
  is_accepted: Bool,
  number: u16,
) {
  wants = callers.map(caller => caller.want(levels))
  reply = pick(world(levels), wants[0], is_accepted, number)
  report = verify_reply(contracts_for(wants), reply.json())
  expect report.outcomes.map(outcome => outcome.verdict is :verified)
    == wants.map(want => accepts(want, reply))

  mentioned = wants.flat_map(want => want.fields(""))
  unused = reply.fields("").filter(field => not mentioned.any(each => each.starts_with(field)))
  expect Set.of(report.unused.keys()) == Set.of(unused.map(field => Text(field.trim_prefix("."))))
}

test "there's a contradiction exactly when no reply suits everyone" (
  levels: [Level; 2],
  callers: [Caller; 3],
) {
  wants = callers.map(caller => caller.want(levels))
  expect verify_reply(contracts_for(wants), "null").contradictions.is_empty()
    == world(levels).any(doc => wants.all(want => accepts(want, doc)))
}

test "a caller would break exactly when the change spoils some reply that suited it" (
  levels: [Level; 2],
  caller: Caller,
  atom: Atom?,
) {
  want = caller.want(levels)
  report = verify_reply(contracts_for([want]), "null")
  suitable = world(levels).filter(doc => accepts(want, doc))
  replacement = atom.map(each => Doc.atom(each))
  change: Change = if replacement is some(doc) { :becomes(doc.json()) } else { :removed }
  for field in want.fields("") {
    expect report.who_relies_on(field.trim_prefix(".")).size == 1
    expect report.who_would_break(field.trim_prefix("."), change).is_empty()
      == suitable.all(doc => accepts(want, doc.changed("", field, replacement)))
  }
}

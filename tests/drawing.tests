// Draws cases for the model. The replies come from a world that's small enough to try in full.

import contracts { ExampleId }
import ./model { Atom, Doc, Want, WantedField, accepts }

// Callers whose wants were unrelated would nearly always clash at the top. So a case chooses what
// each level of the reply is, and each caller chooses what it wants of that level.
pub type Level = list | object
pub type Form = Int where 0 <= it <= 6
pub data Choice { form: Form, is_nullable: Bool }
pub type Leaf = Int where 0 <= it <= 9
pub data Caller { choices: [Choice; 2], leaf: Leaf }

pub const any_value = Want.kind("any")

pub fn Caller.want(self, levels: [Level; 2]) -> Want {
  kinds = ["any", "boolean", "integer", "number", "string"]
  var want: Want = if @leaf < 5 { :kind(kinds[@leaf]) } else { :atom(Atom.all[@leaf - 5]) }
  for depth in reverse 0..2 {
    want = wrapped(want, levels[depth], @choices[depth].form)
    if @choices[depth].is_nullable { want = :nullable(want) }
  }

  want
}

fn wrapped(inner: Want, level: Level, form: Form) -> Want {
  match (level, form) {
    (:list, 0..=2) => :each(inner, form)
    (:list, 3) => :list([inner])
    (:list, 4) => :list([any_value, inner])
    (:object, 0..=3) => :object([
      WantedField {
        name: if form < 2 { "a" } else { "b" },
        want: inner,
        is_optional: form % 2 == 1,
      },
    ])
    (:object, 4) =>
      :object(["a", "b"].map(name => WantedField { name, want: inner, is_optional: name == "b" }))
    (:list, 6) => :list([])
    (:object, 6) => :object([])
    else => any_value
  }
}

// Every reply that has these levels, with lists of up to two items.
pub fn world(levels: [Level]) -> List<Doc> {
  var docs = Atom.all.map(atom => Doc.atom(atom))
  level = levels.first() else return docs
  inner = world(levels[1..])
  docs.push(if level is :list { :list([]) } else { :object([]) })
  for a in inner {
    if level is :list {
      docs.push(:list([a]))
      for b in inner { docs.push(:list([a, b])) }
    } else {
      docs.push(:object([("a", a)]))
      docs.push(:object([("b", a)]))
      for b in inner { docs.push(:object([("a", a), ("b", b)])) }
    }
  }

  docs
}

pub fn number_in(text: Str) -> Int { text.to_int() else panic("it's a position") }
pub fn position_of(example: ExampleId) -> Int { number_in(example.caller) }

pub fn containers(levels: [Level]) -> List<Doc> { world(levels).filter(doc => doc is not :atom(_)) }

// Picks a reply that the want accepts, or one from the whole world.
pub fn pick(docs: [Doc], want: Want, is_accepted: Bool, number: u16) -> Doc {
  choices = docs.filter(doc => not is_accepted or accepts(want, doc))
  choices[Int(number) * 7919 % choices.size]
}

// JSON values, in a form where two that mean the same are equal.

import json

// A number is an integer if its value is whole, however it's written, and otherwise a fraction.
pub type ScalarType = null | boolean | integer | fraction | string

// `spelling` is JSON in its normal form, so 1.0 and 1 have the same one, and nothing is rounded.
pub data Scalar { type: ScalarType, spelling: Text } where type is not :null or spelling == "null"

pub type Value =
  | scalar(Scalar)
  | list(List<Value>)
  | object(Map<Text, Value>)
  | unread  // It's nested deeper than any contract can look.

// How many levels of lists and objects a contract's file may have.
pub const max_contract_depth = 100

// Reads a reply. Whatever is valid JSON is accepted, since a repeated name or very deep nesting in
// a field that a caller ignores mustn't break that caller.
pub fn parse(text: Str) -> Value fails json.Error {
  options = json.Options {
    max_depth: max_contract_depth,
    keep_deeper_raw: true,
    allow_duplicates: true,
  }

  from_node(json.parse_with(text, options).root())
}

// allow(may-not-terminate): the parser leaves whatever is below max_contract_depth unread.
fn from_node(node: json.Node) -> Value fails json.Error {
  // A list keeps all of its items, however many it has.
  claim if succeeds and node.is_parsed() and node.value() is :list(items) {
    result is :list(kept) and kept.size == items.count()
  }

  match node.value() {
    :list(items) => :list(items.map(item => from_node(item)))
    :object(members) => {
      var fields = Map<Text, Value>()
      for member in members { fields[member.name] = from_node(member.value) }
      :object(fields)
    }
    :raw => :unread
    else => :scalar(scalar(node))
  }
}

// Reads a value that's neither a list nor an object, and fails on any other.
pub fn scalar(node: json.Node) -> Scalar fails json.Error {
  spelling = json.normalize(node.json())
  type: ScalarType = match node.value() {
    :null => :null
    :bool(_) => :boolean
    :number(_) => if is_whole(spelling) { :integer } else { :fraction }
    :text(_) => :string
    :missing | :list(_) | :object(_) | :raw => fail node.error("must be a single value")
  }

  Scalar { type, spelling }
}

// Takes a number in its normal form, such as 1.5 or 1.5e+21, which has no trailing zeros after a
// point.
fn is_whole(number: Str) -> Bool {
  (digits, written_exponent) = number.cut('e')
  places = digits.cut('.').1?.size else 0
  exponent = written_exponent else return places == 0

  // An exponent that's too long for an Int outweighs any number of places.
  if exponent.to_int() is some(power) { power >= places } else { not exponent.starts_with("-") }
}

pub fn Value.is_null(self) -> Bool { self is :scalar(Scalar { type: :null, .. }) }

// Says what the value is, without what's inside it.
pub fn Value.description(self) -> Text {
  match self {
    :scalar(scalar) => scalar.spelling
    :list(items) => "a list of {items.size.with_noun("item", "items")}"
    :object(_) => "an object"
    :unread => "a deeply nested value"
  }
}

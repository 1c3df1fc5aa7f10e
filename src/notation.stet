// Reads a shape from the JSON that a caller writes. Plain JSON stands for itself, and an object
// with a name that begins with one $ is a marker, such as {"$kind": "string"}.

import json
import ./shape { Field, Kind, Shape }
import ./value

// allow(may-not-terminate): it follows the document, whose depth the parser has limited.
pub fn read_shape(node: json.Node) -> Shape fails json.Error {
  match node.value() {
    :missing => fail node.error("is needed")
    :list(items) => :items(items.map(item => read_shape(item)))
    :object(members) if members.any(member => is_marker(member.name)) => read_marker(node)
    :object(members) => :object(members.map(member => read_field(member)))
    :null | :bool(_) | :number(_) | :text(_) | :raw => :exact(value.scalar(node))
  }
}

// A field whose own name begins with $ is written with one more.
fn is_marker(name: Str) -> Bool { name.starts_with("$") and not name.starts_with("$$") }

fn read_field(member: json.Member) -> Field fails json.Error {
  name = member.name.trim_prefix("$")

  // Half a surrogate pair in a name is read as U+FFFD, in a reply too. So a field with another name
  // could stand in for this one, or overwrite it.
  if name.contains("\u{fffd}") {
    fail member.value.error("can't have U+FFFD or half a surrogate pair in its name")
  }

  inner = member.value.get("$optional") else return Field { name, shape: read_shape(member.value) }
  member.value.deny_unknown_names(["$optional"])
  Field { name, shape: read_shape(inner), is_required: false }
}

// Anything beside a marker is refused, since it would look as if it were checked.
fn read_marker(node: json.Node) -> Shape fails json.Error {
  if node.get("$kind") is some(kind) {
    node.deny_unknown_names(["$kind"])
    read_kind(kind)
  } else if node.get("$each") is some(item) {
    node.deny_unknown_names(["$each", "$min"])
    min = node.at("$min").opt_int(0, Size.largest()) else 0
    :each(read_shape(item), min)
  } else if node.get("$nullable") is some(inner) {
    node.deny_unknown_names(["$nullable"])
    :nullable(read_shape(inner))
  } else if node.get("$optional") is not none {
    fail node.error("can't be $optional, which only goes directly on a field")
  } else {
    fail node.error("needs $kind, $each, $nullable or $optional, or $$ to begin a name with $")
  }
}

fn read_kind(node: json.Node) -> Shape fails json.Error {
  match node.text() {
    "any" => :anything
    "object" => :object([])
    "list" => :each(:anything, 0)
    name => :kind(
      Kind.from_name(name)
        else fail node.error("must be string, number, integer, boolean, object, list or any")
    )
  }
}

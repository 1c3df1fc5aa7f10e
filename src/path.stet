// Places in a reply.

part proofs/path

import json

pub type Step =
  | field(Text)
  | item(Size)
  | any_item  // It stands for every position in a list.

const name_characters = ascii_set_where(c => c is 'a'..='z' | 'A'..='Z' | '0'..='9' | '_' | '-')

// Writes a path such as lines[2].sku or lines[].sku. An unusual name is quoted, as in ["a.b"], so
// that different paths never look alike.
pub fn path_text(path: [Step]) -> Text {
  claim result.bytes == spelling(path)

  var out = ""
  for at, step in path {
    invariant out.bytes == spelling(path[..at])

    proof one_more_step(path[..at], step)
    match step {
      :field(name) if is_plain(name) => out.add(if out.is_empty() { name } else { ".{name}" })
      :field(name) => out.add("[{json.quote(name)}]")
      :item(index) => out.add("[{index}]")
      :any_item => out.add("[]")
    }
  }

  out
}

// Turns a path's text, such as lines[2].sku, into lines[].sku. What's in a quoted name is kept.
//
// It reads the text because the steps are gone by then. It's given a Mismatch's path, and importers
// build and compare Mismatches, so one can't have another field without breaking their programs.
pub fn without_positions(path: Str) -> Text {
  var out = "", is_quoted = false, is_escaped = false
  for c in path.chars {
    if not is_quoted and c.is_digit() and out.ends_with("[") { continue }

    out.push_char(c)
    if c == '"' and not is_escaped { is_quoted = not is_quoted }
    is_escaped = c == '\\' and not is_escaped
  }

  out
}

// Whether the path names a field, and not a list's items or the whole reply.
pub fn is_field(path: [Step]) -> Bool { path.last() is some(:field(_)) }

// Names a place in a message, where the empty path wouldn't show.
pub fn place_name(path: Str) -> Str {
  if path.is_empty() { "the reply" } else { path }
}

fn is_plain(name: Str) -> Bool {
  not name.is_empty() and name.bytes.all(c => name_characters.has(c))
}

// A path's text, for claims.
pub spec fn spelling(path: [Step]) -> [u8] {
  text = dotted(path)
  if text.size > 0 and text[0] == '.' { text[1..] } else { text }
}

// The same, but with a dot before even the first name.
spec fn dotted(path: [Step]) -> [u8] { path.flat_map(step => step_spelling(step)) }

spec fn step_spelling(step: Step) -> [u8] {
  match step {
    :field(name) if is_word(name.bytes) => ['.'] + name.bytes
    :field(name) => ['['] + json.quoted(name.bytes) + [']']
    :item(index) => ['['] + signed_decimal(index) + [']']
    :any_item => ['[', ']']
  }
}

spec fn is_word(name: [u8]) -> Bool {
  name.size > 0 and every c in name { name_characters.has(c) }
}

pub proof fn different_paths_never_look_alike(a: [Step], b: [Step]) {
  claim if spelling(a) == spelling(b) { a == b }

  first_byte(a)
  if spelling(a) == spelling(b) { dotted_reads_one_way(a, b) }
}

pub proof fn only_path_with_its_text(path: [Step]) {
  claim every other: List<Step> {
    if spelling(other) == spelling(path) { other == path }
  } by {
    different_paths_never_look_alike(other, path)
  }
}

expect path_text([]) == ""
expect path_text([:field("lines"), :item(2), :field("sku")]) == "lines[2].sku"
expect path_text([:any_item, :field("a.b"), :field("")]) == `[]["a.b"][""]`

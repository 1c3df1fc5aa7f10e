// Places in a reply.

import json

pub type Step =
  | field(Text)
  | item(Size)
  | any_item  // It stands for every position in a list.

const name_characters = ascii_set_where(c => c is 'a'..='z' | 'A'..='Z' | '0'..='9' | '_' | '-')

// Writes a path such as lines[2].sku or lines[].sku. An unusual name is quoted, as in ["a.b"], so
// that different paths never look alike.
pub fn path_text(path: [Step]) -> Text {
  var out = ""
  for step in path {
    match step {
      :field(name) if is_plain(name) => out.add(if out.is_empty() { name } else { ".{name}" })
      :field(name) => out.add("[{json.quote(name)}]")
      :item(index) => out.add("[{index}]")
      :any_item => out.add("[]")
    }
  }

  out
}

// Names a place in a message, where the empty path wouldn't show.
pub fn place_name(path: Str) -> Str {
  if path.is_empty() { "the reply" } else { path }
}

fn is_plain(name: Str) -> Bool {
  not name.is_empty() and name.bytes.all(c => name_characters.has(c))
}

expect path_text([]) == ""
expect path_text([:field("lines"), :item(2), :field("sku")]) == "lines[2].sku"
expect path_text([:any_item, :field("a.b"), :field("")]) == `[]["a.b"][""]`

// Compares a reply with what one example needs of it.

import ./path { Step, path_text, place_name }
import ./shape { Shape, is_of_kind, satisfies }
import ./value { Value }

// `path` is empty for the reply as a whole, and `found` is none for a field that's missing.
pub data Mismatch { path: Text, expected: Text, found: Text? }

pub Mismatch is Shown {
  fn text(self) -> Text {
    instead = if @found is some(found) { "found {found}" } else { "it's missing" }
    "{place_name(@path)}: expected {@expected}, but {instead}"
  }
}

// Returns the places where the reply falls short, in the contract's order. A list that's written
// out is one such place if its length is wrong, since its items can't then be paired with their
// shapes.
pub fn mismatches(reply: Value, shape: Shape) -> List<Mismatch> {
  claim result.is_empty() == satisfies(reply, shape)

  var path = List<Step>(), out = List<Mismatch>()
  compare(reply, shape, shape, edit path, edit out)
  out
}

// `written` is `shape` with any `nullable` that was around it, which a message has to mention.
fn compare(
  found: Value,
  shape: Shape,
  written: Shape,
  edit path: List<Step>,
  edit out: List<Mismatch>,
) {
  claim out.size >= old out.size
  claim (out.size == old out.size) == satisfies(found, shape)

  match shape {
    :anything => return
    :exact(wanted) => if found is :scalar(scalar) and scalar == wanted { return }
    :kind(kind) => if found is :scalar(scalar) and is_of_kind(scalar.type, kind) { return }
    :nullable(inner) => {
      if not found.is_null() { compare(found, inner, written, edit path, edit out) }
      return
    }
    :object(fields) => if found is :object(members) {
      for field in fields {
        path.push(:field(field.name))
        if members.get(field.name) is some(member) {
          compare(member, field.shape, field.shape, edit path, edit out)
        } else if field.is_required {
          out.push(mismatch(path, field.shape, none))
        }

        _ = path.pop()
      }

      return
    }
    :items(shapes) => if found is :list(items) and items.size == shapes.size {
      for index, inner in shapes {
        path.push(:item(index))
        compare(items[index], inner, inner, edit path, edit out)
        _ = path.pop()
      }

      return
    }
    :each(inner, min) => if found is :list(items) {
      for index, item in items {
        path.push(:item(index))
        compare(item, inner, inner, edit path, edit out)
        _ = path.pop()
      }

      if items.size >= min { return }
    }
  }

  out.push(mismatch(path, written, found.description()))
}

fn mismatch(path: [Step], shape: Shape, take found: Text?) -> Mismatch {
  Mismatch { path: path_text(path), expected: shape.description(), found }
}

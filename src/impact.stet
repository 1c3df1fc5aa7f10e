// Works out from the contracts who relies on one field, or on a list's items, and whom a change to
// it would break.

import ./matching { mismatches }
import ./path { Step }
import ./shape { Shape, satisfies }
import ./usage { mentions }
import ./value { Value }

// Whether the shape mentions the path. It follows just that path, since a question asks every
// example.
pub fn relies_on(shape: Shape, path: [Step]) -> Bool {
  claim result == mentions(shape, path)

  step = path.first() else return true
  rest = path[1..]
  match (shape, step) {
    (:object(fields), :field(name)) =>
      fields.any(field => field.name == name and relies_on(field.shape, rest))
    (:items(shapes), :any_item) => shapes.any(inner => relies_on(inner, rest))
    (:each(inner, _), :any_item) => relies_on(inner, rest)
    (:nullable(inner), _) => relies_on(inner, path)
    else => false
  }
}

// Whether the shape objects to the field at `path` holding `replacement`, or to its being missing
// if that's none. A path that ends in `any_item` is all of a list's items.
pub fn rejects(shape: Shape, path: [Step], replacement: Value?) -> Bool {
  // If a change to the field can spoil any reply, this says so.
  claim every before: Value, after: Value {
    if is_changed(before, after, path, replacement)
        and satisfies(before, shape)
        and not satisfies(after, shape) {
      result
    }
  }

  claim if result { mentions(shape, path) }

  step =
    path.first() else return replacement is some(found) and not mismatches(found, shape).is_empty()

  rest = path[1..]
  is_removed_here = rest.is_empty() and replacement is none
  match shape {
    :anything | :exact(_) | :kind(_) => false
    :object(fields) => step is :field(name) and fields.any(field => {
      if field.name != name { return false }
      if is_removed_here { field.is_required } else { rejects(field.shape, rest, replacement) }
    })
    :items(shapes) if is_removed_here => step is :any_item and not shapes.is_empty()
    :each(_, min) if is_removed_here => step is :any_item and min > 0
    :items(shapes) => step is :any_item and shapes.any(inner => rejects(inner, rest, replacement))
    :each(inner, _) => step is :any_item and rejects(inner, rest, replacement)
    :nullable(inner) => rejects(inner, path, replacement)
  }
}

// Whether some reply that satisfies the shape wouldn't, once the field had been changed.
pub spec fn can_spoil(shape: Shape, path: [Step], replacement: Value?) -> Bool {
  claim if result { mentions(shape, path) } by {
    only_mentions_are_spoiled(shape, path, replacement)
  }

  any before: Value, after: Value {
    is_changed(before, after, path, replacement)
      and satisfies(before, shape)
      and not satisfies(after, shape)
  }
}

// A change to a field that nobody mentions breaks nobody.
proof fn only_mentions_are_spoiled(shape: Shape, path: [Step], replacement: Value?) {
  claim every before: Value, after: Value {
    if is_changed(before, after, path, replacement)
        and satisfies(before, shape)
        and not mentions(shape, path) {
      satisfies(after, shape)
    }
  }
}

// Whether `after` is `before` with the field at `path` replaced or removed, in any of the places
// that the path stands for. Removing a list's items leaves it empty.
spec fn is_changed(before: Value, after: Value, path: [Step], replacement: Value?) -> Bool {
  decreases path.size

  if identical(before, after) { return true }
  step = path.first() else return identical(some(after), replacement)
  match step {
    :field(name) => before is :object(had)
      and after is :object(has)
      and (every other: Text { other == name or identical(had.get(other), has.get(other)) })
      and if path.size == 1 {
        identical(has.get(name), replacement)
      } else {
        had.get(name) is some(was)
          and has.get(name) is some(now)
          and is_changed(was, now, path[1..], replacement)
      }
    :any_item => before is :list(had)
      and after is :list(has)
      and if path.size == 1 and replacement is none {
        has.size == 0
      } else {
        had.size == has.size
          and every i in 0..had.size { is_changed(had[i], has[i], path[1..], replacement) }
      }
    :item(_) => false
  }
}

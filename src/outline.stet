// What a shape needs of a value that isn't null, leaving out what it needs of the value's contents.
// Any number of outlines can be combined into one.

import ./shape { Kind, Shape, is_of_kind, is_possible, satisfies }
import ./value { Scalar, Value }

pub type Outline =
  | anything
  | exact(Scalar)
  | kind(Kind)
  | object
  | list_of_exactly(Size)
  | list_of_at_least(Size)

pub fn outline_of(shape: Shape) -> Outline {
  claim every found: Value {
    if satisfies(found, shape) and not found.is_null() { fits(found, result) }
  }

  claim every narrow: Outline {
    if is_within(narrow, result) { settles(narrow, shape) }
  }

  claim if is_possible(shape) {
    any found: Value { fits(found, result) }
  }

  match shape {
    :anything => :anything
    :exact(scalar) => :exact(scalar)
    :kind(kind) => :kind(kind)
    :object(_) => :object
    :items(shapes) => :list_of_exactly(shapes.size)
    :each(_, min) => :list_of_at_least(min)
    :nullable(inner) => outline_of(inner)
  }
}

// Returns the outline of the values that fit both, or none if there are no such values.
pub fn combine(a: Outline, b: Outline) -> Outline? {
  claim every found: Value {
    (fits(found, a) and fits(found, b)) == (result is some(both) and fits(found, both))
  }

  claim if result is some(both) {
    (both == a or both == b) and is_within(both, a) and is_within(both, b)
  }

  if is_within(a, b) { a } else if is_within(b, a) { b } else { none }
}

// Two outlines never partly overlap: either one is within the other, or they share no value.
pub fn is_within(narrow: Outline, wide: Outline) -> Bool {
  match (narrow, wide) {
    (_, :anything) | (:kind(:integer), :kind(:number)) => true
    (:exact(scalar), :kind(kind)) => is_of_kind(scalar.type, kind)
    (:list_of_exactly(size) | :list_of_at_least(size), :list_of_at_least(min)) => size >= min
    else => narrow == wide
  }
}

pub spec fn fits(found: Value, outline: Outline) -> Bool {
  match outline {
    :anything => true
    :exact(wanted) => found is :scalar(scalar) and scalar == wanted
    :kind(kind) => found is :scalar(scalar) and is_of_kind(scalar.type, kind)
    :object => found is :object(_)
    :list_of_exactly(size) => found is :list(items) and items.size == size
    :list_of_at_least(min) => found is :list(items) and items.size >= min
  }
}

// Whether a value with this outline has all that the shape needs, apart from what's inside it.
pub spec fn settles(outline: Outline, shape: Shape) -> Bool {
  match shape {
    :anything => true
    :exact(scalar) => is_within(outline, :exact(scalar))
    :kind(kind) => is_within(outline, :kind(kind))
    :object(_) => outline is :object
    :items(shapes) => outline is :list_of_exactly(size) and size == shapes.size
    :each(_, min) => is_within(outline, :list_of_at_least(min))
    :nullable(inner) => settles(outline, inner)
  }
}

pub proof fn narrowing_still_settles(outline: Outline, shape: Shape) {
  claim every narrow: Outline {
    if is_within(narrow, outline) and settles(outline, shape) { settles(narrow, shape) }
  }
}

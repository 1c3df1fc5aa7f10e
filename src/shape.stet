// What a caller needs of a reply, and what it means for a reply to meet that.

import ./value { Scalar, ScalarType, Value }

pub type Shape =
  | anything
  | exact(Scalar)
  | kind(Kind)
  | object(List<Field>)           // It has these fields, and any others.
  | items(List<Shape>)            // It's a list with just these items, in this order.
  | each(item: Shape, min: Size)  // It's a list of at least `min` items, all of one shape.
  | nullable(Shape)

pub data Field { name: Text, shape: Shape, is_required: Bool = true }

pub table Kind | description: Str {
  boolean      | "a boolean"
  integer      | "an integer"
  number       | "a number"
  string       | "a string"
}

pub table is_of_kind(type: ScalarType, kind: Kind) -> Bool {
  :boolean              | :boolean => true
  :integer              | :integer => true
  :integer or :fraction | :number  => true
  :string               | :string  => true
  _                     | _        => false
}

// Says what the shape needs of the value itself, and not of what's inside it.
pub fn Shape.description(self) -> Text {
  match self {
    :anything => "any value"
    :exact(scalar) => scalar.spelling
    :kind(kind) => kind.description
    :object(_) => "an object"
    :items(shapes) => "a list of {shapes.size.with_noun("item", "items")}"
    :each(_, 0) => "a list"
    :each(_, min) => "a list of at least {min.with_noun("item", "items")}"
    :nullable(shape) => "{shape.description()} or null"
  }
}

// The definition that the claims are written in.
pub spec fn satisfies(found: Value, shape: Shape) -> Bool {
  match shape {
    :anything => true
    :exact(wanted) => found is :scalar(scalar) and scalar == wanted
    :kind(kind) => found is :scalar(scalar) and is_of_kind(scalar.type, kind)
    :object(fields) => found is :object(members) and every field in fields {
      if members.get(field.name) is some(member) {
        satisfies(member, field.shape)
      } else {
        not field.is_required
      }
    }
    :items(shapes) => found is :list(items)
      and items.size == shapes.size
      and every i in 0..shapes.size { satisfies(items[i], shapes[i]) }
    :each(inner, min) => found is :list(items)
      and items.size >= min
      and every item in items { satisfies(item, inner) }
    :nullable(inner) => found.is_null() or satisfies(found, inner)
  }
}

// Whether each part of the shape could be met, taken by itself. A contract has no way to write a
// part that couldn't, short of needing more items than a list can hold.
pub spec fn is_possible(shape: Shape) -> Bool {
  (any found: Value { satisfies(found, shape) }) and match shape {
    :anything | :exact(_) | :kind(_) => true
    :object(fields) => every field in fields { is_possible(field.shape) }
    :items(shapes) => every inner in shapes { is_possible(inner) }
    :each(inner, _) | :nullable(inner) => is_possible(inner)
  }
}

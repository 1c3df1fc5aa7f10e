// Gathers the paths that replies and contracts have, and works out which fields nobody relies on. A
// path here is a field or a list's items, and has `any_item` in place of each position in a list.

import ./contract { Example, ExampleId }
import ./path { Step, is_field, only_path_with_its_text, path_text, spelling }
import ./placement { could_belong }
import ./shape { Shape }
import ./turn { Entry }
import ./value { Value }

// The paths that replies have had so far, each with the first example whose reply had it. Even an
// empty list has the path of its items.
pub type Sightings { first_seen_in: Map<List<Step>, Frozen<Example>> }

pub fn Sightings.new() -> Sightings { Sightings { first_seen_in: Map() } }

pub fn Sightings.has_field(self, path: List<Step>) -> Bool {
  is_field(path) and @first_seen_in.has(path)
}

pub fn Sightings.add(edit self, reply: Value, example: Frozen<Example>) {
  claim every path: List<Step> {
    @has_field(path) == ((old self).has_field(path) or has_field(reply, path))
  }

  var path = List<Step>()
  @add_below(reply, edit path, example)
}

fn Sightings.add_below(edit self, found: Value, edit path: List<Step>, example: Frozen<Example>) {
  claim path == old path
  claim every seen: List<Step> {
    @has_field(seen)
      == ((old self).has_field(seen)
        or (path.is_prefix_of(seen) and has_field(found, seen[path.size..])))
  }

  match found {
    :object(members) => for name, member in members {
      invariant every seen: List<Step> {
        @has_field(seen)
          == ((old self).has_field(seen)
            or (path.is_prefix_of(seen)
              and has_field(found, seen[path.size..])
              and seen[path.size] is :field(done)
              and not _rest.has(done)))
      }

      path.push(:field(name))
      if not @first_seen_in.has(path) { @first_seen_in[path] = example }
      @add_below(member, edit path, example)
      _ = path.pop()
    }
    :list(items) => {
      path.push(:any_item)
      if not @first_seen_in.has(path) { @first_seen_in[path] = example }
      for item in items { @add_below(item, edit path, example) }
      _ = path.pop()
    }
    :scalar(_) | :unread => {}
  }
}

// Whether the value has a field at this path, in any item of each list on the way.
pub spec fn has_field(found: Value, path: [Step]) -> Bool {
  step = path.first() else return false
  match found {
    :object(members) => step is :field(name)
      and members.get(name) is some(member)
      and (path.size == 1 or has_field(member, path[1..]))
    :list(items) => step is :any_item and any item in items { has_field(item, path[1..]) }
    :scalar(_) | :unread => false
  }
}

// Returns the fields that aren't in use, by their text.
pub fn Sightings.except(self, is_used: fn(List<Step>) -> Bool) -> Map<Text, ExampleId> {
  var unused = Map<Text, ExampleId>()
  for path, example in @first_seen_in {
    if is_field(path) and not is_used(path) { unused[path_text(path)] = example.id }
  }

  unused
}

// Some paths, in the order that they were added, each with whether a shape mentions it.
pub type Paths { pub readonly is_mentioned: Map<List<Step>, Bool> }

pub fn Paths.new() -> Paths { Paths { is_mentioned: Map() } }
pub fn Paths.has(self, path: [Step]) -> Bool { @is_mentioned.has(path) }
pub fn Paths.mentions(self, path: [Step]) -> Bool { @is_mentioned.get(path) else false }

// Adds each path that the shape has, where `at` is the shape's own place. It mentions them all but
// the items of a list that has to be empty, since no change to those could matter.
pub fn Paths.add_shape(edit self, shape: Shape, at: [Step] = []) {
  claim every path: List<Step> {
    @mentions(path)
      == ((old self).mentions(path) or (at.is_prefix_of(path) and mentions(shape, path[at.size..])))
  }

  @is_mentioned.set(at, true)
  match shape {
    :anything | :exact(_) | :kind(_) => {}
    :object(fields) => for field in fields {
      @add_shape(field.shape, at + [Step.field(field.name)])
    }
    :items([]) => @add_without_mention(at + [Step.any_item])
    :items(shapes) => for inner in shapes { @add_shape(inner, at + [Step.any_item]) }
    :each(inner, _) => @add_shape(inner, at + [Step.any_item])
    :nullable(inner) => @add_shape(inner, at)
  }
}

// Adds the items of each list that the replies had.
pub fn Paths.add_items(edit self, seen: Sightings) {
  claim every path: List<Step> { @mentions(path) == (old self).mentions(path) }

  for path, _ in seen.first_seen_in {
    if not is_field(path) { @add_without_mention(path) }
  }
}

fn Paths.add_without_mention(edit self, path: [Step]) {
  _ = @is_mentioned.get_or_insert(path, false)
}

pub spec fn is_mentioned(path: [Step], entries: [Entry]) -> Bool {
  any entry in entries { mentions(entry.example.reply, path) }
}

pub spec fn is_mentioned_at(path: [Step], endpoint: Str, entries: [Entry]) -> Bool {
  any entry in entries {
    could_belong(entry.placement, endpoint) and mentions(entry.example.reply, path)
  }
}

// Whether no example mentions the field with this text, or anything beneath it.
pub spec fn is_unmentioned(field: [u8], entries: [Entry]) -> Bool {
  every path: List<Step> {
    if spelling(path) == field {
      not is_mentioned(path, entries)
        and every beneath: List<Step> { not is_mentioned(path + beneath, entries) }
    }
  }
}

// Whether the shape says anything of the value at this path, even just that it may be there.
pub spec fn mentions(shape: Shape, path: [Step]) -> Bool {
  step = path.first() else return true
  match shape {
    :anything | :exact(_) | :kind(_) => false
    :object(fields) => step is :field(name)
      and any field in fields { field.name == name and mentions(field.shape, path[1..]) }
    :items(shapes) => step is :any_item and any inner in shapes { mentions(inner, path[1..]) }
    :each(inner, _) => step is :any_item and mentions(inner, path[1..])
    :nullable(inner) => mentions(inner, path)
  }
}

// So a path that isn't mentioned has nothing beneath it that is.
pub proof fn mentioning_a_field_mentions_its_parents(shape: Shape, path: [Step], beneath: [Step]) {
  claim if mentions(shape, path + beneath) { mentions(shape, path) }
}

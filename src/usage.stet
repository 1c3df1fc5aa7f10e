// Works out which fields of the provider's replies nobody relies on.

import ./contract { Example, ExampleId }
import ./path { Step, only_path_with_its_text, path_text, spelling }
import ./shape { Shape }
import ./turn { Entry, examples_in }
import ./value { Value }

// The fields that replies have had so far, each with the first example whose reply had it. The
// paths here have `any_item` in place of each position in a list.
pub type Sightings {
  first_seen_in: Map<List<Step>, ExampleId>,

  // The path of the items of each list that they've had, even an empty one.
  pub readonly lists: Set<List<Step>>,
}

pub fn Sightings.new() -> Sightings { Sightings { first_seen_in: Map(), lists: Set() } }

pub fn Sightings.has(self, path: List<Step>) -> Bool { @first_seen_in.has(path) }

pub fn Sightings.add(edit self, reply: Value, example: ExampleId) {
  claim every path: List<Step> {
    @has(path) == ((old self).has(path) or has_field(reply, path))
  }

  var path = List<Step>()
  @add_below(reply, edit path, example)
}

fn Sightings.add_below(edit self, found: Value, edit path: List<Step>, example: ExampleId) {
  claim path == old path
  claim every seen: List<Step> {
    @has(seen)
      == ((old self).has(seen) or (path.is_prefix_of(seen) and has_field(found, seen[path.size..])))
  }

  match found {
    :object(members) => for name, member in members {
      invariant every seen: List<Step> {
        @has(seen)
          == ((old self).has(seen)
            or (path.is_prefix_of(seen)
              and has_field(found, seen[path.size..])
              and seen[path.size] is :field(done)
              and not _rest.has(done)))
      }

      path.push(:field(name))
      if not @first_seen_in.has(path) { @first_seen_in[path] = example }
      @add_below(member, edit path, example)
      _ = path.pop()
    }
    :list(items) => {
      path.push(:any_item)
      if not @lists.has(path) { @lists.add(path) }
      for item in items { @add_below(item, edit path, example) }
      _ = path.pop()
    }
    :scalar(_) | :unread => {}
  }
}

// Whether the value has a field at this path, in any item of each list on the way.
pub spec fn has_field(found: Value, path: [Step]) -> Bool {
  step = path.first() else return false
  match found {
    :object(members) => step is :field(name)
      and members.get(name) is some(member)
      and (path.size == 1 or has_field(member, path[1..]))
    :list(items) => step is :any_item and any item in items { has_field(item, path[1..]) }
    :scalar(_) | :unread => false
  }
}

pub fn Sightings.unused(self, entries: [Entry]) -> Map<Text, ExampleId> {
  spec examples = examples_in(entries)

  claim every field, _ in result {
    any path, _ in @first_seen_in {
      field == path_text(path) and not is_mentioned(path, examples)
    }
  }

  claim every field, _ in result { is_unmentioned(field, examples) }

  claim every path, _ in @first_seen_in {
    is_mentioned(path, examples) or result.has(path_text(path))
  }

  mentioned = mentioned_paths(entries)
  prove every path, _ in @first_seen_in {
    if not mentioned.has(path) { is_unmentioned(spelling(path), examples) }
  } by {
    if not mentioned.has(path) { unmentioned_by_any_reading(path, examples) }
  }

  @except(path => mentioned.has(path))
}

// Returns the fields that aren't in use, by their text.
pub fn Sightings.except(self, is_used: fn(List<Step>) -> Bool) -> Map<Text, ExampleId> {
  var unused = Map<Text, ExampleId>()
  for path, example in @first_seen_in {
    if not is_used(path) { unused[path_text(path)] = example }
  }

  unused
}

pub fn mentioned_paths(entries: [Entry]) -> Set<List<Step>> {
  claim every path: List<Step> { result.has(path) == is_mentioned(path, examples_in(entries)) }

  var paths = Set<List<Step>>()
  for entry in entries { add_mentions(entry.example.reply, [], edit paths) }
  paths
}

// Adds each place that the shape speaks of, where `at` is the shape's own place.
pub fn add_mentions(shape: Shape, at: [Step], edit paths: Set<List<Step>>) {
  claim every path: List<Step> {
    paths.has(path)
      == ((old paths).has(path) or (at.is_prefix_of(path) and mentions(shape, path[at.size..])))
  }

  paths.add(at)
  match shape {
    :anything | :exact(_) | :kind(_) => {}
    :object(fields) => for field in fields {
      add_mentions(field.shape, at + [Step.field(field.name)], edit paths)
    }
    :items(shapes) => for inner in shapes { add_mentions(inner, at + [Step.any_item], edit paths) }
    :each(inner, _) => add_mentions(inner, at + [Step.any_item], edit paths)
    :nullable(inner) => add_mentions(inner, at, edit paths)
  }
}

// Returns the path of the items of each list that has to be empty. Those aren't mentions, since no
// change to the items could matter.
pub fn empty_lists(entries: [Entry]) -> Set<List<Step>> {
  var paths = Set<List<Step>>()
  for entry in entries { add_empty_lists(entry.example.reply, [], edit paths) }
  paths
}

fn add_empty_lists(shape: Shape, at: [Step], edit paths: Set<List<Step>>) {
  match shape {
    :anything | :exact(_) | :kind(_) => {}
    :object(fields) => for field in fields {
      add_empty_lists(field.shape, at + [Step.field(field.name)], edit paths)
    }
    :items(shapes) => {
      if shapes.is_empty() { paths.add(at + [Step.any_item]) }
      for inner in shapes { add_empty_lists(inner, at + [Step.any_item], edit paths) }
    }
    :each(inner, _) => add_empty_lists(inner, at + [Step.any_item], edit paths)
    :nullable(inner) => add_empty_lists(inner, at, edit paths)
  }
}

pub spec fn is_mentioned(path: [Step], examples: [Example]) -> Bool {
  any example in examples { mentions(example.reply, path) }
}

// Whether no example mentions the field with this text, or anything beneath it.
pub spec fn is_unmentioned(field: [u8], examples: [Example]) -> Bool {
  every path: List<Step>, beneath: List<Step> {
    if spelling(path) == field { not is_mentioned(path + beneath, examples) }
  }
}

// Whether the shape says anything of the value at this path, even just that it may be there.
pub spec fn mentions(shape: Shape, path: [Step]) -> Bool {
  step = path.first() else return true
  match shape {
    :anything | :exact(_) | :kind(_) => false
    :object(fields) => step is :field(name)
      and any field in fields { field.name == name and mentions(field.shape, path[1..]) }
    :items(shapes) => step is :any_item and any inner in shapes { mentions(inner, path[1..]) }
    :each(inner, _) => step is :any_item and mentions(inner, path[1..])
    :nullable(inner) => mentions(inner, path)
  }
}

// So a path that isn't mentioned has nothing beneath it that is.
pub proof fn mentioning_a_field_mentions_its_parents(shape: Shape, path: [Step], beneath: [Step]) {
  claim if mentions(shape, path + beneath) { mentions(shape, path) }
}

proof fn unmentioned_by_any_reading(unused: [Step], examples: [Example]) {
  require not is_mentioned(unused, examples)
  claim is_unmentioned(spelling(unused), examples)

  only_path_with_its_text(unused)
  prove every example in examples {
    every beneath: List<Step> { not mentions(example.reply, unused + beneath) }
  } by {
    mentioning_a_field_mentions_its_parents(example.reply, unused, beneath)
  }
}

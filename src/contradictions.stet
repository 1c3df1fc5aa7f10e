// Finds expectations that no reply could meet together. It compares all the examples for a request
// at once, since three may be impossible together although any two of them could be met.

part proofs/contradictions

import ./contract { Example, ExampleId }
import ./outline { Outline, combine, fits, narrowing_still_settles, outline_of, settles }
import ./path { Step, path_text }
import ./shape { Field, Shape, is_possible, satisfies }
import ./value { Scalar, Value }

pub data Expectation { example: ExampleId, expected: Text }

// No reply could satisfy all the examples for this request and starting condition. The request is
// as the first of them wrote it.
pub data Contradiction { given: Text, request: Text, conflicts: List<Conflict> }

// A value has to be at `path`, but none meets all of `expectations`, which has what each example
// expects there.
pub data Conflict { path: Text, expectations: List<Expectation> }

// What one example needs of the value at some place.
data Demand { example: read Example, shape: read Shape }

pub fn find(examples: [Example]) -> List<Contradiction> {
  claim are_real(result, examples)
  claim are_complete(result, examples)

  groups = examples.group_by(example => (copy example.given, copy example.normal_request))
  var found = List<Contradiction>()
  for key, rivals in groups {
    // The groups so far have been judged rightly, and no later one undoes that.
    invariant are_real(found, examples)
    invariant every example in examples {
      _rest.has((example.given, example.normal_request))
        or is_accounted_for(example, found, examples)
    }

    conflicts = find_conflicts(rivals)
    proof group_is_judged(key.0, key.1, rivals, conflicts, examples)
    if not conflicts.is_empty() {
      found.push(Contradiction { given: rivals[0].given, request: rivals[0].request, conflicts })
    }
  }

  found
}

// Whether each contradiction is about a request and a condition whose examples no reply could
// satisfy, and names only those examples.
pub spec fn are_real(found: [Contradiction], examples: [Example]) -> Bool {
  every each in found {
    any example in examples {
      is_about(each, example)
        and not has_common_reply(example, examples)
        and each.conflicts.size > 0
        and names_only_rivals(each.conflicts, example, examples)
    }
  }
}

spec fn names_only_rivals(conflicts: [Conflict], example: Example, examples: [Example]) -> Bool {
  every conflict in conflicts {
    every side in conflict.expectations {
      any other in examples { other.id == side.example and are_rivals(other, example) }
    }
  }
}

// Whether there's a contradiction for each request and condition whose examples no reply could
// satisfy.
pub spec fn are_complete(found: [Contradiction], examples: [Example]) -> Bool {
  every example in examples { is_accounted_for(example, found, examples) }
}

spec fn is_accounted_for(example: Example, found: [Contradiction], examples: [Example]) -> Bool {
  if are_rivals_possible(example, examples) and not has_common_reply(example, examples) {
    any each in found {
      any other in examples { are_rivals(other, example) and is_about(each, other) }
    }
  }
}

spec fn are_rivals_possible(example: Example, examples: [Example]) -> Bool {
  every other in examples {
    if are_rivals(other, example) { is_possible(other.reply) }
  }
}

// Whether some reply would satisfy the example, and all the others that must get the same reply.
spec fn has_common_reply(example: Example, examples: [Example]) -> Bool {
  any reply: Value {
    every other in examples {
      if are_rivals(other, example) { satisfies(reply, other.reply) }
    }
  }
}

spec fn are_rivals(a: Example, b: Example) -> Bool {
  a.given == b.given and a.normal_request == b.normal_request
}

spec fn is_about(found: Contradiction, example: Example) -> Bool {
  found.given == example.given and found.request == example.request
}

// Takes examples that must all get the same reply.
fn find_conflicts(rivals: [Example]) -> List<Conflict> {
  claim every reply: Value {
    if every example in rivals { satisfies(reply, example.reply) } { result.is_empty() }
  }

  claim every each in result { names_only(each, rivals) }
  claim if result.is_empty() and every example in rivals { is_possible(example.reply) } {
    can_all_be_satisfied(rivals)
  }

  search(rivals.map(example => Demand { example, shape: example.reply }), [])
}

// Takes the demands on a value that has to be there.
// allow(may-not-terminate): each call is one level further down in the shapes.
fn search(demands: [Demand], path: [Step]) -> List<Conflict> {
  claim every found: Value {
    if meets_all(found, demands) { result.is_empty() }
  }

  claim every each in result { is_among(each, demands) }
  claim if result.is_empty() and are_possible(demands) { can_meet(demands) }

  if demands.size < 2 or demands.all(demand => accepts_null(demand.shape)) {
    proof null_meets_those_that_accept_it(demands)
    return []
  }

  outline = shared_outline(demands) else return [conflict_at(path, demands)]
  proof meets_by_outline(demands, outline)
  match outline {
    :object => search_fields(demands, path)
    :list_of_exactly(size) => search_items(demands, size, path)
    :list_of_at_least(0) | :anything | :exact(_) | :kind(_) => []
    // All of the items have the same demands on them, so the first stands for the rest.
    :list_of_at_least(_) => search(item_demands(demands, 0), path + [Step.any_item])
  }
}

fn shared_outline(demands: [Demand]) -> Outline? {
  claim every found: Value {
    if meets_all(found, demands) and not found.is_null() {
      result is some(outline) and fits(found, outline)
    }
  }

  claim if result is some(outline) { settles_all(outline, demands) }
  claim if result is some(outline) and are_possible(demands) {
    any found: Value { fits(found, outline) }
  }

  var outline = Outline.anything
  prove fits(null, outline)
  for at, demand in demands {
    spec before = outline
    outline = try combine(outline, outline_of(demand.shape))
    prove every earlier in demands[..at] { settles(outline, earlier.shape) } by {
      narrowing_still_settles(before, earlier.shape)
    }
  }

  outline
}

// A field that nobody requires can be left out, so it contradicts nothing.
fn search_fields(demands: [Demand], path: [Step]) -> List<Conflict> {
  claim every found: Value {
    if meets_all(found, demands) and found is :object(_) { result.is_empty() }
  }

  claim every each in result { is_among(each, demands) }
  claim if result.is_empty() and are_possible(demands) and settles_all(:object, demands) {
    can_meet(demands)
  }

  required = required_names(demands)
  by_name = field_demands(demands)
  var out = List<Conflict>()
  for name, inner in by_name {
    invariant if out.is_empty() and are_possible(demands) {
      every done, needs in by_name {
        if required.has(done) and not _rest.has(done) { can_meet(needs) }
      }
    }

    if required.has(name) { out.append(search(inner, path + [Step.field(name)])) }
  }

  proof some_object_meets(demands, required, by_name)

  out
}

fn required_names(demands: [Demand]) -> Set<Text> {
  claim every found: Value {
    if meets_all(found, demands) and found is :object(members) {
      every name in result { members.has(name) }
    }
  }

  claim has_required_names(result, demands)

  var names = Set<Text>()
  for demand in demands {
    for field in fields_of(demand.shape) {
      if field.is_required { names.add(field.name) }
    }
  }

  names
}

fn field_demands(demands: [Demand]) -> Map<Text, List<Demand>> {
  claim every found: Value {
    if meets_all(found, demands) and found is :object(members) {
      every name, inner in result {
        if members.get(name) is some(member) { meets_all(member, inner) }
      }
    }
  }

  claim every _, inner in result { come_from(inner, demands) }
  claim has_fields(result, demands)
  claim if are_possible(demands) {
    every _, inner in result { are_possible(inner) }
  }

  var by_name = Map<Text, List<Demand>>()
  for demand in demands {
    for field in fields_of(demand.shape) {
      by_name.get_or_insert(field.name, []).push(Demand { ..demand, shape: field.shape })
    }
  }

  by_name
}

fn search_items(demands: [Demand], size: Size, path: [Step]) -> List<Conflict> {
  claim every found: Value {
    if meets_all(found, demands) and found is :list(items) and items.size == size {
      result.is_empty()
    }
  }

  claim every each in result { is_among(each, demands) }
  claim if result.is_empty() and are_possible(demands) {
    every index in 0..size { can_fill(demands, index) }
  }

  var out = List<Conflict>()
  for index in 0..size {
    out.append(search(item_demands(demands, index), path + [Step.item(index)]))
  }

  out
}

fn item_demands(demands: [Demand], index: Size) -> List<Demand> {
  claim every found: Value {
    if meets_all(found, demands) and found is :list(items) and index < items.size {
      meets_all(items[index], result)
    }
  }

  claim come_from(result, demands)
  claim if are_possible(demands) { are_possible(result) }
  claim every item: Value {
    if meets_all(item, result) { suits_all(item, index, demands) }
  }

  var inner = List<Demand>()
  for demand in demands {
    if item_of(demand.shape, index) is some(shape) { inner.push(Demand { ..demand, shape }) }
  }

  inner
}

fn accepts_null(shape: Shape) -> Bool {
  shape is :anything | :nullable(_) or (shape is :exact(scalar) and scalar.type is :null)
}

fn fields_of(shape: Shape) -> [Field] {
  claim every found: Value {
    if satisfies(found, shape) and found is :object(members) {
      every field in result { has_field(members, field) }
    }
  }

  claim identical(result, named_fields(shape))
  claim if is_possible(shape) {
    every field in result { is_possible(field.shape) }
  }

  match shape {
    :object(fields) => fields
    :nullable(inner) => fields_of(inner)
    :anything | :exact(_) | :kind(_) | :items(_) | :each(_, _) => []
  }
}

fn item_of(shape: Shape, index: Size) -> read Shape? {
  claim every found: Value {
    if satisfies(found, shape)
        and found is :list(items)
        and index < items.size
        and result is some(inner) {
      satisfies(items[index], inner)
    }
  }

  claim every item: Value {
    suits(item, index, shape) == (result is not some(inner) or satisfies(item, inner))
  }

  claim if is_possible(shape) and result is some(inner) { is_possible(inner) }

  match shape {
    :items(shapes) => shapes.get(index)
    :each(inner, _) => inner
    :nullable(inner) => item_of(inner, index)
    :anything | :exact(_) | :kind(_) | :object(_) => none
  }
}

fn conflict_at(path: [Step], demands: [Demand]) -> Conflict {
  Conflict {
    path: path_text(path),
    expectations: demands.map(demand => Expectation {
      example: demand.example.id,
      expected: demand.shape.description(),
    }),
  }
}

spec fn meets_all(found: Value, demands: [Demand]) -> Bool {
  every demand in demands { satisfies(found, demand.shape) }
}

spec fn has_field(members: Map<Text, Value>, field: Field) -> Bool {
  if members.get(field.name) is some(member) {
    satisfies(member, field.shape)
  } else {
    not field.is_required
  }
}

// Whether the conflict speaks only of the examples that make these demands.
spec fn is_among(found: Conflict, demands: [Demand]) -> Bool {
  every side in found.expectations {
    any demand in demands { demand.example.id == side.example }
  }
}

spec fn come_from(inner: [Demand], outer: [Demand]) -> Bool {
  every demand in inner {
    any source in outer { identical(demand.example, source.example) }
  }
}

// Finds expectations that no reply could meet together. It compares all the examples for a request
// at once, since three may be impossible together although any two of them could be met.

import ./contract { Example, ExampleId }
import ./outline { Outline, combine, fits, outline_of }
import ./path { Step, path_text }
import ./shape { Field, Shape, satisfies }
import ./value { Value }

pub data Expectation { example: ExampleId, expected: Text }

// A value has to be at `path`, but none meets all of `expectations`, which has what each example
// for this request and starting condition expects there.
pub data Contradiction { given: Text, request: Text, path: Text, expectations: List<Expectation> }

// What one example needs of the value at some place.
data Demand { example: read Example, shape: read Shape }

pub fn find(examples: [Example]) -> List<Contradiction> {
  claim are_real(result, examples)

  var found = List<Contradiction>()
  for key, rivals in examples.group_by(
    example => (copy example.given, copy example.normal_request)
  ) {
    invariant are_real(found, examples)

    prove every rival in rivals { rival.given == key.0 and rival.normal_request == key.1 }
    prove every rival in rivals {
      any example in examples { identical(example, rival) }
    }

    among = find_among(rivals)
    prove every rival in rivals { among.is_empty() or not has_common_reply(rival, examples) }
    prove are_real(among, examples)
    found.append(among)
  }

  found
}

// Whether each contradiction is about a request and a condition whose examples no reply could
// satisfy, and names only those examples.
pub spec fn are_real(found: [Contradiction], examples: [Example]) -> Bool {
  every each in found {
    any example in examples {
      is_about(each, example)
        and not has_common_reply(example, examples)
        and every side in each.expectations {
          any other in examples { other.id == side.example and are_rivals(other, example) }
        }
    }
  }
}

// Whether some reply would satisfy the example, and all the others that must get the same reply.
spec fn has_common_reply(example: Example, examples: [Example]) -> Bool {
  any reply: Value {
    every other in examples {
      if are_rivals(other, example) { satisfies(reply, other.reply) }
    }
  }
}

spec fn are_rivals(a: Example, b: Example) -> Bool {
  a.given == b.given and a.normal_request == b.normal_request
}

spec fn is_about(found: Contradiction, example: Example) -> Bool {
  found.given == example.given and found.request == example.request
}

// Takes examples that must all get the same reply.
pub fn find_among(rivals: [Example]) -> List<Contradiction> {
  claim every reply: Value {
    if every example in rivals { satisfies(reply, example.reply) } { result.is_empty() }
  }

  claim every each in result {
    (any example in rivals { is_about(each, example) }) and every side in each.expectations {
      any example in rivals { example.id == side.example }
    }
  }

  search(rivals.map(example => Demand { example, shape: example.reply }), [])
}

// Takes the demands on a value that has to be there.
// allow(may-not-terminate): each call is one level further down in the shapes.
fn search(demands: [Demand], path: [Step]) -> List<Contradiction> {
  claim every found: Value {
    if meets_all(found, demands) { result.is_empty() }
  }

  claim every each in result { is_among(each, demands) }

  if demands.size < 2 or demands.all(demand => accepts_null(demand.shape)) { return [] }

  outline = shared_outline(demands) else return [contradiction(demands, path)]
  match outline {
    :object => search_fields(demands, path)
    :list_of_exactly(size) => search_items(demands, size, path)
    :list_of_at_least(0) | :anything | :exact(_) | :kind(_) => []
    // All of the items have the same demands on them, so the first stands for the rest.
    :list_of_at_least(_) => search(item_demands(demands, 0), path + [Step.any_item])
  }
}

fn shared_outline(demands: [Demand]) -> Outline? {
  claim every found: Value {
    if meets_all(found, demands) and not found.is_null() {
      result is some(outline) and fits(found, outline)
    }
  }

  var outline = Outline.anything
  for demand in demands { outline = try combine(outline, outline_of(demand.shape)) }
  outline
}

// A field that nobody requires can be left out, so it contradicts nothing.
fn search_fields(demands: [Demand], path: [Step]) -> List<Contradiction> {
  claim every found: Value {
    if meets_all(found, demands) and found is :object(_) { result.is_empty() }
  }

  claim every each in result { is_among(each, demands) }

  required = required_names(demands)
  var out = List<Contradiction>()
  for name, inner in field_demands(demands) {
    if required.has(name) { out.append(search(inner, path + [Step.field(name)])) }
  }

  out
}

fn required_names(demands: [Demand]) -> Set<Text> {
  claim every found: Value {
    if meets_all(found, demands) and found is :object(members) {
      every name in result { members.has(name) }
    }
  }

  var names = Set<Text>()
  for demand in demands {
    for field in fields_of(demand.shape) {
      if field.is_required { names.add(field.name) }
    }
  }

  names
}

fn field_demands(demands: [Demand]) -> Map<Text, List<Demand>> {
  claim every found: Value {
    if meets_all(found, demands) and found is :object(members) {
      every name, inner in result {
        if members.get(name) is some(member) { meets_all(member, inner) }
      }
    }
  }

  claim every _, inner in result { come_from(inner, demands) }

  var by_name = Map<Text, List<Demand>>()
  for demand in demands {
    for field in fields_of(demand.shape) {
      by_name.get_or_insert(field.name, []).push(Demand { ..demand, shape: field.shape })
    }
  }

  by_name
}

fn search_items(demands: [Demand], size: Size, path: [Step]) -> List<Contradiction> {
  claim every found: Value {
    if meets_all(found, demands) and found is :list(items) and items.size == size {
      result.is_empty()
    }
  }

  claim every each in result { is_among(each, demands) }

  var out = List<Contradiction>()
  for index in 0..size {
    out.append(search(item_demands(demands, index), path + [Step.item(index)]))
  }

  out
}

fn item_demands(demands: [Demand], index: Size) -> List<Demand> {
  claim every found: Value {
    if meets_all(found, demands) and found is :list(items) and index < items.size {
      meets_all(items[index], result)
    }
  }

  claim come_from(result, demands)

  var inner = List<Demand>()
  for demand in demands {
    if item_of(demand.shape, index) is some(shape) { inner.push(Demand { ..demand, shape }) }
  }

  inner
}

fn accepts_null(shape: Shape) -> Bool {
  shape is :anything | :nullable(_) or (shape is :exact(scalar) and scalar.type is :null)
}

fn fields_of(shape: Shape) -> [Field] {
  claim every found: Value {
    if satisfies(found, shape) and found is :object(members) {
      every field in result { has_field(members, field) }
    }
  }

  match shape {
    :object(fields) => fields
    :nullable(inner) => fields_of(inner)
    :anything | :exact(_) | :kind(_) | :items(_) | :each(_, _) => []
  }
}

fn item_of(shape: Shape, index: Size) -> read Shape? {
  claim every found: Value {
    if satisfies(found, shape)
        and found is :list(items)
        and index < items.size
        and result is some(inner) {
      satisfies(items[index], inner)
    }
  }

  match shape {
    :items(shapes) => shapes.get(index)
    :each(inner, _) => inner
    :nullable(inner) => item_of(inner, index)
    :anything | :exact(_) | :kind(_) | :object(_) => none
  }
}

fn contradiction(demands: [Demand], path: [Step]) -> Contradiction {
  Contradiction {
    given: demands[0].example.given,
    request: demands[0].example.request,
    path: path_text(path),
    expectations: demands.map(demand => Expectation {
      example: demand.example.id,
      expected: demand.shape.description(),
    }),
  }
}

spec fn meets_all(found: Value, demands: [Demand]) -> Bool {
  every demand in demands { satisfies(found, demand.shape) }
}

spec fn has_field(members: Map<Text, Value>, field: Field) -> Bool {
  if members.get(field.name) is some(member) {
    satisfies(member, field.shape)
  } else {
    not field.is_required
  }
}

// Whether the contradiction speaks only of the examples that make these demands.
spec fn is_among(found: Contradiction, demands: [Demand]) -> Bool {
  (any demand in demands { is_about(found, demand.example) }) and every side in found.expectations {
    any demand in demands { demand.example.id == side.example }
  }
}

spec fn come_from(inner: [Demand], outer: [Demand]) -> Bool {
  every demand in inner {
    any source in outer { identical(demand.example, source.example) }
  }
}

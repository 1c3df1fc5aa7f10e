// Why the search misses nothing. Wherever it finds no contradiction, these lemmas build a value
// that meets every demand.

part of contradictions

spec fn can_meet(demands: [Demand]) -> Bool {
  any found: Value { meets_all(found, demands) }
}

spec fn are_possible(demands: [Demand]) -> Bool {
  every demand in demands { is_possible(demand.shape) }
}

spec fn settles_all(outline: Outline, demands: [Demand]) -> Bool {
  every demand in demands { settles(outline, demand.shape) }
}

// Carries what's known of one group's conflicts over to the whole list of examples.
proof fn group_is_judged(
  given: Str,
  request: Str,
  rivals: [Example],
  among: [Conflict],
  examples: [Example],
) {
  require every rival in rivals {
    rival.given == given
      and rival.normal_request == request
      and any example in examples { identical(example, rival) }
  }

  require every example in examples {
    if example.given == given and example.normal_request == request {
      any rival in rivals { identical(rival, example) }
    }
  }

  require every each in among { names_only(each, rivals) }
  require if can_all_be_satisfied(rivals) { among.is_empty() }
  require if among.is_empty() and every rival in rivals { is_possible(rival.reply) } {
    can_all_be_satisfied(rivals)
  }

  claim every example in examples {
    if example.given == given and example.normal_request == request {
      if among.is_empty() {
        has_common_reply(example, examples) or not are_rivals_possible(example, examples)
      } else {
        not has_common_reply(example, examples) and names_only_rivals(among, example, examples)
      }
    }
  }
}

spec fn can_all_be_satisfied(rivals: [Example]) -> Bool {
  any reply: Value {
    every example in rivals { satisfies(reply, example.reply) }
  }
}

spec fn names_only(found: Conflict, rivals: [Example]) -> Bool {
  every side in found.expectations {
    any example in rivals { example.id == side.example }
  }
}

const null = Value.scalar(Scalar { type: :null, spelling: "null" })

proof fn null_meets_those_that_accept_it(demands: [Demand]) {
  claim if every demand in demands { accepts_null(demand.shape) } { meets_all(null, demands) }
}

proof fn meets_by_outline(demands: [Demand], outline: Outline) {
  require settles_all(outline, demands)
  claim if any found: Value { fits(found, outline) } {
    match outline {
      :anything | :exact(_) | :kind(_) | :list_of_at_least(0) => can_meet(demands)
      :list_of_exactly(size) => if every index in 0..size { can_fill(demands, index) } {
        can_meet(demands)
      }
      :list_of_at_least(_) => if can_fill(demands, 0) { can_meet(demands) }
      :object => true
    }
  }

  prove every found: Value {
    if fits(found, outline) and found is :scalar(_) { meets_all(found, demands) }
  } by {
    prove every demand in demands { satisfies(found, demand.shape) } by {
      scalar_satisfies(found, outline, demand.shape)
    }
  }

  prove if outline is :anything { fits(null, outline) }

  if any found: Value { fits(found, outline) } {
    if outline is :list_of_exactly(size) and every index in 0..size { can_fill(demands, index) } {
      some_list_meets(demands, outline, size)
    }

    if outline is :list_of_at_least(size) and (size == 0 or can_fill(demands, 0)) {
      prove every index in 0..size { can_fill(demands, index) } by {
        all_items_are_alike(demands, size, index)
      }

      some_list_meets(demands, outline, size)
    }
  }
}

proof fn scalar_satisfies(found: Value, outline: Outline, shape: Shape) {
  claim if found is :scalar(_) and fits(found, outline) and settles(outline, shape) {
    satisfies(found, shape)
  }
}

// Whether the shape accepts this item at this position of a list.
spec fn suits(item: Value, index: Int, shape: Shape) -> Bool {
  match shape {
    :items(shapes) => shapes.get(index) is not some(inner) or satisfies(item, inner)
    :each(inner, _) => satisfies(item, inner)
    :nullable(inner) => suits(item, index, inner)
    :anything | :exact(_) | :kind(_) | :object(_) => true
  }
}

spec fn suits_all(item: Value, index: Int, demands: [Demand]) -> Bool {
  every demand in demands { suits(item, index, demand.shape) }
}

spec fn can_fill(demands: [Demand], index: Int) -> Bool {
  any item: Value { suits_all(item, index, demands) }
}

proof fn all_items_are_alike(demands: [Demand], min: Size, index: Int) {
  require settles_all(:list_of_at_least(min), demands), can_fill(demands, 0)
  claim can_fill(demands, index)

  prove every item: Value {
    if suits_all(item, 0, demands) { suits_all(item, index, demands) }
  } by {
    prove every demand in demands { suits(item, index, demand.shape) } by {
      suits_anywhere(item, index, min, demand.shape)
    }
  }
}

proof fn suits_anywhere(item: Value, index: Int, min: Size, shape: Shape) {
  claim if settles(:list_of_at_least(min), shape) and suits(item, 0, shape) {
    suits(item, index, shape)
  }
}

spec fn are_suitable(items: [Value], demands: [Demand]) -> Bool {
  every index, item in items { suits_all(item, index, demands) }
}

proof fn some_list_meets(demands: [Demand], outline: Outline, size: Size) {
  require outline == :list_of_exactly(size) or outline == :list_of_at_least(size)
  require settles_all(outline, demands), any found: Value { fits(found, outline) }
  require every index in 0..size { can_fill(demands, index) }
  claim can_meet(demands)

  some_items_suit(demands, size)
  prove every items: List<Value> {
    if items.size == size and are_suitable(items, demands) { meets_all(:list(items), demands) }
  } by {
    prove every demand in demands { satisfies(:list(items), demand.shape) } by {
      list_satisfies(items, outline, demand.shape)
    }
  }
}

proof fn some_items_suit(demands: [Demand], size: Size) {
  require size <= 1 << 48, every index in 0..size { can_fill(demands, index) }
  claim any items: List<Value> { items.size == size and are_suitable(items, demands) }
  decreases size

  if size == 0 {
    prove are_suitable(List<Value>(), demands)
  } else {
    some_items_suit(demands, size - 1)
    prove every items: List<Value>, item: Value {
      if items.size == size - 1
          and are_suitable(items, demands)
          and suits_all(item, size - 1, demands) {
        any longer: List<Value> { longer.size == size and are_suitable(longer, demands) }
      }
    } by {
      prove are_suitable(items + [item], demands)
    }
  }
}

proof fn list_satisfies(items: List<Value>, outline: Outline, shape: Shape) {
  claim if fits(:list(items), outline)
      and settles(outline, shape)
      and every index, item in items { suits(item, index, shape) } {
    satisfies(:list(items), shape)
  }
}

spec fn named_fields(shape: Shape) -> [Field] {
  match shape {
    :object(fields) => fields
    :nullable(inner) => named_fields(inner)
    :anything | :exact(_) | :kind(_) | :items(_) | :each(_, _) => []
  }
}

spec fn has_required_names(names: Set<Text>, demands: [Demand]) -> Bool {
  every demand in demands {
    every field in named_fields(demand.shape) {
      if field.is_required { names.has(field.name) }
    }
  }
}

spec fn has_fields(by_name: Map<Text, List<Demand>>, demands: [Demand]) -> Bool {
  every demand in demands {
    every field in named_fields(demand.shape) {
      by_name.get(field.name) is some(inner)
        and any each in inner { identical(each.shape, field.shape) }
    }
  }
}

// Whether the object has just the required ones of the first `count` names, each with a value that
// meets its demands.
spec fn is_filled(
  members: Map<Text, Value>,
  required: Set<Text>,
  by_name: Map<Text, List<Demand>>,
  count: Int,
) -> Bool {
  members.size <= count
    and (every name, member in members {
      by_name.get(name) is some(inner) and meets_all(member, inner)
    })
    and every i, entry in by_name.entry_list() {
      if i < count and required.has(entry.key) { members.has(entry.key) }
    }
}

proof fn some_object_meets(
  demands: [Demand],
  required: Set<Text>,
  by_name: Map<Text, List<Demand>>,
) {
  require has_required_names(required, demands), has_fields(by_name, demands)
  claim if settles_all(:object, demands) and every name, inner in by_name {
    if required.has(name) { can_meet(inner) }
  } {
    can_meet(demands)
  }

  if settles_all(:object, demands) and every name, inner in by_name {
    if required.has(name) { can_meet(inner) }
  } {
    some_members_fill(required, by_name, by_name.size)
    prove every members: Map<Text, Value> {
      if is_filled(members, required, by_name, by_name.size) {
        meets_all(:object(members), demands)
      }
    } by {
      prove every demand in demands { satisfies(:object(members), demand.shape) } by {
        object_satisfies(members, demand.shape)
      }
    }
  }
}

proof fn some_members_fill(required: Set<Text>, by_name: Map<Text, List<Demand>>, count: Size) {
  require count <= by_name.size
  require every name, inner in by_name {
    if required.has(name) { can_meet(inner) }
  }

  claim any members: Map<Text, Value> { is_filled(members, required, by_name, count) }
  decreases count

  if count == 0 {
    prove is_filled(Map<Text, Value>(), required, by_name, 0)
  } else {
    some_members_fill(required, by_name, count - 1)
    entry = by_name.entry_list()[count - 1]
    if required.has(entry.key) {
      prove every members: Map<Text, Value>, member: Value {
        if is_filled(members, required, by_name, count - 1) and meets_all(member, entry.value) {
          any more: Map<Text, Value> { is_filled(more, required, by_name, count) }
        }
      } by {
        prove is_filled(with_member(members, entry.key, member), required, by_name, count)
      }
    }
  }
}

// This is ordinary code, since a proof can't edit a Map.
fn with_member(members: Map<Text, Value>, name: Text, member: Value) -> Map<Text, Value> {
  require members.size < 0xffff_ffff

  var more = copy members
  more[name] = member
  more
}

proof fn object_satisfies(members: Map<Text, Value>, shape: Shape) {
  claim if settles(:object, shape)
      and every field in named_fields(shape) { has_field(members, field) } {
    satisfies(:object(members), shape)
  }
}

// Why a path's text can be read in only one way.

part of path

proof fn one_more_step(path: [Step], step: Step) {
  claim spelling(path).is_empty() == path.is_empty()
  claim spelling(path + [step])
    == if path.is_empty() { spelling([step]) } else { spelling(path) + step_spelling(step) }
}

// Each step begins with a dot or a bracket, and a dot is followed by a name.
proof fn first_byte(path: [Step]) {
  claim if path.is_empty() {
    dotted(path).is_empty()
  } else {
    dotted(path) == step_spelling(path[0]) + dotted(path[1..])
      and dotted(path).size >= 2
      and (dotted(path)[0] == '[' or (dotted(path)[0] == '.' and dotted(path)[1] != '['))
  }
}

proof fn dotted_reads_one_way(a: [Step], b: [Step]) {
  require dotted(a) == dotted(b)
  claim a == b
  decreases a.size

  first_byte(a)
  if a.size > 0 and b.size > 0 {
    step_reads_one_way(a[0], dotted(a[1..]), b[0], dotted(b[1..]))
    dotted_reads_one_way(a[1..], b[1..])
  }
}

spec fn ends_a_name(rest: [u8]) -> Bool { rest.is_empty() or rest[0] == '.' or rest[0] == '[' }

proof fn step_reads_one_way(a: Step, after_a: [u8], b: Step, after_b: [u8]) {
  require step_spelling(a) + after_a == step_spelling(b) + after_b
  require ends_a_name(after_a), ends_a_name(after_b)
  claim a == b and after_a == after_b

  // The first two bytes tell which kind of step it is.
  text = step_spelling(a) + after_a
  prove text[1] == step_spelling(a)[1] and text[1] == step_spelling(b)[1]
  match (a, b) {
    (:field(x), :field(y)) => if is_word(x.bytes) {
      words_end_alike(x.bytes, after_a, y.bytes, after_b)
    } else {
      json.quote_round_trip(['['], x.bytes, [']'] + after_a)
      json.quote_round_trip(['['], y.bytes, [']'] + after_b)
    }
    else => {}
  }
}

proof fn words_end_alike(a: [u8], after_a: [u8], b: [u8], after_b: [u8]) {
  require a + after_a == b + after_b, is_word(a), is_word(b)
  require after_a.is_empty() or not name_characters.has(after_a[0])
  require after_b.is_empty() or not name_characters.has(after_b[0])
  claim a == b
}

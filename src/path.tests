test "different paths never look alike, even with names that imitate paths" {
  steps: List<Step> = [:item(0), :any_item]
    + ["a", "b", "ab", "a.b", "", ".", "0", "[0]", "[]", "a[]", `"`, `a"]["b`, `["a"]`, "\\"].map(
      name => Step.field(name)
    )

  var texts = Set<Text>.of([path_text([])])
  for a in steps {
    expect texts.add(path_text([a]))
    for b in steps {
      expect texts.add(path_text([a, b]))
      for c in steps { expect texts.add(path_text([a, b, c])) }
    }
  }
}

test "a path's text loses its list positions, and nothing else" {
  steps: List<Step> = [:item(0), :item(190)]
    + ["0", "a1", "[0]", "é[1", `"`, `"[0]`, "\\", `\"[0]`].map(name => Step.field(name))

  path = [each(steps), each(steps), each(steps)]
  expect without_positions(path_text(path))
    == path_text(path.map(step => if step is :item(_) { Step.any_item } else { copy step }))
}

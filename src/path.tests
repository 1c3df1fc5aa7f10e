test "different paths never look alike, even with names that imitate paths" {
  steps: List<Step> = [:item(0), :any_item]
    + ["a", "b", "ab", "a.b", "", ".", "0", "[0]", "[]", "a[]", `"`, `a"]["b`, `["a"]`, "\\"].map(
      name => Step.field(name)
    )

  var texts = Set<Text>.of([path_text([])])
  for a in steps {
    expect texts.add(path_text([a]))
    for b in steps {
      expect texts.add(path_text([a, b]))
      for c in steps { expect texts.add(path_text([a, b, c])) }
    }
  }
}

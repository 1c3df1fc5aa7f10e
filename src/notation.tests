import ./value { Scalar }

fn shape_of(text: Str) -> Shape { read_shape(json.parse(text).root()) }

test "plain JSON stands for itself" {
  one = Shape.exact(Scalar { type: :integer, spelling: "1" })
  null = Shape.exact(Scalar { type: :null, spelling: "null" })
  expect shape_of("1.0") == one
  expect shape_of(`{"a": [1, null]}`) == :object([Field { name: "a", shape: :items([one, null]) }])
}

test "a marker stands for a kind, a list of some shape, or a value that may be null" {
  kind = each(Kind.all)
  expect shape_of(`{"$kind": "` + kind.name + `"}`) == :kind(kind)
  expect shape_of(`{"$kind": "any"}`) == :anything
  expect shape_of(`{"$kind": "object"}`) == :object([])
  expect shape_of(`{"$kind": "list"}`) == :each(:anything, 0)
  expect shape_of(`{"$each": {}}`) == :each(:object([]), 0)
  expect shape_of(`{"$min": 2, "$each": []}`) == :each(:items([]), 2)
  expect shape_of(`{"$nullable": {"$kind": "string"}}`) == :nullable(:kind(:string))
}

test "a field may be optional, and its name may begin with $" {
  expect shape_of(`{"$$ref": {"$optional": []}, "$$$": {}, "a$": {}}`) == :object([
    Field { name: "$ref", shape: :items([]), is_required: false },
    Field { name: "$$", shape: :object([]) },
    Field { name: "a$", shape: :object([]) },
  ])
}

test "a marker that's misspelled or misplaced is refused, and never skipped" {
  text = each(
    `{"$knid": "string"}`,
    `{"$kind": "str"}`,
    `{"$kind": null}`,
    `{"$kind": "object", "id": 1}`,
    `{"$each": 1, "$kind": "list"}`,
    `{"$each": 1, "$max": 2}`,
    `{"$each": 1, "$min": -1}`,
    `{"$each": 1, "$min": 0.5}`,
    `{"$each": 1, "$min": 1.0}`,
    `{"$min": 1}`,
    `{"$nullable": 1, "id": 1}`,
    `{"$optional": 1}`,
    `[{"$optional": 1}]`,
    `{"a": {"$optional": 1, "id": 1}}`,
    `{"a": {"$nullable": {"$optional": 1}}}`,
  )

  expect shape_of(text) fails json.Error { .. }
}

import ./shape { Field }
import ./value

fn problems(reply: Str, shape: Shape) -> List<Text> {
  mismatches(value.parse(reply), shape).map(mismatch => "{mismatch}")
}

const seven = Shape.exact(value.Scalar { type: :integer, spelling: "7" })

test "only the fields that are named are checked" {
  order = Shape.object([Field { name: "id", shape: seven }])
  expect problems(`{"id": 7.0, "extra": [1]}`, order) == []
  expect problems(`{"id": "7"}`, order) == [`id: expected 7, but found "7"`]
  expect problems(`{"extra": 7}`, order) == ["id: expected 7, but it's missing"]
  expect problems("[7]", order) == ["the reply: expected an object, but found a list of 1 item"]
}

test "an optional field may be missing, but not wrong or null" {
  order = Shape.object([Field { name: "note", shape: :kind(:string), is_required: false }])
  expect problems("\{}", order) == []
  expect problems(`{"note": null}`, order) == ["note: expected a string, but found null"]
}

test "a nullable field may be null, but not wrong or missing" {
  order = Shape.object([Field { name: "note", shape: :nullable(:kind(:string)) }])
  expect problems(each(`{"note": null}`, `{"note": ""}`), order) == []
  expect problems(`{"note": 1}`, order) == ["note: expected a string or null, but found 1"]
  expect problems("\{}", order) == ["note: expected a string or null, but it's missing"]
}

test "each kind accepts its own values and no others" {
  values = ["null", "true", "3", "3.5", `"3"`, "[]", "\{}"]
  expect values.filter(text => problems(text, :kind(:boolean)) == []) == ["true"]
  expect values.filter(text => problems(text, :kind(:integer)) == []) == ["3"]
  expect values.filter(text => problems(text, :kind(:number)) == []) == ["3", "3.5"]
  expect values.filter(text => problems(text, :kind(:string)) == []) == [`"3"`]
  expect values.all(text => problems(text, :anything) == [])
}

test "every item of a list is checked, even if the list is too short" {
  expect problems("[]", :each(seven, 0)) == []
  expect problems("[1, 7, 2]", :each(seven, 4)) == [
    "[0]: expected 7, but found 1",
    "[2]: expected 7, but found 2",
    "the reply: expected a list of at least 4 items, but found a list of 3 items",
  ]
}

test "a list that's written out needs just those items, in order" {
  pair = Shape.items([seven, :kind(:string)])
  expect problems(`[7, "a"]`, pair) == []
  expect problems(`["a", 7]`, pair).size == 2
  expect problems(each(`[7, "a", 0]`, `[0, 7, "a"]`), pair)
    == ["the reply: expected a list of 2 items, but found a list of 3 items"]
}

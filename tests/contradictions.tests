import contracts { Conflict, Contradiction, ExampleId, Expectation }
import ./helpers { contract, verify_reply }

// Returns the paths at which these shapes, for one request, contradict each other.
fn clashes(shapes: [Str]) -> List<Text> {
  verify_reply(shapes.map(shape => contract("caller", shape)), "null").contradictions
    .flat_map(each => each.conflicts.map(conflict => conflict.path))
}

const string = `{"$kind": "string"}`
const number = `{"$kind": "number"}`

fn marked(marker: Str, shape: Str) -> Text { "\{\"{marker}\": {shape}}" }

test "a contradiction names the request, the place and what each caller expects there" {
  all = [
    contract("billing", `{"order": {"id": 7, "paid": true}}`, "paid", `{"a": 1, "b": 2}`),
    contract("shipping", `{"order": {"paid": true}}`, "paid", `{"a": 1, "b": 2}`),
    contract("mobile", `{"order": {"id": {"$kind": "string"}}}`, "paid", `{"b": 2.0, "a": 1}`),
  ]

  expect verify_reply(all, "null").contradictions == [
    Contradiction {
      given: "paid",
      request: `{"a":1,"b":2}`,
      conflicts: [
        Conflict {
          path: "order.id",
          expectations: [
            Expectation { example: ExampleId { caller: "billing", name: "it" }, expected: "7" },
            Expectation {
              example: ExampleId { caller: "mobile", name: "it" },
              expected: "a string",
            },
          ],
        },
      ],
    },
  ]
}

test "different requests or conditions may get different replies" {
  all = [contract("a", "1"), contract("b", "2", given: "paid"), contract("c", "3", request: "0")]
  expect verify_reply(all, "null").contradictions == []
}

test "a narrow expectation doesn't contradict a wide one" {
  expect clashes([number, `{"$kind": "integer"}`, "7", "7.0", `{"$kind": "any"}`]) == []
  expect clashes([number, `{"$kind": "integer"}`, "7.5"]) == [""]
}

test "every contradiction is found, and not just the first" {
  expect clashes([`{"a": 1, "b": [1, 2, 3]}`, `{"a": 2, "b": {"$each": 2}}`])
    == ["a", "b[0]", "b[2]"]
}

test "lists contradict each other by their lengths" {
  expect clashes(["[1]", "[1, 1]"]) == [""]
  expect clashes(["[1]", `{"$each": 1, "$min": 2}`]) == [""]
  expect clashes(["[1]", `{"$each": 1, "$min": 1}`]) == []
}

test "an empty list reconciles two shapes of item, unless a third caller needs an item" {
  strings = marked("$each", string)
  numbers = marked("$each", number)
  expect clashes([strings, numbers]) == []
  expect clashes([strings, numbers, `{"$each": {"$kind": "any"}, "$min": 9999999999999}`]) == ["[]"]
}

test "leaving a field out reconciles two callers, unless a third requires it" {
  one = marked("a", marked("$optional", string))
  other = marked("a", marked("$optional", number))
  expect clashes([one, other]) == []
  expect clashes([one, other, `{"a": {"$kind": "any"}}`]) == ["a"]
}

test "null reconciles two callers, unless a third refuses it" {
  one = marked("$nullable", `{"a": 1}`)
  other = marked("$nullable", `{"a": 2}`)
  expect clashes([one, other, "null"]) == []
  expect clashes([one, other, "\{}"]) == ["a"]
  expect clashes(["null", string]) == [""]
}

test "a provider can't pass by answering one request in two ways" {
  var calls = 0
  report = contracts.verify(
    [contract("a", "1"), contract("b", "2")],
    _ => some(0),
    (edit _, _) => {
      calls += 1
      "{calls}"
    },
  )

  expect report.failures_by_caller().is_empty() and not report.passed()
}

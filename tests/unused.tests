import contracts { Contract, ExampleId }
import ./helpers { contract, verify_reply }

fn unused(all: [Contract], reply: Str) -> List<Text> { verify_reply(all, reply).unused.keys() }

test "a field is used if any caller mentions it, or something beneath it" {
  all = [contract("billing", `{"id": 7}`), contract("shipping", `{"to": {"city": "Oslo"}}`)]
  expect unused(all, `{"id": 7, "to": {"city": "Oslo", "fax": 1}, "old": {"id": 1}}`)
    == ["to.fax", "old", "old.id"]
}

test "the items of a list share their fields" {
  reply = `{"lines": [{"sku": 1, "tax": 1}, {"tax": 2, "qty": 1, "bins": [[{"row": 1}]]}]}`
  rest: List<Text> = ["lines[].tax", "lines[].bins", "lines[].bins[][].row"]
  expect unused([contract("a", `{"lines": {"$each": {"sku": 1, "qty": 1}}}`)], reply) == rest
  expect unused([contract("a", `{"lines": [{"qty": 1}, {"sku": 1}]}`)], reply) == rest
}

test "a mention counts even if it's optional, nullable or wrong" {
  shape = each(`{"$optional": {"b": 1}}`, `{"$nullable": {"b": 1}}`, `{"b": {"c": "wrong"}}`)
  expect unused([contract("a", `{"a": ` + shape + "}")], `{"a": {"b": 1}}`) == []
}

test "a mention counts even if its example couldn't be run" {
  all = [contract("billing", "\{}"), contract("refunds", `{"card": 1}`, given: "unheard of")]
  expect unused(all, `{"card": 1, "fax": 1}`) == ["fax"]
}

test "needing just a kind doesn't mention what's inside" {
  shape = each(`{"$kind": "object"}`, `{"$kind": "any"}`)
  expect unused([contract("a", `{"a": ` + shape + "}")], `{"a": {"b": 1}}`) == ["a.b"]
}

test "a name with a dot isn't mistaken for a path" {
  reply = `{"a": {"b": 1}, "a.b": 1}`
  expect unused([contract("a", `{"a": {"b": 1}}`)], reply) == [`["a.b"]`]
  expect unused([contract("a", `{"a.b": 1}`)], reply) == ["a", "a.b"]
}

test "each unused field has the first example whose reply had it" {
  all = [
    contract("billing", "\{}", request: `{"a": 1}`),
    contract("mobile", "\{}", request: `{"a": 1, "b": 1}`),
  ]

  report = contracts.verify(all, _ => some(0), (edit _, request) => request)
  expect report.unused == Map.of_pairs([
    ("a", ExampleId { caller: "billing", name: "it" }),
    ("b", ExampleId { caller: "mobile", name: "it" }),
  ])
}

test "unused fields are listed down to 100 levels" {
  depth = each(99, 100, 101)
  found = unused([contract("a", "\{}")], `{"a":`.repeat(depth) + "1" + "}".repeat(depth))
  expect found == List.filled_by(min(depth, 100), i => "a" + ".a".repeat(i))
}

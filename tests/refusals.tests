// Printing a contract's refusal says where the mistake is, so that its author can find it.

import contracts { Contract }

fn refusal(source: Str) -> Text {
  _ = Contract.parse(source) catch e { return "{e}" }
  "accepted"
}

fn with_examples(examples: Str) -> Text { `{"caller": "a", "examples": [` + examples + "]}" }

fn needing(reply: Str) -> Text { `{"name": "it", "request": 1, "reply": ` + reply + "}" }

const good_example = `{"name": "good", "request": 1, "reply": 1}`

test "a misspelling is printed with the real names of its place" {
  expect refusal(with_examples(needing(`{"customer":{"name":{"$kind":"strng"}}}`)))
    == `"examples[0].reply.customer.name.$kind": `
      + "must be string, number, integer, boolean, object, list or any"
  expect refusal(with_examples(`{"name": "it", "givn": "paid", "request": 1, "reply": 1}`))
    == `"examples[0].givn": isn't allowed here. Did you mean given?`
}

test "a repeated name is printed with its place" {
  expect refusal(with_examples("{good_example}, " + needing(`{"customer":{"id":1,"id":2}}`)))
    == `"examples[1].reply.customer.id": is repeated in its object`
  expect refusal(with_examples(`{"name": "it", "request": {"order":7,"order":8}, "reply": 1}`))
    == `"examples[0].request.order": is repeated in its object`
}

test "a value that's nested too deeply is printed with its place" {
  deep = `{"a": `.repeat(98) + "1" + "}".repeat(98)
  expect refusal(with_examples("{good_example}, {needing(deep)}"))
    == "\"examples[1].reply{".a".repeat(97)}\": is nested too deeply: the limit is 100 levels"
}

test "a name can't break a refusal's line" {
  line_break = each(`\n`, `\r`, `\u0085`, `\u2028`)
  name = "\"up{line_break}down\""
  printed =
    refusal(with_examples(needing(each("\{{name}: 1, {name}: 2}", "\{{name}: \{\"$kind\": 1}}"))))

  expect printed.starts_with(`"examples[0].reply.up`) and printed.contains("down")
  expect not ["\n", "\r", "\u{85}", "\u{2028}"].any(each => printed.contains(each))
}

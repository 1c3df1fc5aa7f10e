// Names and strings mean just what they say, in a contract and in a reply.

import contracts { Contract, ExampleId }
import json
import ./helpers { contract, contract_of, example, lookalikes, verify_reply }

fn object_with(name: Str, member: Str) -> Text { "\{{json.quote(name)}: {member}}" }

// A contract writes a name that begins with $ with one more.
fn needing(name: Str, shape: Str) -> Text {
  object_with(if name.starts_with("$") { "${name}" } else { name }, shape)
}

fn verified_callers(all: [Contract], reply: Str) -> List<Text> {
  verify_reply(all, reply).outcomes
    .filter(outcome => outcome.verdict is :verified)
    .map(outcome => outcome.example.caller)
}

test "a need is met only by a field with just that name" {
  all = lookalikes.map(name => contract("needs {name}", needing(name, "7")))
  name = each(lookalikes)
  expect verified_callers(all, object_with(name, "7")) == ["needs {name}"]
}

test "a field with a similar name is an extra, which breaks nobody and is unused" {
  name = each(lookalikes)
  members = lookalikes.map(other => "{json.quote(other)}: {if other == name { 7 } else { 8 }}")
  report = verify_reply([contract("a", needing(name, "7"))], "\{{members.join(",")}}")
  expect report.passed()
  expect report.unused.size == lookalikes.size - 1
}

test "a field can be asked about by the path that the report gives it" {
  name = each(lookalikes)
  [path] = verify_reply([contract("a", "\{}")], object_with(name, "7")).unused.keys()
    else panic("the reply has one field")
  report =
    verify_reply(lookalikes.map(other => contract("needs {other}", needing(other, "7"))), "null")
  expect report.who_would_break(path, :removed).map(example => example.caller) == ["needs {name}"]
}

test "a reply's $ref meets $$ref, and its markers are only names" {
  all = [contract("a", `{"$$ref": 1, "$$kind": "string"}`)]
  expect verify_reply(all, `{"$ref": 1, "$kind": "string"}`).passed()
  expect not verify_reply(all, `{"$$ref": 1, "$$kind": "string"}`).passed()
  expect not verify_reply(all, `{"ref": 1, "kind": "string"}`).passed()
}

test "an exact string is met only by that string" {
  all = lookalikes.map(text => contract("needs {text}", json.quote(text)))
  text = each(lookalikes)
  expect verified_callers(all, json.quote(text)) == ["needs {text}"]
}

test "an exact value that isn't a string is met only by that value" {
  values: List<Text> = ["null", "true", "false", "0", "1", "-1", "10", "0.1", "1e30", `"true"`]
  all = values.map(text => contract(text, text))
  text = each(values)
  expect verified_callers(all, text) == [text]
}

test "similar names don't contradict each other, and similar strings do" {
  all = lookalikes.map(name => contract("a", needing(name, json.quote(name))))
  expect verify_reply(all, "null").contradictions == []

  text = each(lookalikes)
  pair = [contract("a", `"id"`), contract("b", json.quote(text))]
  expect verify_reply(pair, "null").contradictions.is_empty() == (text == "id")
}

test "callers and examples with similar names are kept apart" {
  names = lookalikes.filter(name => not name.is_empty())
  examples = names.map(name => example("1", name: name))
  all = names.map(caller => contract_of(caller, examples))
  failures = verify_reply(all, "2").failures_by_caller()
  expect failures.keys() == names
  for caller, outcomes in failures {
    expect outcomes.map(outcome => outcome.example) == names.map(name => ExampleId { caller, name })
  }
}

// The JSON reader turns half a surrogate pair in a name into U+FFFD. So a reply's "\ud83e" would
// meet a need for "\ud83d", and overwrite a "\ufffd" that a caller needed.
test "a contract can't need a name that a reply's other names would be read as" {
  name = each(`"\ud83d"`, `"\ufffd"`, `"a\udc00b"`)
  shape = each("\{{name}: 1}", "[\{\"a\": \{{name}: \{\"$optional\": 1}}}]")
  expect contract("a", shape) fails json.Error { .. }
}

test "half a surrogate pair is still allowed in a value, and in the name of an extra field" {
  all = [contract("a", `{"\ud83d\ude00": "\ud83d"}`)]
  expect verify_reply(all, `{"\ud83d\ude00": "\ud83d", "\ud83d": 1, "\ufffd": 2}`).passed()
  expect not verify_reply(all, `{"\ud83d\ude00": "\ud83e"}`).passed()
}

test "half a surrogate pair doesn't get an example verified under another condition" {
  source =
    `{"caller": "a", "examples": [{"name": "it", "given": "\ud83d", "request": 1, "reply": 1}]}`
  expect Contract.parse(source) fails json.Error { path: "examples[0].given", .. }
}

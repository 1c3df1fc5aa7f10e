import ./matching

fn with_examples(examples: Str) -> Contract {
  Contract.parse(`{"caller": "billing", "examples": [` + examples + "]}")
}

fn refusal(examples: Str) -> Text {
  _ = with_examples(examples) catch e { return e.public_message() }
  "accepted"
}

test "a contract has its caller's examples, with each request as it was written" {
  contract = with_examples(
    `{"name": "one", "given": "paid", "request": {"b": 1.50, "a": null}, "reply": []},`
      + `{"name": "two", "request": null, "reply": null}`
  )
  [one, two] = contract.examples else panic("there are two")
  expect one.id == ExampleId { caller: "billing", name: "one" }
  expect one.given == "paid" and one.request == `{"b":1.50,"a":null}` and one.reply == :items([])
  expect two.given == "default" and two.request == "null"
}

test "a null condition or $min counts as left out" {
  example = `{"name": "a", "given": null, "request": 1, "reply": {"$each": [], "$min": null}}`
  [only] = with_examples(example).examples else panic("there's one")
  expect only.given == "default" and only.reply == :each(:items([]), 0)
}

test "a mistake is refused with its place" {
  expect refusal(`{"name": "a", "request": 1}`) == `"examples[0].reply": is needed`
  expect refusal(`{"name": "a", "reply": 1}`) == `"examples[0].request": is needed`
  expect refusal(`{"name": "a", "gievn": "paid", "request": 1, "reply": 1}`)
    == `"examples[0].gievn": isn't allowed here. Did you mean given?`
  expect refusal(`{"name": "a", "request": 1, "reply": {"id": {"$kind": "int"}}}`)
    == `"examples[0].reply.id.$kind": must be string, number, integer, boolean, object, list or any`
  expect refusal(`{"name": "a", "request": 1, "reply": {"id": 1, "id": 2}}`)
    == `"examples[0].reply.id": is repeated in its object`
  expect with_examples(`{"name": "a", "name": "a"}`) fails json.Error { cause: :duplicate_name, .. }
  expect refusal(`{"name": "a", "request": 1, "reply": 1}, {"name": "a", "request": 2, "reply": 2}`)
    == `"examples[1].name": is used by an earlier example`
  expect Contract.parse(`{"caller": "", "examples": []}`) fails json.Error { path: "caller", .. }
  expect Contract.parse(`{"caller": "a"}`) fails json.Error { path: "examples", .. }
}

test "the deepest shape that a contract can have is checked all the way down" {
  nested = "[".repeat(97) + "1" + "]".repeat(97)
  example = `{"name": "a", "request": 1, "reply": ` + nested + "}"
  shape = with_examples(example).examples[0].reply
  expect matching.mismatches(value.parse(nested), shape) == []
  expect matching.mismatches(value.parse(nested.replace("1", "2")), shape).size == 1
  expect with_examples(example.replace("[1]", "[[1]]")) fails json.Error { cause: :too_deep, .. }
}

// Parts of a JSON string, with those that a reader is likeliest to change.
table Piece   | json: Str {
  letter      | "a"
  space       | " "
  nul         | `\u0000`
  backslash   | `\\`
  like_a_half | "ud83d"
  high_half   | `\ud83d`
  low_half    | `\uDE00`
  replacement | `\ufffd`
}

type Slot = caller | name | given | field

test "each name in a contract is read as just what it says, or refused if no Text can say that" {
  slot = each(Slot.all)
  written = "\"{each(Piece.all).json}{each(Piece.all).json}{each(Piece.all).json}\""
  template = `{"caller": "<caller>", "examples": [`
    + `{"name": "<name>", "given": "<given>", "request": 1, "reply": {"<field>": 1}}]}`
  source = template.replace("\"<{slot.name}>\"", written)

  // A field's name may be refused for U+FFFD too, since a reply's names are read less strictly.
  closest = json.unquote(written) else panic("it's a JSON string")
  is_exact = json.normalize(json.quote(closest)) == json.normalize(written)
  contract = Contract.parse(source) catch _ {
    expect not is_exact or (slot is :field and closest.contains("\u{fffd}"))
    return
  }

  [example] = contract.examples else panic("there's one")
  :object([field]) = example.reply else panic("it needs one field")
  name = match slot {
    :caller => example.id.caller
    :name => example.id.name
    :given => example.given
    :field => field.name
  }

  expect json.normalize(json.quote(name)) == json.normalize(written)
}

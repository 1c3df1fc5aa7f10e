// Printing a contract's refusal says where the mistake is, so that its author can find it.

import contracts { Contract }
import ./helpers { contract_json, example }

fn refusal(source: Str) -> Text {
  _ = Contract.parse(source) catch e { return "{e}" }
  "accepted"
}

fn refusal_of(examples: [Text]) -> Text { refusal(contract_json("a", examples)) }

const good_example = example("1", name: "good")

test "a misspelling is printed with the real names of its place" {
  expect refusal_of([example(`{"customer":{"name":{"$kind":"strng"}}}`)])
    == `"examples[0].reply.customer.name.$kind": `
      + "must be string, number, integer, boolean, object, list or any"
  expect refusal_of([`{"name": "it", "givn": "paid", "request": 1, "reply": 1}`])
    == `"examples[0].givn": isn't allowed here. Did you mean given?`
}

test "a repeated name is printed with its place" {
  expect refusal_of([good_example, example(`{"customer":{"id":1,"id":2}}`)])
    == `"examples[1].reply.customer.id": is repeated in its object`
  expect refusal_of([example("1", request: `{"order":7,"order":8}`)])
    == `"examples[0].request.order": is repeated in its object`
}

test "a value that's nested too deeply is printed with its place" {
  deep = `{"a": `.repeat(98) + "1" + "}".repeat(98)
  expect refusal_of([good_example, example(deep)])
    == "\"examples[1].reply{".a".repeat(97)}\": is nested too deeply: the limit is 100 levels"
}

test "a name can't break a refusal's line" {
  line_break = each(`\n`, `\r`, `\u0085`, `\u2028`)
  name = "\"up{line_break}down\""
  printed = refusal_of([example(each("\{{name}: 1, {name}: 2}", "\{{name}: \{\"$kind\": 1}}"))])

  expect printed.starts_with(`"examples[0].reply.up`) and printed.contains("down")
  expect not ["\n", "\r", "\u{85}", "\u{2028}"].any(each => printed.contains(each))
}

// The ways for a shape to hold another, each with what it adds to the place.
table Holder | before: Str               | after: Str   | step: Str {
  field      | `{"id": 1, "customer": `  | "}"          | ".customer"
  accented   | `{"caf\u00e9 menu": `     | `, "id": 1}` | ".café menu"
  escaped    | `{"$$ref": `              | "}"          | ".$$ref"
  optional   | `{"note": {"$optional": ` | "}}"         | ".note.$optional"
  nullable   | `{"$nullable": `          | "}"          | ".$nullable"
  list       | `{"$min": 1, "$each": `   | "}"          | ".$each"
  item       | "[1, "                    | ", 3]"       | "[1]"
}

// Each way for a shape to be wrong, with where in it the mistake is.
table Mistake     | json: Str                          | step: Str {
  unknown_kind    | `{"$kind": "strng"}`               | ".$kind"
  kind_not_text   | `{"$kind": 1}`                     | ".$kind"
  unknown_marker  | `{"$knid": "string"}`              | ""
  beside_kind     | `{"$kind": "object", "id": 1}`     | ".id"
  beside_each     | `{"$each": 1, "$max": 2}`          | ".$max"
  beside_nullable | `{"id": 1, "$nullable": 1}`        | ".id"
  beside_optional | `{"a": {"$optional": 1, "id": 1}}` | ".a.id"
  negative_min    | `{"$each": 1, "$min": -1}`         | ".$min"
  optional_item   | `[{"$optional": 1}]`               | "[0]"
  unreadable_name | `{"a\ufffd": 1}`                   | ".a\u{fffd}"
  repeated_field  | `{"id": 1, "n": 1, "id": 1}`       | ".id"
  repeated_marker | `{"$kind": "any", "$kind": "any"}` | ".$kind"
}

type Holders = List<Holder> where it.size <= 8

test "any mistake in a reply's shape is printed with just its place" (holders: Holders) {
  mistake = each(Mistake.all)
  reply = holders.map(holder => holder.before).join("")
    + mistake.json
    + holders.reversed().map(holder => holder.after).join("")
  place = "examples[1].reply" + holders.map(holder => holder.step).join("") + mistake.step
  expect refusal_of([good_example, example(reply)]).starts_with("\"{place}\": ")
}

// Two of these are one name.
table Name  | json: Str  | text: Str {
  a         | `"a"`      | "a"
  escaped_a | `"\u0061"` | "a"
  upper_a   | `"A"`      | "A"
  b         | `"b"`      | "b"
}

type Tree = leaf | list(List<Tree>) | object(List<(Name, Tree)>)

// Writes the tree, and notes the place of each name that its object already has as it's written.
fn Tree.write(self, place: Str, edit repeats: List<Text>) -> Text {
  var parts = List<Text>()
  match self {
    :leaf => "1"
    :list(items) => {
      for i, item in items { parts.push(item.write("{place}[{i}]", edit repeats)) }
      "[{parts.join(",")}]"
    }
    :object(members) => {
      for i, (name, member) in members {
        inside = "{place}.{name.text}"
        if members[..i].any(earlier => earlier.0.text == name.text) { repeats.push(inside) }
        parts.push("{name.json}: {member.write(inside, edit repeats)}")
      }

      "\{{parts.join(",")}}"
    }
  }
}

test "a contract is refused just if it repeats a name, at the first repeat in its text" (
  reply: Tree,
  request: Tree,
) {
  var repeats = List<Text>()
  reply_json = reply.write("examples[0].reply", edit repeats)
  request_json = request.write("examples[0].request", edit repeats)
  reply_first = "\{\"name\": \"it\", \"reply\": {reply_json}, \"request\": {request_json}}"
  expect refusal_of([reply_first])
    == (repeats.first().map(place => "\"{place}\": is repeated in its object") else "accepted")
}

test "a mistake outside the requests and replies is printed with its place" {
  (source, place) = each(
    (`{"caller": "a", "examples": [], "colour": 1}`, "colour"),
    (`{"caller": "a", "examples": [], "caller": "a"}`, "caller"),
    (`{"caller": "", "examples": []}`, "caller"),
    (`{"caller": "a", "examples": {}}`, "examples"),
    (`{"caller": "a", "examples": [1]}`, "examples[0]"),
    (`{"caller": "a", "examples": [{"name": "a", "name": "b"}]}`, "examples[0].name"),
    (`{"caller": "a", "examples": [{"name": "a", "reply": 1}]}`, "examples[0].request"),
    (`{"caller": "a", "examples": [{"name": "a", "request": 1}]}`, "examples[0].reply"),
  )

  expect refusal(source).starts_with("\"{place}\": ")
}

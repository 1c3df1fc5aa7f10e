import contracts { Contract, Report }
import json

// A contract with one example, which is named "it".
pub fn contract(
  caller: Str,
  reply: Str,
  given: Str = "default",
  request: Str = "null",
) -> Contract {
  example = `{"name": "it", "given": `
    + json.quote(given)
    + `, "request": `
    + request
    + `, "reply": `
    + reply
    + "}"
  Contract.parse(`{"caller": ` + json.quote(caller) + `, "examples": [` + example + "]}")
}

// Verifies a provider that always gives one reply, and knows only the default condition.
pub fn verify_reply(all: [Contract], reply: Str) -> Report {
  contracts.verify(
    all,
    condition => if condition == "default" { some(0) } else { none },
    (edit _, _) => reply,
  )
}

// Texts that a careless reader might take for each other, by ignoring case, spaces, a $ or accents.
pub const lookalikes: List<Text> = [
  "id",
  "ID",
  "Id",
  " id",
  "id ",
  "i d",
  "i  d",
  "i\td",
  "id\n",
  "id\u{0}",
  "$id",
  "$$id",
  "id$",
  "_id",
  "i_d",
  "i-d",
  "i.d",
  "ids",
  "",
  " ",
  "$",
  "1",
  "1.0",
  "01",
  "null",
  `"id"`,
  `i\d`,
  "e",
  "\u{e9}",
  "\u{c9}",
  "e\u{301}",
  "\u{1f600}",
  "x".repeat(300) + "a",
  "x".repeat(300) + "b",
]

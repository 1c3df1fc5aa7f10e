import contracts { Contract, Report }
import json

// A contract with one example, which is named "it".
pub fn contract(
  caller: Str,
  reply: Str,
  given: Str = "default",
  request: Str = "null",
) -> Contract {
  example = `{"name": "it", "given": `
    + json.quote(given)
    + `, "request": `
    + request
    + `, "reply": `
    + reply
    + "}"
  Contract.parse(`{"caller": ` + json.quote(caller) + `, "examples": [` + example + "]}")
}

// Verifies a provider that always gives one reply, and knows only the default condition.
pub fn verify_reply(all: [Contract], reply: Str) -> Report {
  contracts.verify(
    all,
    condition => if condition == "default" { some(0) } else { none },
    (edit _, _) => reply,
  )
}

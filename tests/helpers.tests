// What the test files share: ways to write contracts, parts of providers, and awkward names.

import contracts { Contract, ExampleId, Report }
import json

// One example's JSON. `reply` and `request` are JSON too, and are left just as they're written.
pub fn example(
  reply: Str,
  given: Str = "default",
  request: Str = "null",
  name: Str = "it",
) -> Text {
  "\{\"name\": {json.quote(name)}, \"given\": {json.quote(given)}, "
    + "\"request\": {request}, \"reply\": {reply}}"
}

pub fn contract_json(caller: Str, examples: [Text]) -> Text {
  "\{\"caller\": {json.quote(caller)}, \"examples\": [{examples.join(", ")}]}"
}

pub fn contract_of(caller: Str, examples: [Text]) -> Contract {
  Contract.parse(contract_json(caller, examples))
}

// A contract with one example.
pub fn contract(
  caller: Str,
  reply: Str,
  given: Str = "default",
  request: Str = "null",
  name: Str = "it",
) -> Contract {
  contract_of(caller, [example(reply, given, request, name)])
}

// A contract with one example, whose request `route` sends to the endpoint.
pub fn contract_at(
  endpoint: Str,
  caller: Str,
  name: Str,
  reply: Str,
  given: Str = "default",
) -> Contract {
  contract(caller, reply, given, request_to(endpoint), name)
}

pub fn request_to(endpoint: Str) -> Text { "\{\"to\": {json.quote(endpoint)}}" }

pub fn route(request: Str) -> Text? { Text(json.parse(request).at("to").text()) }

// It knows only the default condition.
pub fn set_up(condition: Str) -> Int? { ["default"].find(condition) }

// What a provider or a router fails with.
pub data Trouble { reason: Text }

pub Trouble is Shown {
  fn text(self) -> Text { @reason }
}

// Verifies a provider that always gives one reply.
pub fn verify_reply(all: [Contract], reply: Str) -> Report {
  contracts.verify(all, set_up, (edit _, _) => reply)
}

pub fn names(examples: [ExampleId]) -> List<Text> { examples.map(each => "{each}") }

// Texts that a careless reader might take for each other, by ignoring case, spaces, a $ or accents.
pub const lookalikes: List<Text> = [
  "id",
  "ID",
  "Id",
  " id",
  "id ",
  "i d",
  "i  d",
  "i\td",
  "id\n",
  "id\u{0}",
  "$id",
  "$$id",
  "id$",
  "_id",
  "i_d",
  "i-d",
  "i.d",
  "ids",
  "",
  " ",
  "$",
  "1",
  "1.0",
  "01",
  "null",
  `"id"`,
  `i\d`,
  "e",
  "\u{e9}",
  "\u{c9}",
  "e\u{301}",
  "\u{1f600}",
  "x".repeat(300) + "a",
  "x".repeat(300) + "b",
]

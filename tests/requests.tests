// The provider gets each example's condition and request as its caller wrote them.

import contracts { Contract }
import json
import ./helpers { contract, lookalikes, verify_reply }

// Returns the condition and the request of each call that the provider gets.
fn calls(all: [Contract]) -> List<(Text, Text)> {
  var seen = List<(Text, Text)>()
  _ = contracts.verify(
    all,
    condition => some(Text(condition)),
    (edit condition, request) => {
      seen.push((copy condition, Text(request)))
      "null"
    },
  )

  seen
}

fn sent(request: Str) -> List<Text> {
  calls([contract("a", "null", request: request)]).map(call => call.1)
}

test "only the whitespace between a request's parts is dropped" {
  expect sent(" \{ \"Full Name\" :\t[ \" Ann  Lee \" ,\r\n1.50 , 1E2 , -0 ] , \"$a\" : \{ } } ")
    == [`{"Full Name":[" Ann  Lee ",1.50,1E2,-0],"$a":{}}`]
}

test "a request keeps its escapes, unless it's just a string" {
  expect sent(`{"\u0041": ["a\/b", "\u00E9 \ud83d"]}`) == [`{"\u0041":["a\/b","\u00E9 \ud83d"]}`]
  expect sent(`"\u0041"`) == [`"A"`]
}

test "a request's names and strings reach the provider unchanged" {
  text = json.quote(each(lookalikes))
  request = each(copy text, "\{{text}:[{text}]}")
  expect sent(request) == [request]
}

test "any request reaches the provider with the same value" (sample: json.Sample) {
  request = sample.tree().json()
  expect sent(json.pretty(request)) == [request]
}

test "each request is sent once and in order, with the state that its own condition gave" {
  expected = lookalikes
    .filter(given => not given.is_empty())
    .flat_map(given => ["1", "1.0", "1"].map(request => (copy given, Text(request))))
  expect calls(expected.map(((given, request)) => contract("a", "null", given, request)))
    == expected
}

test "requests or conditions that only look alike may get different replies" {
  var all = List<Contract>()
  for text in lookalikes {
    quoted = json.quote(text)
    all.push(contract("a", "{all.size}", request: quoted))
    all.push(contract("a", "{all.size}", request: "\{{quoted}: 1}"))
    if not text.is_empty() { all.push(contract("a", "{all.size}", given: text)) }
  }

  for request in [
    "[1, 2]",
    "[2, 1]",
    "[12]",
    "0.1",
    "0.10000000000000000001",
    `"\ud83d"`,
    `"\ud83e"`,
  ] {
    all.push(contract("a", "{all.size}", request: request))
  }

  // These would be the same if a condition and a request were simply joined.
  all += [contract("a", "-1", "order 1", "23"), contract("a", "-2", "order 12", "3")]
  expect verify_reply(all, "null").contradictions == []
}

test "requests that mean the same must get the same reply" {
  (one, other) =
    each(("100", "1e2"), (`"A"`, `"\u0041"`), (`{"a":1,"b":[]}`, `{ "b": [ ], "a": 1 }`))
  all = [contract("a", "1", request: one), contract("b", "2", request: other)]
  expect verify_reply(all, "null").contradictions.map(each => each.request) == [one]
}

test "the contradictions of every request and condition are reported" {
  var all = List<Contract>()
  for reply in ["1", "2"] {
    all += [contract("a", reply, "new", "7"), contract("a", "1", "new", "8")]
    all += [contract("a", reply, "paid", "7"), contract("a", reply, "new", "9")]
  }

  expect verify_reply(all, "null").contradictions.map(each => "{each.given} {each.request}")
    == ["new 7", "paid 7", "new 9"]
}

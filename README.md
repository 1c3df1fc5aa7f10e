# contracts

Several teams call your service, and you can't tell which parts of a reply matter to them. With this
Stet package, each caller writes example requests and the reply fields that it needs. You replay
them through your own function, and learn who is broken, whose expectations contradict each other,
which fields nobody relies on, and who would break if a field changed.

## Using it

Add it to your program with `stet add PATH_TO_THIS_FOLDER team/contracts`.

```stet
import team/contracts { Contract }

// Each caller would normally keep this in a file of its own.
const billing = """
  \{"caller": "billing", "examples": [\{
    "name": "reads a total",
    "given": "order 7 exists",
    "request": \{"order": 7},
    "reply": \{"id": 7, "cents": \{"$kind": "integer"}}
  }]}
  """

data Shop { cents: Int }

// Returns a new state for a starting condition, or none for one that it doesn't know.
fn set_up(condition: Str) -> Shop? {
  if condition == "order 7 exists" { Shop { cents: 450 } } else { none }
}

// Takes the request's JSON, and returns the reply's.
fn respond(edit shop: Shop, _request: Str) -> Text {
  "\{\"id\": 7, \"cents\": {shop.cents}, \"fax\": null}"
}

fn main() -> u8 {
  report = contracts.verify([Contract.parse(billing)], set_up, respond)
  Console.print("{report}")
  for example in report.who_would_break("cents", :becomes("4.5")) {
    Console.print("A fraction of a cent would break {example}")
  }

  if report.passed() { 0 } else { 1 }
}
```

It prints:

    Passed: 1 of 1 example verified.

    Fields that nobody relies on:
      fax, in the reply to billing "reads a total"
    A fraction of a cent would break billing "reads a total"

`set_up` is called afresh for each example. Both functions may use ports, and may fail with any type
that's `Shown`, which fails just that example. A panic in either ends the run, with no report.

demo/ has a larger program, with three callers' files and a report that has failures in it. Build it
with `stet build demo/main.stet -o tmp/demo`, and run tmp/demo.

## Writing a contract

A contract has a `caller` and its `examples`. Each example has a `name`, a `request`, which is any
JSON, and the `reply` that it needs. It may name a starting condition in `given`, which is otherwise
`"default"`. In `reply`, these go at any depth, and S stands for any of them:

| Write | To need |
|-|-|
| `7`, `"paid"`, `true`, `null` | That exact value. Numbers go by value, so 7.0 is 7 |
| `{"$kind": "string"}` | A `string`, `number`, `integer`, `boolean`, `object` or `list`, or `any` value |
| `{"id": S, "total": S}` | An object with these fields. It may have others |
| `{"note": {"$optional": S}}` | A field that may be missing, but has to be S if it's there |
| `{"$nullable": S}` | S or null |
| `{"$each": S, "$min": 1}` | A list whose items are all S. Without `$min`, an empty list passes too |
| `[S, S]` | A list of just these items, in this order |
| `{"$$ref": S}` | A field whose own name begins with `$`, here `$ref` |

`Contract.parse` fails with a `json.Error` on anything that it doesn't know, so a misspelled marker
can't go unchecked.

## Reading a report

| | |
|-|-|
| `passed()` | Whether there were examples, all were verified, and none contradicts another |
| `outcomes` | Each example's verdict: `verified`, `broken` with every mismatch, `unknown_condition`, `set_up_failed`, `provider_failed` or `not_json` |
| `failures_by_caller()` | The outcomes that aren't `verified`, by caller |
| `contradictions` | Places where examples with the same request and condition need what no reply could give |
| `unused` | A map from each field that a reply had and no contract mentions, to the first example whose reply had it |
| `who_relies_on(field)` | The examples that mention the field or anything beneath it |
| `who_would_break(field, change)` | The examples that wouldn't accept its being `:removed`, or a new value, as in `:becomes("null")` |

A field is named by its path, such as `customer.name`, `lines[].sku` or `headers["x.y"]`. Asking
about one that no contract or reply has fails with `UnknownField`, so a typo isn't answered with
"nobody".

## What's proved, and what's tested

These are proved of contracts and replies once they've been read, and of a provider that may answer
or fail in any way, with an Int as its state:
- Fields that an example doesn't name, at any depth, never make it fail. A required field that's
  missing, at any depth, always does.
- A reply has no mismatches exactly when it has what the example needs, as `satisfies` in
  src/shape.stet defines that.
- Every example is in the report. It's verified only if its own starting condition was set up, and
  the provider answered its request with a reply that has what it needs. Every other example is
  among its caller's failures, and then the report doesn't pass.
- A field is listed as unused only if no contract mentions it or anything beneath it.
- No contradiction is found among examples that one reply could satisfy.
- If removing or replacing a field could spoil a reply for an example, the check behind
  `who_would_break` says so.

These are only tested, most of them against a plain model in tests/model.tests:
- Reading contracts and replies, which includes telling a value's kind and when two are equal.
- That every contradiction and every unused field is found, and which examples count as having the
  same request.
- Looking a field up by its path, that different paths never look alike, `who_relies_on`, and that
  `who_would_break` names nobody who wouldn't break.
- The places and wording in a report.

test/large.stet runs 20,000 examples, an object of 200,000 fields and a list of 200,000 items. Each
takes about a second or less.

# contracts

Several teams call your service, and you can't tell which parts of a reply matter to them. With this
Stet package, each caller writes example requests and the reply fields that it needs. You replay
them through your own function, and learn who is broken, whose expectations contradict each other,
which fields nobody relies on, and who would break if a field changed.

## Using it

Add it to your program with `stet add PATH_TO_THIS_FOLDER team/contracts`.

```stet
import team/contracts { Contract }

// Each caller would normally keep this in a file of its own.
const billing = """
  \{"caller": "billing", "examples": [\{
    "name": "reads a total",
    "given": "order 7 exists",
    "request": \{"order": 7},
    "reply": \{"id": 7, "cents": \{"$kind": "integer"}}
  }]}
  """

data Shop { cents: Int }

// Returns a new state for a starting condition, or none for one that it doesn't know.
fn set_up(condition: Str) -> Shop? {
  if condition == "order 7 exists" { Shop { cents: 450 } } else { none }
}

// Takes the request's JSON, and returns the reply's.
fn respond(edit shop: Shop, _request: Str) -> Text {
  "\{\"id\": 7, \"cents\": {shop.cents}, \"fax\": null}"
}

fn main() -> u8 {
  report = contracts.verify([Contract.parse(billing)], set_up, respond)
  Console.print("{report}")
  for example in report.who_would_break("cents", :becomes("4.5")) {
    Console.print("A fraction of a cent would break {example}")
  }

  if report.passed() { 0 } else { 1 }
}
```

It prints:

    Passed: 1 of 1 example verified.

    Fields that nobody relies on:
      fax, in the reply to billing "reads a total"
    A fraction of a cent would break billing "reads a total"

`set_up` is called afresh for each example. Both functions may use ports, and may fail with any type
that's `Shown`, which fails just that example. A panic in either ends the run, with no report. To
have it fail just its example, call your code inside `tasks.isolated`.

demo/ has a larger program, with three callers' files and a report that has failures in it. Build it
with `stet build demo/main.stet -o tmp/demo`, and run tmp/demo.

## Writing a contract

A contract has a `caller` and its `examples`. Each example has a `name`, a `request`, which is any
JSON, and the `reply` that it needs. It may name a starting condition in `given`, which is otherwise
`"default"`. In `reply`, these go at any depth, and S stands for any of them:

| Write | To need |
|-|-|
| `7`, `"paid"`, `true`, `null` | That exact value. Numbers go by value, so 7.0 is 7 |
| `{"$kind": "string"}` | A `string`, `number`, `integer`, `boolean`, `object` or `list`, or `any` value |
| `{"id": S, "total": S}` | An object with these fields. It may have others |
| `{"note": {"$optional": S}}` | A field that may be missing, but has to be S if it's there |
| `{"$nullable": S}` | S or null |
| `{"$each": S, "$min": 1}` | A list whose items are all S. Without `$min`, an empty list passes too |
| `[S, S]` | A list of just these items, in this order |
| `{"$$ref": S}` | A field whose own name begins with `$`, here `$ref` |

`Contract.parse` fails with a `json.Error` on anything that it doesn't know, so a misspelled marker
can't go unchecked.

## Reading a report

| | |
|-|-|
| `passed()` | Whether there were examples, all were verified, and none contradicts another |
| `outcomes` | Each example's verdict: `verified`, `broken` with its mismatches, `unknown_condition`, `set_up_failed`, `provider_failed` or `not_json` |
| `failures_by_caller()` | The outcomes that aren't `verified`, by caller |
| `contradictions` | Each request and condition whose examples no reply could satisfy. Its `conflicts` are the places where they disagree |
| `unused` | A map from each field that a reply had and no contract mentions, to the first example whose reply had it |
| `who_relies_on(field)` | The examples that mention the field or anything beneath it |
| `who_would_break(field, change)` | The examples that wouldn't accept its being `:removed`, or a new value, as in `:becomes("null")` |

A field is named by its path, such as `customer.name`, `lines[].sku` or `headers["x.y"]`. A name is
quoted, as in `["$ref"]`, unless it's made of ASCII letters, digits, `_` and `-`. A list's items
share their fields, so `lines[0].sku` isn't one. Asking about a field that no contract or reply has
fails with `UnknownField`, so a typo isn't answered with "nobody".

## What's proved, and what's tested

The proofs start from contracts and replies that have been read. Those about `verify` are for a
provider that may answer or fail in any way, with an Int as its state. They all cover calls that
return, and don't rule out a panic.

| Proved | Where the proof stops |
|-|-|
| A reply has no mismatches exactly when it has what the example needs. | "What it needs" is `satisfies` in src/shape.stet. That shares its tests for a kind and for null with the code, and those are only tested. |
| Fields that an example doesn't name, at any depth, never make it fail. A required field that's missing, at any depth, always does. | That reading a reply keeps its fields and their names is only tested. |
| Every example is in the report. One whose starting condition isn't set up is never sent or verified. Every other is sent once, with the state that its own condition gave, and is verified exactly when the reply to that call can be read and has what it needs. | Which replies can be read, and which verdict a failure gets, are only tested. |
| A caller's failures are just its own examples that weren't verified. A report with any failure or contradiction doesn't pass. | Their order is only tested. |
| A field is listed as unused exactly when some reply had it, and no contract mentions it or anything beneath it. Different paths never look alike. | A reply is only read to 100 levels. That each field has the first example that had it is only tested. |
| The report has a contradiction for a request and a condition only if no reply could satisfy all their examples, and it names no other examples. | Which requests mean the same is only tested. |
| If no reply could satisfy them all, the report has a contradiction for them. | It supposes that each part of each example could be met by itself. That's only tested of contracts, and isn't so of a `$min` above 2^48. That every place is listed, with its path and everyone who expects something there, is only tested. |
| `who_would_break` names every example for which the change could spoil a reply, and only examples that mention the field. | That it leaves out one that mentions the field but wouldn't break is only tested. |
| `who_relies_on` names just the examples that mention the field. Both questions get an answer for every field that a contract mentions, if any new value can be read. | That an unused field gets "nobody", and a misspelled one `UnknownField`, is only tested. |

Reading contracts, requests and replies is only tested, and so is a report's wording:
- tests/model.tests compares the whole package with a plain model, on replies two levels deep. It
  has several callers, requests and conditions, and fields that become values, lists or objects.
- tests/spelling.tests tries names and strings that differ only in case, spaces, a `$` or an accent.
- tests/requests.tests checks what the provider is sent, and which requests count as the same.

test/large.stet runs 20,000 examples, an object of 200,000 fields and a list of 200,000 items that
two callers disagree about. Each takes about a second or less.

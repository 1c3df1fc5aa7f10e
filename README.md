# contracts

Several teams call your service, and you can't tell which parts of a reply matter to them. With this
Stet package, each caller writes example requests and the reply fields that it needs. You replay
them through your own function, and learn who is broken, whose expectations contradict each other,
which fields nobody relies on, and who would break if a field changed.

## Using it

In your program's folder, add the package with `stet add PATH_TO_THIS_FOLDER team/contracts`. To try
it in a new one, first run `stet new . tool empty`, and then save this as src/main.stet:

```stet
import team/contracts { Contract }

// Each caller would normally keep this in a file of its own.
const billing = """
  \{"caller": "billing", "examples": [\{
    "name": "reads a total",
    "given": "order 7 exists",
    "request": \{"order": 7},
    "reply": \{"id": 7, "cents": \{"$kind": "integer"}}
  }]}
  """

data Shop { cents: Int }

// Returns a new state for a starting condition, or none for one that it doesn't know.
fn set_up(condition: Str) -> Shop? {
  if condition == "order 7 exists" { Shop { cents: 450 } } else { none }
}

// Takes the request's JSON, and returns the reply's.
fn respond(edit shop: Shop, _request: Str) -> Text {
  "\{\"id\": 7, \"cents\": {shop.cents}, \"fax\": null}"
}

fn main() -> u8 {
  report = contracts.verify([Contract.parse(billing)], set_up, respond)
  Console.print("{report}")
  for example in report.who_would_break("cents", :becomes("4.5")) {
    Console.print("A fraction of a cent would break {example}")
  }

  if report.passed() { 0 } else { 1 }
}
```

Run it with `stet run src/main.stet`. It prints:

    Passed: 1 of 1 example verified.

    Fields that nobody relies on:
      fax, in the reply to billing "reads a total"
    A fraction of a cent would break billing "reads a total"

`set_up` is called afresh for each example. Both functions may use ports, and may fail with any type
that's `Shown`, which fails just that example. A panic in either ends the run, with no report. To
have it fail just its example, call your code inside `tasks.isolated`.

demo/ has a larger program, with four callers' files, several endpoints and a report that has
failures in it. Build it with `stet build demo/main.stet -o tmp/demo`, and run tmp/demo.

## Writing a contract

A contract has a `caller` and its `examples`. Each example has a `name`, a `request`, which is any
JSON, and the `reply` that it needs. It may name a starting condition in `given`, which is otherwise
`"default"`. In `reply`, these go at any depth, and S stands for any of them:

| Write | To need |
|-|-|
| `7`, `"paid"`, `true`, `null` | That exact value. Numbers go by value, so 7.0 is 7 |
| `{"$kind": "string"}` | A `string`, `number`, `integer`, `boolean`, `object` or `list`, or `any` value |
| `{"id": S, "total": S}` | An object with these fields. It may have others |
| `{"note": {"$optional": S}}` | A field that may be missing, but has to be S if it's there |
| `{"$nullable": S}` | S or null |
| `{"$each": S, "$min": 1}` | A list whose items are all S. Without `$min`, an empty list passes too |
| `[S, S]` | A list of just these items, in this order |
| `{"$$ref": S}` | A field whose own name begins with `$`, here `$ref` |

`Contract.parse` fails with a `json.Error` on anything that it doesn't know, so a misspelled marker
can't go unchecked. Printing the error gives the mistake's place, on one line:

    "examples[0].givn": isn't allowed here. Did you mean given?
    "examples[1].reply.customer.id": is repeated in its object

## Reading a report

| | |
|-|-|
| `passed()` | Whether some examples were run, all of those were verified, and no example contradicts another |
| `outcomes` | The verdict on each example that was run: `verified`, `broken` with its mismatches, `unknown_condition`, `set_up_failed`, `provider_failed` or `not_json`. It also has the example's `placement`, as below |
| `skipped` | How many examples weren't run, because you [chose other callers](#choosing-callers) |
| `failures_by_caller()` | The outcomes that aren't `verified`, by caller |
| `contradictions` | Each request and condition whose examples no reply could satisfy. Its `conflicts` are the places where they disagree |
| `unused` | A map from each field that a reply had and no contract mentions, to the first example whose reply had it |
| `unseen` | A map from each field that a verified example mentions and no reply had, to the first such example, in the order written |
| `who_relies_on(field)` | The examples that mention the field or anything beneath it |
| `who_would_break(field, change)` | The examples that wouldn't accept its being `:removed`, or a new value, as in `:becomes("null")` |

Where one example's mismatches differ only in their list positions, the text shows the first three,
and then a line such as `and 9,997 more at rows[].id`. It cuts a found value after 200 characters,
and adds `...`. The verdict has every mismatch whole.

An `unseen` field is optional, or is beneath an empty list or a null, so it doesn't fail the run.
But nothing tested it, and it may have been renamed or misspelled. The text ends with them:

    Fields that no reply had:
      note, mentioned by billing "pays"
      lines[].skew, mentioned by billing "pays"

A field is named by its path, such as `customer.name`, `lines[].sku` or `headers["x.y"]`. A name is
quoted, as in `["$ref"]`, unless it's made of ASCII letters, digits, `_` and `-`. A list's items
share their fields, so `lines[0].sku` isn't one. Asking about a field that no contract or reply has
fails with `UnknownField`, so a typo isn't answered with "nobody".

To ask about all of a list's items, end the path with `[]`, as in `tags[]`, or just `[]` if the
whole reply is a list. An example relies on them if it needs a list there, other than an exactly
empty one. A new value replaces every item, and `:removed` leaves the list empty. They're unknown
unless a contract or a reply has a list there. Items aren't fields, so they're never `unused` or
`unseen`.

## Endpoints

Replies from different endpoints share names such as `id` and `status`, so a caller who needs
`status` from orders would hide that nobody needs it from users. To tell them apart, verify with a
list of your endpoints' names and a router. Your callers' contracts don't change, and nor does any
verdict, any contradiction or whether the run passes.

```stet
// Takes the request's JSON, as `respond` gets it, and returns its endpoint's name or none.
fn route(request: Str) -> Text? {
  if json.parse(request).at("order").has_value() { "orders" } else { none }
}
```

Add that and `import json` to the program above, and make its report this way:

```stet
all = [Contract.parse(billing)]
report = contracts.verify_endpoints(all, ["orders", "health"], route, set_up, respond)
```

Its text is then:

    Passed: 1 of 1 example verified.

    Fields that nobody relies on at "orders":
      fax, in the reply to billing "reads a total"

    Endpoints that nobody calls:
      "health"

The router may use ports and fail, as the other two functions may. An example is *unplaced* if the
router names no endpoint, fails, or gives a name that isn't listed. It's still run and judged, and
the text lists it under `Examples with no endpoint:` with the reason. Since it could belong
anywhere, the examples that *count at* an endpoint are those placed there and all the unplaced ones.

So one unplaced example keeps every endpoint from being called unused. If a request is meant to
match no route, you can give it an endpoint of its own to keep it placed, as the demo does with `"no
route"`.

| | |
|-|-|
| An outcome's `placement` | `at(endpoint)`, or why it's unplaced: `no_route`, `router_failed(reason)` or `unlisted(name)`. Without endpoints it's `not_asked` |
| `unused_at` | A map like `unused` for each endpoint, in the list's order. It has the fields that replies to the examples placed there had, and that no example counting there mentions |
| `unused_endpoints` | The endpoints at which no example counts, in the list's order |
| `unseen_at` | A map like `unseen` for each endpoint, in the list's order, going by just the examples placed there and their replies. Each has its own section in the text |
| `unseen_unplaced` | A map like `unseen` for just what unplaced examples mention, going by every reply. It's the text's last section |
| `who_calls(endpoint)` | The examples that count there |
| `who_relies_on_at(endpoint, field)`, `who_would_break_at(endpoint, field, change)` | The answers above, over just the examples that count there |

Asking about an endpoint that isn't listed fails with `UnknownEndpoint`. A field is an
`UnknownField` at an endpoint if no example counting there mentions it, and no reply to one placed
there had it. A list's items are unknown there if none of those has the list. The error has that
`endpoint`, and its message names it. `unused`, `unseen` and the questions without an endpoint still
cover the whole service.

## Choosing callers

While you mend one caller's failure, you can name that caller and run its examples alone:

```stet
report = contracts.verify_callers(all, ["billing"], set_up, respond)
```

With endpoints, write:

```stet
endpoints: List<Text> = ["orders", "health"]
report = contracts.verify_callers_with_endpoints(all, ["billing"], endpoints, route, set_up, respond)
```

Those callers' examples are run from all of their contracts, in the contracts' order. The others are
*skipped*: no condition is set up for them, their requests aren't answered, and they have no
outcomes. `report.skipped` is their number, and if there are any, the text's first line ends with it:

    Passed: 2 of 2 examples verified, 1,200 skipped.

Names are compared exactly, and repeating one changes nothing. If one is no contract's caller, the
call fails before anything is run, with an `UnknownCaller` whose `caller` is the first such name. An
empty list skips every example. Skipping doesn't fail a run, but one with no outcomes doesn't pass.

Pass in everyone's contracts, since what a skipped example expects still counts:
- A field that it mentions isn't unused, and the questions still name it. The unused fields come
  from just the replies that this run got, so a full run may find more.
- A contradiction is still reported and still fails the run, even one between two skipped callers.
- The router is still asked about it, so it counts at the same endpoints as in a full run.

## Limits

- There's no shape for an object that's keyed by ids. You can need `{"$kind": "object"}`, but the
  fields inside it are then called unused, unless a caller names them.
- With endpoints, the text leaves out an unused field that only unplaced examples' replies had. It's
  still in `unused`.
- If a reply repeats a name, its last value counts.
- `450.0` is an integer, though some callers' decoders refuse it.
- An empty reply isn't JSON, so a provider has to answer a delete with something such as `null`.
- Each question goes through the examples again, so asking about every field of a very large service
  is slow.
- The control characters U+007F to U+009F, and U+2028, reach the text unescaped in quoted names and
  values.

## What's proved, and what's only tested

The package makes three promises, and all three are proved.

1. **An extra field in a reply never breaks a caller, and a missing required one always does.** That
   holds at any depth.
2. **A field is listed as unused only if no contract mentions it or anything beneath it.** That
   covers examples that failed, were skipped or couldn't be run. At an endpoint, it goes by the
   examples that count there.
3. **An example whose starting condition can't be set up never counts as verified.** That holds
   whether you run every caller or choose some.

The proofs begin once the JSON has been read. Reading contracts, requests and replies is only
tested, including which replies can be read, which values and requests count as the same, and
whether a value is null or of a given kind. The proofs also end at the report's data. Its text is
only tested, and so are the words of every error and the place that a refusal gives. So is the order
of outcomes, failures, fields and answers, and which example an unused or unseen field names.

The proofs are for a provider and a router that may answer or fail in any way, with an Int as the
provider's state. They don't rule out a panic. The rest of this section says what else they cover.
The laws are in proved.stet, and the other claims are beside the code in src/.

### Verdicts

It's proved that:
- A reply has no mismatches exactly when it has what the example needs, as `satisfies` in
  src/shape.stet defines it.
- In a full run, every example has an outcome. One whose condition is set up is sent once, with the
  state that its own condition gave, and no other is sent. It's verified exactly when that reply can
  be read and has what it needs.
- A caller's failures are just its own examples that were run and not verified. A report with a
  failure or a contradiction doesn't pass.

Which mismatches a broken example lists, and which verdict a failure gets, are only tested.

### Contradictions

It's proved that:
- A contradiction is reported only if no reply could satisfy all the examples for that request and
  condition, and it names no other examples.
- If no reply could satisfy them all, a contradiction is reported, so long as each part of each
  example could be met by itself. (A `$min` above 2^48 can't be.)

It's only tested that a contract's parts can be met by themselves, and that a contradiction lists
every place in dispute and everyone who expects something there.

### Unused and unseen fields

It's proved that, in a full run:
- A field is in `unused` exactly when a reply had it in its first 100 levels, and no contract
  mentions it or anything beneath it. Different paths are never written alike.
- A field that a verified example mentions and no reply had is in `unseen`.

It's only tested that nothing else is in `unseen`.

### Questions

It's proved, of fields and of a list's items alike, that:
- `who_relies_on` names just the examples that mention the path.
- `who_would_break` names every example that the change could break, and none that doesn't mention
  the path.
- Both answer for every path that a contract mentions, unless the new value can't be read.

It's only tested that `who_would_break` leaves out an example that mentions the path but wouldn't
break, and that two examples with the same caller and name are both given. For a path that nobody
mentions, whether you get "nobody" or `UnknownField` is only tested too.

### Endpoints

All of the above is proved whatever the router says. It's also proved that, in a full run:
- The router is asked once about each example's request. The example is placed exactly when the
  router names a listed endpoint, and otherwise its outcome says why not.
- A field is unused at an endpoint exactly when a reply to an example placed there had it, and no
  example counting there mentions it or anything beneath it.
- A field that a verified example mentions is in `unseen_at` where it's placed, if no reply there
  had it. If the example is unplaced and no reply had the field, it's in `unseen_unplaced`.
- An endpoint is unused exactly when it's listed and no example counts there.
- `who_calls` names just the examples that count at the endpoint, and the other two questions keep
  their rules over those examples. All three fail with `UnknownEndpoint` exactly when it isn't
  listed.

It's only tested that nothing else is in `unseen_at` or `unseen_unplaced`, and that verdicts and
conflicts are the very same as without endpoints. They may differ if your router changes what your
provider reads.

### Choosing callers

It's proved that:
- The call fails exactly when a name is no contract's caller, and then neither the router nor the
  provider has been asked anything.
- Just the chosen callers' examples have outcomes, and `skipped` counts all the others.
- The provider is only given chosen examples' conditions and requests, and no more of either than
  there are outcomes.
- A chosen example is verified only if its condition was set up, and some reply to the same request
  had what it needs.
- Skipped examples still count for contradictions, for the questions and for unused fields. No field
  or endpoint is called unused where an example that counts there relies on it.

These are only tested in such a run:
- An example is judged as in a full run, by the reply under its own condition, and is verified
  whenever that reply is good. A provider that keeps state between examples may reply differently.
- `UnknownCaller` has the first name that's unknown. That's proved only of the helper that checks
  the names.
- The report has the endpoints that you listed, and each example counts where the router says.
- Each unused field came from a reply, each endpoint lists all of its own, and the unseen fields are
  the right ones.

### The tests

`stet prove --thorough` checks the proofs, and `stet test --thorough --scripts` runs the tests.
These are the main ones:
- tests/model.tests is a plain model of the package, and tests/drawing.tests draws cases for it,
  with replies two levels deep. tests/model_shapes.tests compares the two on fields that become
  values, lists or objects. tests/model_runs.tests compares them on runs with several requests,
  conditions and endpoints, and on runs that choose callers.
- tests/flooding.tests checks the text's mismatches on drawn tables, and tests/refusals.tests checks
  the places of drawn mistakes in contracts.
- tests/spelling.tests tries names and strings that differ only in case, spaces, a `$` or an accent.
- tests/requests.tests checks what the provider is sent, and which requests count as the same.
- test/large.stet runs 20,000 examples, an object of 200,000 fields, a list of 200,000 items that
  two callers disagree about, a field that's renamed in 2,000,000 rows, a repeat after 200,000
  names, 21,000 examples over 1,000 endpoints, and a choice of half of 50,000 callers. Each takes a
  few seconds or less.

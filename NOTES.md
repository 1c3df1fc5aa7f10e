# Notes

## Rules that must always hold
1. An extra field in a reply never breaks a caller, however deep it is and whatever it holds.
2. A missing field that a caller requires always breaks that caller, and so does a wrong value.
3. Nothing is called unused while an example could rely on it, even one that failed, was skipped or
   couldn't be run. A field is unused only if no contract mentions it or anything beneath it. At an
   endpoint, that goes by the examples placed there and all the unplaced ones, and the endpoint
   itself is unused only if there are none of those.
4. An example whose starting condition can't be set up never counts as verified.
5. Expectations are called contradictory exactly when no reply could meet them all, not even one
   with a null, a missing field or an empty list.
6. When I ask who would break if a field or a list's items changed, in the whole service or at an
   endpoint, nobody who would break is left out.
7. Naming endpoints never changes a verdict, a contradiction or whether the run passes, and choosing
   callers never changes the verdict on an example that's run.
8. A skipped example never has its condition set up or its request answered, and never counts as
   verified. A run that skipped anything says so.
9. A field that a verified example mentions and no reply had never goes unreported.
10. Every mismatch is either shown or counted in the text.

## Other rules

### Contracts and replies
- A contract's file may nest 100 levels deep. A reply may nest to any depth, but its fields below
  100 levels aren't listed as unused.
- A reply may begin with a byte order mark. One of 1 GiB or more is `not_json`.
- A `given` or a `$min` that's null counts as left out. `$min` is written as an integer, so 1.0 is
  refused.
- A contract is refused if it repeats a name in an object, or gives two examples the same name.
- A contract is refused if it needs a field whose name has U+FFFD or half a surrogate pair in it.
  In a reply's names those are all read as U+FFFD, so they can't be told apart. It's also refused
  for half a pair in its caller, an example's name or a condition.
- A refusal's place has the names as the contract's file has them, joined by dots, with any markers
  on the way. A repeat is the first in the file. Text that isn't JSON has no such place, and a
  syntax error gives its byte. As in any `json.Error`, a name is cut after 100 bytes, a place of
  over about 250 bytes skips to its last name, and a control character is replaced or escaped.
- Strings and names, including those of endpoints, are compared character by character, so case,
  spaces and accents all count.
- A caller may have several contracts, and its failures are listed together. A contract may have no
  examples. Two contracts of one caller may use the same example name, and each example counts by
  itself.

### Running the examples
- Requests are the same if their JSON means the same, whatever its spacing, order of names or
  spelling of numbers. The provider gets each as it was written, less the whitespace between its
  parts. But a request that's just a string may have its escapes respelled, as `"A"` for `"\u0041"`.
- The router is asked once for each example, just before its condition is set up, and so even if
  that fails. A skipped example is asked about in its turn.
- An endpoint that's listed twice counts once, in its first place. The list may be empty, and then
  every example is unplaced.

### What a report finds
- A broken example has a mismatch for every place that's wrong. But if a list that's written out
  has the wrong length, that's its only mismatch, and its items aren't compared.
- A conflict lists every example for that request that expects something at that place, even
  one that agrees with each of the others. Nothing beneath that place is reported until it's mended.
- Needing `{"$kind": "object"}`, `"list"` or `"any"` mentions that field, and no field inside it.
- The fields inside an unused field are listed too.
- Any reply in JSON has its fields, even one that broke its example, and a field that's null counts
  as had. If one item of a list has or mentions a field, that counts for all of its items.

### Questions
- Answers are in the contracts' order.
- A question checks its endpoint first, then any new value, and then its field. A report that was
  made without endpoints knows none.
- `who_would_break` goes by the contracts alone. So it names an example that was skipped or couldn't
  be run, and one that needs the field only when an optional parent is there or a list has items.
- Needing `{"$kind": "list"}` relies on that list's items, though no change to them breaks it.
- A field that only a skipped example's reply would have had, and that no contract mentions, is an
  `UnknownField` in that run.

### The text
- After its first line come the failures, the contradictions, the unused fields, the endpoints that
  nobody calls, the unplaced examples (even skipped ones) and the fields that no reply had. An empty
  section is left out. Among the failures, a placed example's heading ends with its endpoint.
- Only a report's text shortens mismatches. Printing one by itself, or a verdict's `problems()`,
  gives each one whole. The 200 characters are code points of the value's JSON in its normal form,
  with its quotes and escapes. An expected value and a contradiction are never shortened.
- It escapes line breaks and other control characters in a caller's name and in the provider's and
  the router's failures. The report's data has them as they were.

# Notes

## Open questions
None.

## Rules that must always hold
1. An extra field in a reply never breaks a caller, however deep it is and whatever it holds.
2. A missing field that a caller requires always breaks that caller, and so does a wrong value.
3. A field is listed as unused only if no contract mentions it or anything beneath it, even a
   contract whose examples failed, were skipped or couldn't be run. In an endpoint's map, that goes
   by the examples that count there: those placed there, and all the unplaced ones.
4. An example whose starting condition can't be set up never counts as verified.
5. Expectations are called contradictory exactly when no reply could meet them all.
6. When I ask who would break if a field changed, nobody who would break is left out.
7. A field or an endpoint is never called unused while an example that could belong to that endpoint
   relies on it.
8. When I ask who would break at an endpoint, nobody there who would break is left out.
9. Naming endpoints never changes a verdict, a contradiction or whether the run passes.
10. A skipped example never has its condition set up or its request answered, and never counts as
    verified.
11. An example that's run is judged just as it would be in a full run.
12. A run that skipped anything says so.
13. A field that a verified example mentions and no reply had never goes unreported.
14. Every mismatch is either shown or counted in the text.
15. When I ask who would break if a list's items changed, nobody who would break is left out.

## Other rules
- A contract's file may nest 100 levels deep. A reply may nest to any depth, but its fields below
  100 levels aren't listed as unused.
- A reply may begin with a byte order mark. One of 1 GiB or more is `not_json`.
- A `given` or a `$min` that's null counts as left out. `$min` is written as an integer, so 1.0 is
  refused.
- A broken example has a mismatch for every place that's wrong. But if a list that's written out
  has the wrong length, that's its only mismatch, and its items aren't compared.
- Only a report's text shortens mismatches. Printing one by itself, or a verdict's `problems()`,
  gives each one whole. The 200 characters are code points of the value's JSON in its normal form,
  with its quotes and escapes. An expected value and a contradiction are never shortened.
- If a reply repeats a name, its last value counts. A contract that repeats one is refused, and so
  is one that gives two examples the same name.
- A refusal's place has the names as the contract's file has them, joined by dots, with any markers
  on the way. A repeat is the first in the file. Text that isn't JSON has no such place, and a
  syntax error gives its byte. As in any `json.Error`, a name is cut after 100 bytes, a place of
  over about 250 bytes skips to its last name, and a control character is replaced or escaped.
- Names and strings are compared character by character, so case, spaces and accents all count.
- A contract is refused if it needs a field whose name has U+FFFD or half a surrogate pair in it.
  In a reply's names those are all read as U+FFFD, so they can't be told apart. It's also refused
  for half a pair in its caller, an example's name or a condition.
- A caller may have several contracts, and its failures are listed together. A contract may have no
  examples. Two contracts of one caller may use the same example name, and each example counts by
  itself.
- Needing `{"$kind": "object"}`, `"list"` or `"any"` mentions that field, and none inside it.
- The fields inside an unused field are listed too. All the items of a list share their fields, so
  mentioning `sku` in one item mentions `lines[].sku`.
- Requests are the same if their JSON means the same, whatever its spacing, order of names or
  spelling of numbers. The provider gets each as it was written, less the whitespace between its
  parts. But a request that's just a string may have its escapes respelled, as `"A"` for `"\u0041"`.
- Only examples with the same request and the same condition can contradict each other.
- A conflict lists every example for that request that expects something at that place, even
  one that agrees with each of the others. Nothing beneath that place is reported until it's mended.
- Expectations that a null, a missing field or an empty list would reconcile aren't contradictory.
- `who_would_break` goes by the contracts alone. So it names an example that was skipped or couldn't
  be run, and one that needs the field only when an optional parent is there or a list has items.
- Needing `{"$kind": "list"}` relies on that list's items, though no change to them breaks it.
- A report's text escapes line breaks and other control characters in a caller's name and in the
  provider's and the router's failures. Its data has them as they were.
- The router is asked once for each example, just before its condition is set up, and so even if
  that fails. A skipped example is asked about in its turn. The router is given the request as the
  provider gets it, and isn't asked at all if a chosen caller is unknown.
- Endpoints' names are compared exactly. One that's listed twice counts once, in its first place.
  The list may be empty, and then every example is unplaced.
- The reply to an unplaced example adds fields to the map for the whole service, and to no
  endpoint's. So with endpoints, the text doesn't show a field that only such replies had.
- Answers to questions are in the contracts' order.
- A question checks its endpoint first, then any new value, and then its field. A report that was
  made without endpoints knows none.
- With endpoints, a placed example's heading among the failures ends with its endpoint. The section
  on unused fields gives way to one for each endpoint, then the endpoints that nobody calls, and
  then the unplaced examples with their reasons. An empty section is left out.
- Any reply in JSON has its fields, even one that broke its example, and a field that's null counts
  as had. All the items of a list share their fields here too, so one item's having it is enough.
- A skipped example that's unplaced is listed in the text with the other unplaced ones, since it
  counts at every endpoint too.
- A field that only a skipped example's reply would have had, and that no contract mentions, is an
  `UnknownField` in that run.

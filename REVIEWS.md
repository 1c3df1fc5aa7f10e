# Reviews

## 2027-01-06, at 9001b87

**No bug found.**

### What I tried
All of it went through a throwaway program that adds the package as README.md says.
- README.md's samples, which build and print what it shows.
- 30,000 random sets of contracts against a model of my own, with replies four levels deep, odd field
  names, failing conditions and routers, and all four ways to verify. Verdicts, requests sent,
  contradictions, unused fields and endpoints, who relies on a field, who would break, and the
  text's first line all agreed.
- Markers that are null, misplaced or escaped, huge exponents, half surrogate pairs, repeated names,
  byte order marks, contracts on both sides of the depth limit, and bad JSON 300 levels down.
- A provider and a router that fail with several types, an isolated panic, and a `unique` state.
- 100,000 examples in one contract, 20,000 callers of one request, a reply of a million rows and
  one of 50 MB. Each took about 2 s or less.

### For the owner to decide
I saw each of these. None breaks a written rule, but each could hurt a user.
1. **A field inside `{"$kind": "object"}` is called unused.** A caller needs
   `{"m": {"$kind": "object"}}`, and the reply is `{"m": {"u1": {"n": 1}}}`. Then `m.u1` and `m.u1.n`
   are listed as unused, and removing `m.u1.n` breaks nobody. A caller that reads a map keyed by ids
   has no way to say what it needs of each entry. With 50,000 entries of ten fields, the text is
   20 MB.
2. **A contradiction between two skipped callers fails a chosen run.** Choose a, whose one example
   is verified, while b needs `1` and c needs `2` of another request. The text begins `Failed: 1 of 1
   example verified, 2 skipped.` The ticket says that the report is "for the run that was made", and
   a can't get a pass by mending its own examples. This is the first open question in NOTES.md.
3. **With endpoints, the text leaves out an unused field that only unplaced examples' replies had.**
   One unplaced example needs `{"a": 1}` and gets `{"a": 1, "c": 1}`. The text doesn't show `c`, though
   `unused` has it. NOTES.md says so, and README.md doesn't.
4. **A reply that repeats a name can pass for a caller that it would break.** `{"id": "x", "id": 7}`
   is verified against `{"id": 7}`, with no warning. A caller whose parser takes the first value, or
   refuses repeats, would fail on it.
5. **A mistake in a contract can be hard to find.** A repeated name fails with just `has a duplicate
   key in an object`, and no path or offset. Printing other errors hides the fields' names, as in
   `"examples[0].reply.*.*.$kind": must be…`. The error's `public_message()` has those, which
   README.md doesn't mention.
6. **Asking about every field is slow on a very large service.** With 20,000 examples of 20 fields
   each, verifying took 0.4 s. Asking `who_relies_on` and `who_would_break` about each of the 1,000
   fields then took 61 s. With 2,000 examples it took 6 s.
7. **Some control characters reach the text unescaped.** U+009B, which some terminals obey, and the
   line separator U+2028 are printed as they are in an example's name and in a reply's string. Those
   below U+0020 are escaped.

### What's called proved
In a scratch copy, each of these slips left all 141 claims proved. README.md now calls both jobs
only tested.
- `verify_callers_with_endpoints` lists the callers' names as its endpoints, and asks the router
  about an empty request. README.md had said that the rules for the questions hold unchanged in a
  chosen run, which took in those at an endpoint.
- The examples are run in reverse. README.md had called the order of a chosen run's outcomes proved.

## 2027-01-06, at 055b5fc

**No bug found.** This review looked where the one above didn't, and didn't go over what's called
proved.

### What I tried
All of it went through throwaway programs that add the package.
- 60,000 random cases about how JSON is spelled, against Python's reader with exact fractions.
  Numbers had odd exponents and padding, and strings had mixed escapes. I compared exact values,
  which numbers are integers, which requests count as the same, and what the provider is sent. All
  agreed, except for 12 contracts that were refused as repeating a name. Their requests had two
  names that differed only in half a surrogate pair or U+FFFD, which no real caller is likely to send.
- The same contract twice, a contract as a reply, markers inside a request, two contracts in one
  file, and replies that are empty, HTML, several JSON values or have a NaN.
- A contract parsed at build time, and verifying inside a test, in a release, in `tasks.isolated`
  and under a deadline that passes midway. Four tasks verified at once, with contracts up to the
  deepest allowed, and four asked questions of one report.
- An extra field five million levels deep, a number of five million digits, a million repeats of a
  name, a tree of 780,000 different fields, 100,000 optional fields, and 100 requests of 1 MB. Each
  took under 2 s. Memory was the same for 1,000 replies of 110 KB as for one.
- A list of 20,000 items written out, with 20,000 other examples for that same request, took 29 s.
  With 2,000 of each it took 0.2 s, so I don't count it.

### For the owner to decide
I saw each of these. None breaks a written rule, but each could hurt a user.

8. **An expectation that no reply ever tested passes without a word.** A caller needs
   `{"lines": {"$each": {"skew": "x"}}}`, misspelling `sku`, and the reply is `{"lines": []}`. The
   whole text is `Passed: 1 of 1 example verified.` It's the same beneath a `$nullable` that's null.
   With `{"note": {"$optional": {"$kind": "string"}}}` and the reply `{"notes": 5}`, it passes and
   `notes` is called unused. You chose to let an empty list pass, but nothing lists the fields that
   contracts mention and no reply had, so a typo or a renamed optional field can go unnoticed.
9. **A caller can't need an integer that's written as one.** `{"cents": 450.0}` is verified against
   `{"cents": {"$kind": "integer"}}`, and `who_would_break` names nobody for `450.0`, or for
   `9223372036854775808`. Go's `encoding/json` refuses `450.0` for an `int`, so a provider that
   switches to floats would break that caller and still pass. README.md says that 7.0 is 7.
10. **I can't ask about a list's items, or the reply as a whole.** A caller needs
    `{"tags": {"$each": {"$kind": "string"}}}`. Asking about `tags[]` fails with `no contract or
    reply has the field tags[]`, though the text names a conflict by that very path. I can ask about
    `tags` becoming `[1]`, but that also names anyone who only needs two items. If the whole reply is
    a list of strings, there's nothing that I can ask.
11. **One renamed field in a long list floods the report.** An example needs `{"$each": {"id": 1}}`,
    and the reply has 10,000 rows of `{"ID": 1}`. The text has a line for each row. With 200 such
    examples it's 88 MB, and the run takes 700 MB. A wrong value is also printed whole, so a string of
    5 MB makes a line of 5 MB. NOTES.md says that every wrong place is listed.
12. **A reply with no body can't be verified.** An empty reply is `not_json`, even if the example
    needs just `{"$kind": "any"}`. So a provider has to answer a delete or a ping with some JSON, such
    as `null`, which README.md doesn't mention.

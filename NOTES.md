# Notes

## Open questions
- **Is `id` in one request's reply the same field as `id` in another's?** The package can't tell
  which requests go to the same endpoint, so it takes them to be the same. That errs on the safe
  side: a field is never called unused while any contract mentions its path. To get a map for one
  endpoint, verify only that endpoint's contracts.
- **Does an empty list satisfy "a list of this shape"?** Here it does, unless the caller asks for
  a least number of items.
- **When do two expectations contradict each other?** Here, only when they're for the same request
  under the same starting condition, since a provider may rightly answer any others differently.

## Rules that must always hold
1. An extra field in a reply never breaks a caller, however deep it is and whatever it holds.
2. A missing field that a caller requires always breaks that caller, and so does a wrong value.
3. A field is listed as unused only if no contract mentions it or anything beneath it, even a
   contract whose examples failed or couldn't be run.
4. An example whose starting condition can't be set up never counts as verified.
5. Expectations are called contradictory exactly when no reply could meet them all.
6. When I ask who would break if a field changed, nobody who would break is left out.

// Checks the names of the callers whose examples are to be run.

import json
import ./contract { Contract }

// No contract has this caller. It's probably misspelled, and a run that went ahead could pass
// without the examples that were meant.
pub data UnknownCaller { caller: Text }

pub UnknownCaller is Shown {
  fn text(self) -> Text { "no contract has the caller {json.quote(@caller)}" }
}

// Fails with the first name that's no contract's caller.
pub fn choose(names: [Text], contracts: [Contract]) -> Set<Text> fails UnknownCaller {
  known = Set.of(contracts.map(each => each.caller))
  for name in names {
    if not known.has(name) { fail UnknownCaller { caller: name } }
  }

  Set.of(names)
}

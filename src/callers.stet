// Checks the names of the callers whose examples are to be run.

import json
import ./contract { Contract }

// No contract has this caller. It's probably misspelled, and a run that went ahead could pass
// without the examples that were meant.
pub data UnknownCaller { caller: Text }

pub UnknownCaller is Shown {
  fn text(self) -> Text { "no contract has the caller {json.quote(@caller)}" }
}

// Fails with the first name that's no contract's caller.
pub fn choose(names: [Text], contracts: [Contract]) -> Set<Text> fails UnknownCaller {
  claim succeeds == every name in names { is_caller(name, contracts) }
  claim if succeeds {
    every name: Text { result.has(name) == names.has(name) }
  }

  claim if fails UnknownCaller(e) {
    any i, name in names {
      name == e.caller
        and not is_caller(name, contracts)
        and every earlier in names[..i] { is_caller(earlier, contracts) }
    }
  }

  known = Set.of(contracts.map(each => each.caller))
  for name in names {
    if not known.has(name) { fail UnknownCaller { caller: name } }
  }

  Set.of(names)
}

pub spec fn is_caller(name: Str, contracts: [Contract]) -> Bool {
  any each in contracts { each.caller == name }
}

// Compares the package with the model, where every caller makes the same request.

import contracts { Change, Contract }
import ./drawing { Caller, Level, any_value, containers, pick, position_of, world }
import ./helpers { contract, verify_reply }
import ./model { Atom, Doc, Want, accepts }

fn contracts_for(wants: [Want]) -> List<Contract> {
  List.filled_by(wants.size, i => contract("{i}", wants[i].json()))
}

test "verdicts and unused fields agree with the model" (
  levels: [Level; 2],
  callers: [Caller; 3],
  is_accepted: Bool,
  number: u16,
) {
  wants = callers.map(caller => caller.want(levels))
  reply = pick(world(levels), wants[0], is_accepted, number)
  report = verify_reply(contracts_for(wants), reply.json())
  expect report.outcomes.map(outcome => outcome.verdict is :verified)
    == wants.map(want => accepts(want, reply))

  mentioned = wants.flat_map(want => want.fields())
  unused = reply.fields().filter(field => not mentioned.any(each => each.starts_with(field)))
  expect Set.of(report.unused.keys()) == Set.of(unused)
}

test "there's a contradiction exactly when no reply suits everyone" (
  levels: [Level; 2],
  callers: [Caller; 3],
) {
  wants = callers.map(caller => caller.want(levels))
  expect verify_reply(contracts_for(wants), "null").contradictions.is_empty()
    == world(levels).any(doc => wants.all(want => accepts(want, doc)))
}

test "a caller would break exactly when the change spoils some reply that suited it" (
  levels: [Level; 2],
  caller: Caller,
  atom: Atom?,
) {
  want = caller.want(levels)
  report = verify_reply(contracts_for([want]), "null")
  suitable = world(levels).filter(doc => accepts(want, doc))
  replacement = atom.map(each => Doc.atom(each))
  change: Change = if replacement is some(doc) { :becomes(doc.json()) } else { :removed }
  for field in want.fields() {
    expect report.who_relies_on(field).size == 1
    expect report.who_would_break(field, change).is_empty()
      == suitable.all(doc => accepts(want, doc.changed(field, replacement)))
  }
}

test "just those callers are named whom a new list or object would break" (
  levels: [Level; 2],
  callers: [Caller; 3],
  new_level: Level,
  numbers: [u16; 3],
) {
  wants = callers.map(caller => caller.want(levels))
  report = verify_reply(contracts_for(wants), "null")
  docs = world(levels)
  suitable = wants.map(want => docs.filter(doc => accepts(want, doc)))

  // The first two are like what an outer field holds now, so that some callers accept them.
  replacements = [
    pick(containers(levels[1..]), any_value, false, numbers[0]),
    pick(containers(levels[1..]), any_value, false, numbers[1]),
    pick(containers([new_level, levels[1]]), any_value, false, numbers[2]),
  ]

  positions = List.filled_by(wants.size, i => i)
  for field in Set.of(wants.flat_map(want => want.fields())) {
    expect report.who_relies_on(field).map(position_of)
      == positions.filter(i => wants[i].fields().has(field))
    for doc in replacements {
      expect report.who_would_break(field, :becomes(doc.json())).map(position_of)
        == positions.filter(
          i => suitable[i].any(before => not accepts(wants[i], before.changed(field, doc)))
        )
    }
  }
}

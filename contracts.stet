// Verifies a provider against example exchanges that its callers have written, checking only the
// parts of each reply that the caller uses. README.md has the notation for contracts.

pub module

import ./src/callers { choose }
import ./src/contract
import ./src/contradictions
import ./src/matching
import ./src/path { Step }
import ./src/placement { place }
import ./src/replay
import ./src/report
import ./src/turn { Turn }
import ./src/usage
import ./src/value

pub type Change = report.Change
pub type Conflict = contradictions.Conflict
pub type Contract = contract.Contract
pub type Contradiction = contradictions.Contradiction
pub type ExampleId = contract.ExampleId
pub type Expectation = contradictions.Expectation
pub type Mismatch = matching.Mismatch
pub type Outcome = report.Outcome
pub type Placement = placement.Placement
pub type Report = report.Report
pub type UnknownCaller = callers.UnknownCaller
pub type UnknownEndpoint = report.UnknownEndpoint
pub type UnknownField = report.UnknownField
pub type Verdict = replay.Verdict

// Replays every example, in order, and reports on all of them.
//
// `set_up` is given the name of a starting condition, and returns a new state for it, or none if it
// doesn't know that name. It's called again for each example, so that one can't affect the next.
// `respond` is given that state and the request's JSON, and returns the reply's JSON. If either of
// them fails, that example isn't verified, and the others still run.
pub fn verify<State: Owned, E: Shown>(
  contracts: [Contract],
  set_up: fn(Str) -> State? fails E,
  respond: fn(edit State, Str) -> Text fails E,
) -> Report {
  replay_all(contracts, _ => true, none, _ => none, set_up, respond)
}

// Does what `verify` does, and also reports on each of the provider's endpoints.
//
// `route` is given a request's JSON, as `respond` gets it, and returns the name of its endpoint, or
// none. It's asked once for each example, before `set_up`. If it returns none, fails or gives a
// name that isn't in `endpoints`, the example is unplaced. It's still run and judged, and since it
// could belong anywhere, it counts at every endpoint.
pub fn verify_endpoints<State: Owned, E: Shown>(
  contracts: [Contract],
  endpoints: [Text],
  route: fn(Str) -> Text? fails E,
  set_up: fn(Str) -> State? fails E,
  respond: fn(edit State, Str) -> Text fails E,
) -> Report {
  replay_all(contracts, _ => true, Set.of(endpoints), route, set_up, respond)
}

// Does what `verify` does, but runs only the examples of the callers that are named. If a name is
// no contract's caller, it fails before anything is run.
//
// The other examples are skipped, and have no outcomes. What they expect still counts, for
// contradictions, for unused fields and in the answers to questions.
pub fn verify_callers<State: Owned, E: Shown>(
  contracts: [Contract],
  names: [Text],
  set_up: fn(Str) -> State? fails E,
  respond: fn(edit State, Str) -> Text fails E,
) -> Report fails UnknownCaller {
  chosen = choose(names, contracts)
  replay_all(contracts, caller => chosen.has(caller), none, _ => none, set_up, respond)
}

// Does what `verify_endpoints` does, but chooses callers as `verify_callers` does.
//
// `route` is still asked about a skipped example, so that it counts where it would in a full run.
pub fn verify_callers_with_endpoints<State: Owned, E: Shown>(
  contracts: [Contract],
  names: [Text],
  endpoints: [Text],
  route: fn(Str) -> Text? fails E,
  set_up: fn(Str) -> State? fails E,
  respond: fn(edit State, Str) -> Text fails E,
) -> Report fails UnknownCaller {
  chosen = choose(names, contracts)
  replay_all(contracts, caller => chosen.has(caller), Set.of(endpoints), route, set_up, respond)
}

// If `endpoints` is none, `route` is never asked.
fn replay_all<State: Owned, E: Shown>(
  contracts: [Contract],
  is_chosen: fn(Str) -> Bool,
  take endpoints: Set<Text>?,
  route: fn(Str) -> Text? fails E,
  set_up: fn(Str) -> State? fails E,
  respond: fn(edit State, Str) -> Text fails E,
) -> Report {
  examples = contract.all_examples(contracts)
  contradictory = contradictions.find(examples)

  var turns = List<Turn>(), sightings = usage.Sightings.new()
  var sightings_at = Map.of(endpoints?.keys() else [], name => (copy name, usage.Sightings.new()))
  turns.reserve(examples.size)

  // The report's outcomes are made from the turns afterward, so the proof keeps a list of its own.
  spec var outcomes: [Outcome] = []
  spec all = examples
  for at, each in take examples {
    // Each example so far has had its turn, and just the chosen ones have outcomes.
    invariant turns.size == at and outcomes.size <= at
    invariant every i, turn in turns { identical(turn.example.value, all[i]) }
    invariant identical(outcomes, report.outcomes_of(turns))
    invariant outcomes.map(outcome => outcome.example)
      == all[..at].filter(other => is_chosen(other.id.caller)).map(other => other.id)
    invariant outcomes.size == all[..at].filter(other => is_chosen(other.id.caller)).size
    invariant if outcomes.size == at {
      every i, outcome in outcomes {
        outcome.placement == turns[i].placement and some(outcome.verdict) == turns[i].verdict
      }
    }

    // Each verdict came from replaying that example, and each placement from asking the router.
    invariant replay.replay.calls.size == outcomes.size
    invariant every i, call in replay.replay.calls { call.result?.verdict == outcomes[i].verdict }
    invariant every outcome in outcomes {
      any replay.replay(example, _, _) returned run {
        example.id == outcome.example and run.verdict == outcome.verdict
      }
    }

    invariant place.calls.size == if endpoints is none { 0 } else { at }
    invariant every i, call in place.calls { call.result == turns[i].placement }

    // The fields that have been seen are just those of the replies so far.
    invariant every path: List<Step> {
      sightings.has_field(path) == any value.parse returned reply { usage.has_field(reply, path) }
    }

    // And at each endpoint, they're just those of the replies to the examples placed there.
    invariant every endpoint, seen in sightings_at {
      every path: List<Step> {
        seen.has_field(path) == report.had_field_at(path, endpoint, outcomes)
      }
    }

    example = Frozen.of(each)
    placement: Placement = if endpoints is some(listed) {
      place(example.request, listed, route)
    } else {
      :not_asked
    }

    if not is_chosen(example.id.caller) {
      turns.push(Turn { example, placement, verdict: none })
      continue
    }

    run = replay.replay(example, set_up, respond)
    if run.reply is some(reply) {
      sightings.add(reply, example)
      if placement is :at(endpoint) { sightings_at[endpoint].add(reply, example) }
    }

    spec outcomes += [Outcome { example: example.id, verdict: run.verdict, placement }]
    turns.push(Turn { example, placement, verdict: run.verdict })
  }

  report.new(turns, endpoints, contradictory, sightings, sightings_at)
}

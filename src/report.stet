// What verifying a provider found.

part unused, questions, text, proofs/endpoints

import json
import ./abridging
import ./contract { ExampleId }
import ./contradictions { Contradiction }
import ./impact { can_spoil, relies_on }
import ./known { KnownPaths }
import ./path { Step, only_path_with_its_text, path_text, place_name, spelling }
import ./placement { Placement, could_belong }
import ./printing { on_one_line }
import ./replay { Verdict }
import ./shape { Shape }
import ./turn { Entry, Turn }
import ./unseen
import ./usage { Sightings, is_mentioned, is_mentioned_at, is_unmentioned, mentions }
import ./value { Value }

pub data Outcome { example: ExampleId, verdict: Verdict, placement: Placement = :not_asked }

pub type Report {
  // There's one for each example that was run, in the order of the contracts.
  pub readonly outcomes: List<Outcome>,

  // How many examples weren't run, because their callers weren't chosen.
  pub readonly skipped: Size,

  pub readonly contradictions: List<Contradiction>,

  // The fields that some reply had and no contract mentions, by a path such as lines[].sku. Each
  // has the first example whose reply had it.
  pub readonly unused: Map<Text, ExampleId>,

  // A map like `unused` for each endpoint, in the order that they were listed. It has the fields
  // that replies to the examples placed there had, and that no example counting there mentions.
  pub readonly unused_at: Map<Text, Map<Text, ExampleId>>,

  // The endpoints at which no example counts. There are none while any example is unplaced.
  pub readonly unused_endpoints: List<Text>,

  // The fields that a verified example mentions and no reply had, in the order written. Each has
  // the first such example.
  pub readonly unseen: Map<Text, ExampleId>,

  // A map like `unseen` for each endpoint, in the order that they were listed. It goes by just the
  // examples placed there, and their replies.
  pub readonly unseen_at: Map<Text, Map<Text, ExampleId>>,

  // A map like `unseen` for just what the examples with no endpoint mention. It goes by every
  // reply.
  pub readonly unseen_unplaced: Map<Text, ExampleId>,

  endpoints: Set<Text>?,  // It's none if the report was made without endpoints.
  entries: List<Entry>,   // There's one for each example, even one that was skipped.
  known: KnownPaths,
}
  claim every field, _ in @unused { is_unmentioned(field, @entries) }
  claim @known.covers(@entries)
  claim @outcomes.size + @skipped == @entries.size
  claim every endpoint: Text { @unused_at.has(endpoint) == @lists(endpoint) }
  claim every endpoint: Text { @known.has_endpoint(endpoint) == @lists(endpoint) }

  // Nothing is called unused while an example that could belong there relies on it.
  claim every endpoint, fields in @unused_at {
    every field, _ in fields { is_unmentioned_at(field, endpoint, @entries) }
  }

  claim every endpoint: Text {
    @unused_endpoints.has(endpoint) == (@lists(endpoint) and not is_called(endpoint, @entries))
  }

// The examples that a report's answers are about.
pub spec fn entries_of(report: Report) -> [Entry] { report.entries }

spec fn Report.lists(self, endpoint: Str) -> Bool {
  @endpoints is some(listed) and listed.has(endpoint)
}

// `sightings` has what all the replies had, and `sightings_at` those at each of the endpoints.
pub fn new(
  take turns: List<Turn>,
  take endpoints: Set<Text>?,
  take contradictions: List<Contradiction>,
  sightings: Sightings,
  sightings_at: Map<Text, Sightings>,
) -> Report {
  require sightings_at.keys() == (endpoints?.keys() else [])

  never_had = unseen.find(turns, sightings, sightings_at)
  (entries, outcomes) = split(turns)
  known = KnownPaths.new(entries, sightings, sightings_at)
  proof unmentioned_by_any_reading(entries)
  Report {
    skipped: entries.size - outcomes.size,
    contradictions,
    unused: unused_in(sightings, known),
    unused_at: unused_at_each(sightings_at, known),
    unused_endpoints: uncalled(endpoints?.keys() else [], entries),
    unseen: never_had.overall,
    unseen_at: never_had.at,
    unseen_unplaced: never_had.unplaced,
    outcomes,
    endpoints,
    entries,
    known,
  }
}

// Every turn gives an entry, and one that wasn't skipped gives an outcome too.
fn split(take turns: List<Turn>) -> (List<Entry>, List<Outcome>) {
  claim are_entries_of(result.0, old turns)
  claim identical(result.1, outcomes_of(old turns))

  var entries = List<Entry>(), outcomes = List<Outcome>()
  entries.reserve(turns.size)
  for turn in take turns {
    if take turn.verdict is some(verdict) {
      outcomes.push(Outcome { example: turn.example.id, verdict, placement: turn.placement })
    }

    entries.push(Entry { example: turn.example, placement: turn.placement })
  }

  (entries, outcomes)
}

spec fn are_entries_of(entries: [Entry], turns: [Turn]) -> Bool {
  entries.size == turns.size and every i, entry in entries {
    identical(entry.example, turns[i].example) and entry.placement == turns[i].placement
  }
}

pub spec fn outcomes_of(turns: [Turn]) -> [Outcome] {
  turns.filter_map(turn => turn.verdict.map(verdict => Outcome {
    example: turn.example.id,
    verdict,
    placement: turn.placement,
  }))
}

// Whether every example that was run was verified, and no example contradicts another.
// A run with no outcomes doesn't pass, since that usually means that the contracts weren't found.
pub fn Report.passed(self) -> Bool {
  claim result
    == (@outcomes.size > 0
      and @contradictions.size == 0
      and every outcome in @outcomes { outcome.verdict is :verified })

  not @outcomes.is_empty()
    and @contradictions.is_empty()
    and @outcomes.all(outcome => outcome.verdict is :verified)
}

// Returns the examples that were run and not verified, for each caller that has any.
pub fn Report.failures_by_caller(self) -> Map<Text, List<Outcome>> {
  claim every outcome in @outcomes {
    outcome.verdict is :verified
      or (result.get(outcome.example.caller) is some(failures)
        and failures.any(each => identical(each, outcome)))
  }

  // Nobody is blamed for an example that was verified, or that's someone else's.
  claim every caller, failures in result {
    failures.size > 0 and every failure in failures {
      failure.example.caller == caller
        and failure.verdict is not :verified
        and @outcomes.any(each => identical(each, failure))
    }
  }

  @outcomes
    .filter(outcome => outcome.verdict is not :verified)
    .group_by(outcome => outcome.example.caller)
}

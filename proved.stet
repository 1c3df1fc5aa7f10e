// Laws about the package, which are only here to be proved. The first two are about one reply, the
// next five about a full run, and the rest about a run of some callers.
//
// A claim that's marked as a step adds no rule. The prover follows a run's loop by the calls that
// it makes, so it needs a fact about those calls before the one about the report.

import ./contracts { Contract, Report, UnknownCaller }
import ./src/callers { is_caller }
import ./src/contract { Example, all_examples }
import ./src/contradictions { are_complete, are_real }
import ./src/matching { mismatches }
import ./src/path { Step, path_text, spelling }
import ./src/placement { Placement, place }
import ./src/replay
import ./src/report { entries_of, had_field_at }
import ./src/shape { Shape, satisfies }
import ./src/turn { examples_in }
import ./src/unseen { is_listed }
import ./src/usage { has_field, is_mentioned, is_mentioned_at, mentions }
import ./src/value { Value }

// Whether two replies differ only in fields, at any depth, that the shape doesn't name.
spec fn only_extras_differ(before: Value, after: Value, shape: Shape) -> Bool {
  if identical(before, after) { return true }

  match shape {
    :anything => true
    :exact(_) | :kind(_) => false
    :object(fields) => before is :object(had) and after is :object(has) and every field in fields {
      if had.get(field.name) is some(member) {
        has.get(field.name) is some(changed) and only_extras_differ(member, changed, field.shape)
      } else {
        not has.has(field.name)
      }
    }
    :items(shapes) => before is :list(had)
      and after is :list(has)
      and had.size == has.size
      and every i in 0..min(had.size, shapes.size) { only_extras_differ(had[i], has[i], shapes[i]) }
    :each(inner, _) => before is :list(had)
      and after is :list(has)
      and had.size == has.size
      and every i in 0..had.size { only_extras_differ(had[i], has[i], inner) }
    :nullable(inner) => not before.is_null() and only_extras_differ(before, after, inner)
  }
}

pub proof fn extra_fields_break_nobody(before: Value, after: Value, shape: Shape) {
  require only_extras_differ(before, after, shape)

  claim if mismatches(before, shape).is_empty() { mismatches(after, shape).is_empty() }

  extra_fields_keep_satisfying(before, after, shape)
}

proof fn extra_fields_keep_satisfying(before: Value, after: Value, shape: Shape) {
  claim if only_extras_differ(before, after, shape) and satisfies(before, shape) {
    satisfies(after, shape)
  }
}

// Whether some object in the reply, at any depth, lacks a field that the shape requires of it.
spec fn lacks_required_field(found: Value, shape: Shape) -> Bool {
  match shape {
    :anything | :exact(_) | :kind(_) => false
    :object(fields) => found is :object(members) and any field in fields {
      if members.get(field.name) is some(member) {
        lacks_required_field(member, field.shape)
      } else {
        field.is_required
      }
    }
    :items(shapes) => found is :list(items)
      and any i in 0..min(items.size, shapes.size) { lacks_required_field(items[i], shapes[i]) }
    :each(inner, _) => found is :list(items)
      and any item in items { lacks_required_field(item, inner) }
    :nullable(inner) => not found.is_null() and lacks_required_field(found, inner)
  }
}

pub proof fn a_missing_field_always_breaks(reply: Value, shape: Shape) {
  require lacks_required_field(reply, shape)

  claim not mismatches(reply, shape).is_empty()

  lacking_never_satisfies(reply, shape)
}

proof fn lacking_never_satisfies(found: Value, shape: Shape) {
  claim not (lacks_required_field(found, shape) and satisfies(found, shape))
}

// A port may answer in any way, so this stands for every provider.
pub port Provider {
  route(request: Str) -> Text? fails Trouble
  set_up(condition: Str) -> Int? fails Trouble
  respond(state: Int, request: Str) -> Text fails Trouble
}

pub data Trouble { reason: Text }

pub Trouble is Shown {
  fn text(self) -> Text { @reason }
}

// How many of these calls gave a state.
spec fn count_set_up(calls: [CallOf<Provider.set_up>]) -> Int {
  calls.count(call => call.result is some(some(_)))
}

// Whether some reply in the run had this field.
spec fn was_had(path: [Step]) -> Bool {
  any value.parse returned reply { has_field(reply, path) }
}

// Whether no example mentions the field with this text, or anything beneath it.
spec fn nobody_mentions(field: [u8], examples: [Example]) -> Bool {
  every example in examples {
    every path: List<Step>, beneath: List<Step> {
      if spelling(path) == field { not mentions(example.reply, path + beneath) }
    }
  }
}

// The next five laws are about a full run, with endpoints or without.

// Each example is judged by the reply to its own request, under its own condition.
pub fn verdicts_follow_the_replies(all: [Contract], endpoints: List<Text>?) -> Report {
  spec examples = all_examples(all)

  // Every example has an outcome.
  claim result.outcomes.size == examples.size and result.skipped == 0
  claim every i, example in examples { result.outcomes[i].example == example.id }

  // An example is verified only if its own starting condition was set up.
  claim Provider.set_up.calls.size == examples.size
  claim every i, call in Provider.set_up.calls {
    call.args.condition == examples[i].given
      and if result.outcomes[i].verdict is :verified { call.result is some(some(_)) }
  }

  // The provider is asked once for each example that was set up, in order, and for no other.
  claim Provider.respond.calls.size == count_set_up(Provider.set_up.calls)

  // These two are steps to the next.
  claim replay.replay.calls.size == examples.size
  claim every i, start in Provider.set_up.calls {
    if start.result is some(some(state)) {
      Provider.respond.calls.get(count_set_up(Provider.set_up.calls[..i])) is some(call)
        and call.args.state == state
        and call.args.request == examples[i].request
        and (replay.replay.calls[i].result?.verdict is some(:verified))
          == (call.result is some(text)
            and value.parse(text) returns reply
            and satisfies(reply, examples[i].reply))
    }
  }

  // An example that was set up is sent with the state that its own condition gave, and it's
  // verified exactly if the reply to that very call has all that it needs.
  claim every i, start in Provider.set_up.calls {
    if start.result is some(some(state)) {
      Provider.respond.calls.get(count_set_up(Provider.set_up.calls[..i])) is some(call)
        and call.args.state == state
        and call.args.request == examples[i].request
        and (result.outcomes[i].verdict is :verified)
          == (call.result is some(text)
            and value.parse(text) returns reply
            and satisfies(reply, examples[i].reply))
    }
  }

  // Each replay gives the provider's reply to that very example, if there was one that can be read.
  // Those are the replies that `had_field_at` goes by.
  claim every i, start in Provider.set_up.calls {
    if replay.replay.calls[i].result?.reply is some(reply) {
      start.result is some(some(_))
        and Provider.respond.calls.get(count_set_up(Provider.set_up.calls[..i])) is some(call)
        and call.result is some(text)
        and value.parse(text) returns found
        and identical(found, reply)
    } else {
      not (start.result is some(some(_))
        and Provider.respond.calls.get(count_set_up(Provider.set_up.calls[..i])) is some(call)
        and call.result is some(text)
        and value.parse(text) returns _)
    }
  }

  run_all(all, endpoints)
}

// The router decides where each example is placed, and the questions go by that.
pub fn placements_follow_the_router(all: [Contract], endpoints: List<Text>?) -> Report {
  spec examples = all_examples(all)

  // The report has just the endpoints that were listed.
  claim every name: Text {
    result.unused_at.has(name) == (endpoints is some(names) and names.has(name))
  }

  // The router is asked once about each example's request.
  claim result.outcomes.size == examples.size
  claim Provider.route.calls.size == if endpoints is none { 0 } else { examples.size }
  claim every i, call in Provider.route.calls { call.args.request == examples[i].request }

  // These two are steps to the next.
  claim place.calls.size == Provider.route.calls.size
  claim every i, call in Provider.route.calls {
    place.calls[i].result is some(placement) and is_placed_by(call, placement, endpoints)
  }

  // An example is placed exactly when the router names an endpoint that's listed.
  claim every i, call in Provider.route.calls {
    is_placed_by(call, result.outcomes[i].placement, endpoints)
  }

  // No example is left out of the questions, and each counts where its outcome says.
  claim identical(examples_in(entries_of(result)), examples)
  claim every i, outcome in result.outcomes { outcome.placement == entries_of(result)[i].placement }

  run_all(all, endpoints)
}

spec fn is_placed_by(
  call: CallOf<Provider.route>,
  placement: Placement,
  endpoints: List<Text>?,
) -> Bool {
  match call.result {
    some(some(name)) => if endpoints is some(names) and names.has(name) {
      placement is :at(placed) and placed == name
    } else {
      placement is :unlisted(given) and given == name
    }
    some(none) => placement is :no_route
    none => placement is :router_failed(_)
  }
}

// Examples are called contradictory exactly when no reply could satisfy them all.
pub fn contradictions_are_exact(all: [Contract], endpoints: List<Text>?) -> Report {
  claim are_real(result.contradictions, all_examples(all))
  claim are_complete(result.contradictions, all_examples(all))

  run_all(all, endpoints)
}

// An unused field is one that some reply had, and that no contract mentions.
pub fn unused_fields_are_exact(all: [Contract], endpoints: List<Text>?) -> Report {
  // Every contract counts, whatever became of its examples.
  claim identical(examples_in(entries_of(result)), all_examples(all))

  // Each of the provider's replies is read, and nothing else is.
  claim after Provider.respond returned text { value.parse(text) called }
  claim before value.parse(text) { last Provider.respond returned text }

  // Only such a field is listed.
  claim every field, _ in result.unused {
    any path: List<Step> {
      field == path_text(path) and was_had(path) and not is_mentioned(path, entries_of(result))
    }
  }

  // Nothing beneath it is mentioned either, however its text is read as a path.
  claim every field, _ in result.unused { nobody_mentions(field, all_examples(all)) }

  // Every such field is listed.
  claim every path: List<Step> {
    if was_had(path) and not is_mentioned(path, entries_of(result)) {
      result.unused.has(path_text(path))
    }
  }

  // An endpoint's map has just the fields that the replies to examples placed there had, and that
  // no example that could belong there mentions.
  claim every endpoint, fields in result.unused_at {
    every field, _ in fields {
      any path: List<Step> {
        field.bytes == spelling(path) and is_unused_at(path, endpoint, result)
      }
    }
  }

  claim every endpoint, fields in result.unused_at {
    every path: List<Step> {
      if is_unused_at(path, endpoint, result) { is_listed(path, fields) }
    }
  }

  run_all(all, endpoints)
}

spec fn is_unused_at(path: [Step], endpoint: Str, report: Report) -> Bool {
  had_field_at(path, endpoint, report.outcomes)
    and not is_mentioned_at(path, endpoint, entries_of(report))
}

// A field that a verified example mentions and no reply had never goes unreported.
pub fn unseen_fields_are_reported(all: [Contract], endpoints: List<Text>?) -> Report {
  spec examples = all_examples(all)

  claim result.outcomes.size == examples.size
  claim every i, example in examples {
    every path: List<Step> {
      if result.outcomes[i].verdict is :verified
          and path.last() is some(:field(_))
          and mentions(example.reply, path)
          and not was_had(path) {
        is_listed(path, result.unseen)
          and (result.outcomes[i].placement is :at(_) or is_listed(path, result.unseen_unplaced))
      }
    }
  }

  // At an endpoint, only the replies to the examples placed there can keep it from being reported.
  claim every i, example in examples {
    every path: List<Step> {
      if result.outcomes[i].verdict is :verified
          and result.outcomes[i].placement is :at(endpoint)
          and path.last() is some(:field(_))
          and mentions(example.reply, path)
          and not had_field_at(path, endpoint, result.outcomes) {
        result.unseen_at.get(endpoint) is some(fields) and is_listed(path, fields)
      }
    }
  }

  run_all(all, endpoints)
}

fn run_all(all: [Contract], endpoints: List<Text>?) -> Report {
  listed = endpoints else return contracts.verify(
    all,
    condition => Provider.set_up(condition),
    (edit state, request) => Provider.respond(state, request),
  )

  contracts.verify_endpoints(
    all,
    listed,
    request => Provider.route(request),
    condition => Provider.set_up(condition),
    (edit state, request) => Provider.respond(state, request),
  )
}

// The rest are about a run of some callers, with endpoints or without.

// Just the chosen callers' examples have outcomes, and every other one is counted as skipped.
pub fn only_chosen_examples_have_outcomes(
  all: [Contract],
  names: [Text],
  endpoints: List<Text>?,
) -> Report {
  spec examples = all_examples(all)
  spec chosen = examples.filter(example => names.has(example.id.caller))

  claim result.outcomes.map(outcome => outcome.example) == chosen.map(example => example.id)
  claim result.outcomes.size == chosen.size
  claim result.skipped == examples.size - chosen.size

  run_known_callers(all, names, endpoints)
}

// The provider only hears of the chosen examples, and none is verified without a reply that suits
// it.
pub fn only_chosen_examples_are_run(
  all: [Contract],
  names: [Text],
  endpoints: List<Text>?,
) -> Report {
  spec examples = all_examples(all)

  // The provider is only set up or asked as part of replaying a chosen example.
  claim before replay.replay(example, _, _) { names.has(example.id.caller) }
  claim before Provider.set_up(condition) {
    any example in examples { names.has(example.id.caller) and example.given == condition }
  }

  claim before Provider.respond(_, request) {
    any example in examples { names.has(example.id.caller) and example.request == request }
  }

  // A condition is set up once for each outcome, and a request is sent once for each state.
  claim Provider.set_up.calls.size == replay.replay.calls.size  // This is a step to the next.
  claim Provider.set_up.calls.size == result.outcomes.size
  claim Provider.respond.calls.size == count_set_up(Provider.set_up.calls)

  // An example is verified only if its condition was set up. The first is a step to the second.
  claim every i, call in Provider.set_up.calls {
    if replay.replay.calls[i].result?.verdict is some(:verified) { call.result is some(some(_)) }
  }

  claim every i, call in Provider.set_up.calls {
    if result.outcomes[i].verdict is :verified { call.result is some(some(_)) }
  }

  // And only if a reply to its request had all that it needs. Here too the first is a step.
  claim not any replay.replay(example, _, _) returned run {
    run.verdict is :verified
      and not any other in examples { other.id == example.id and was_met(other) }
  }

  claim every outcome in result.outcomes {
    if outcome.verdict is :verified {
      any example in examples { example.id == outcome.example and was_met(example) }
    }
  }

  run_known_callers(all, names, endpoints)
}

// Whether the example's condition was set up, and a reply to its request had all that it needs.
spec fn was_met(example: Example) -> Bool {
  (any Provider.set_up(condition) returned state {
    condition == example.given and state is not none
  })
    and any Provider.respond(_, request) returned text {
      request == example.request
        and value.parse(text) returns reply
        and satisfies(reply, example.reply)
    }
}

// Skipped examples still count for the questions, for contradictions and for unused fields.
pub fn skipped_examples_still_count(
  all: [Contract],
  names: [Text],
  endpoints: List<Text>?,
) -> Report {
  spec examples = all_examples(all)

  claim identical(examples_in(entries_of(result)), examples)
  claim are_real(result.contradictions, examples)
  claim are_complete(result.contradictions, examples)
  claim every field, _ in result.unused { nobody_mentions(field, all_examples(all)) }
  claim every path: List<Step> {
    if was_had(path) and not is_mentioned(path, entries_of(result)) {
      result.unused.has(path_text(path))
    }
  }

  run_known_callers(all, names, endpoints)
}

// A run is refused exactly when a name is no contract's caller, and then nothing has been asked.
pub fn refuse_unknown_callers(all: [Contract], names: [Text], endpoints: List<Text>?) -> Report
    fails UnknownCaller {
  claim fails == any name in names { not is_caller(name, all) }
  claim if fails {
    Provider.route never called and Provider.set_up never called and Provider.respond never called
  }

  run_callers(all, names, endpoints)
}

fn run_known_callers(all: [Contract], names: [Text], endpoints: List<Text>?) -> Report {
  run_callers(all, names, endpoints) catch _ { panic("the law above covers a run that's refused") }
}

fn run_callers(all: [Contract], names: [Text], endpoints: List<Text>?) -> Report
    fails UnknownCaller {
  listed = endpoints else return contracts.verify_callers(
    all,
    names,
    condition => Provider.set_up(condition),
    (edit state, request) => Provider.respond(state, request),
  )

  contracts.verify_callers_with_endpoints(
    all,
    names,
    listed,
    request => Provider.route(request),
    condition => Provider.set_up(condition),
    (edit state, request) => Provider.respond(state, request),
  )
}

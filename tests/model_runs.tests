// Compares the package with the model, on runs with several requests, conditions and endpoints.

import contracts { Change, ExampleId, Outcome, Report, UnknownEndpoint, UnknownField }
import json
import ./drawing {
  Fate, Level, Request, Run, Trial, any_value, contracts_of, pick, position_of, world,
}
import ./helpers { verify_reply }
import ./model { Atom, accepts, unseen_in, unused_in }

type Endpoint = orders | users | health | idle
type Count = Int where 0 <= it <= 5
type Position = Int where 0 <= it <= 4

fn by_position(fields: Map<Text, ExampleId>) -> Map<Text, Int> {
  expect fields.all((_, example) => example.name == "it")
  Map.of_pairs(fields.map((field, example) => (copy field, position_of(example))))
}

fn distinct(listed: [Text]) -> List<Text> {
  var found = List<Text>()
  for endpoint in listed { found.push_unique(endpoint) }
  found
}

test "each example is judged by the reply to its own request, under its own condition" (
  levels: [Level; 2],
  trials: [Trial; 6],
) {
  run = Run(levels, trials)
  all = run.positions
  report = run.verify()
  verified = run.verified(all)
  expect report.outcomes.map(each => each.verdict is :verified) == all.map(i => verified.has(i))
  expect report.failures_by_caller().keys() == all.filter(i => not verified.has(i)).map(i => "{i}")
  expect by_position(report.unused)
    == unused_in(run.replied(all), run.replies, run.mentioned_by(all))
}

test "a request and a condition have a contradiction exactly when no reply suits their examples" (
  levels: [Level; 2],
  trials: [Trial; 10],
) {
  docs = world(levels)
  found = verify_reply(contracts_of(trials, levels), "null").contradictions
  for trial in trials {
    rivals = trials.filter(other => other.is_rival_of(trial))
    wants = rivals.map(rival => rival.caller.want(levels))
    is_reported = found.any(
      each => each.given == trial.fate.given
        and rivals.any(rival => rival.request.json == each.request)
    )
    expect is_reported == not docs.any(doc => wants.all(want => accepts(want, doc)))
  }

  // Nobody is drawn into a contradiction about another request or condition.
  for each in found {
    for conflict in each.conflicts {
      sides = conflict.expectations.map(side => trials[position_of(side.example)])
      expect sides.size >= 2 and sides.all(side => side.is_rival_of(sides[0]))
      first = trials.first_where(other => other.is_rival_of(sides[0])) else panic("it's there")
      expect each.given == first.fate.given and each.request == first.request.json
    }
  }
}

// A request or a condition may be as long as a reply, so a copy for each place would be too many.
test "a request and its condition are reported once, however many places are in dispute" (
  levels: [Level; 2],
  trials: [Trial; 10],
) {
  report = verify_reply(contracts_of(trials, levels), "null")
  subjects = report.contradictions.map(each => (copy each.given, json.normalize(each.request)))
  expect Set.of(subjects).size == subjects.size

  // No condition is known here, so each example's failure names its own.
  text = "{report}"
  expect Request.all.sum(request => text.count(request.json)) == subjects.size
  for given in Fate.all.map(fate => fate.given) {
    expect text.count(json.quote(given))
      == trials.count(each => each.fate.given == given) + subjects.count(each => each.0 == given)
  }
}

// Both questions fail, and neither says more than that the path is unknown at that endpoint.
fn expect_unknown_at(report: Report, endpoint: Str, path: Str, change: Change) {
  var messages = List<Text>()
  _ = report.who_relies_on_at(endpoint, path) catch UnknownField(e) { messages.push("{e}") }
  _ = report.who_would_break_at(endpoint, path, change) catch UnknownField(e) {
    messages.push("{e}")
  }

  expect messages == List.filled(2, "no contract or reply has the field {path} at \"{endpoint}\"")
}

test "each endpoint's maps and answers agree with the model, and nothing else changes" (
  levels: [Level; 2],
  most_trials: [Trial; 5],
  count: Count,
  endpoints: [Endpoint; 5],
  atom: Atom?,
) {
  run = Run(levels, most_trials[..count])
  listed = endpoints.map(endpoint => Text(endpoint.name))
  report = run.verify(endpoints: listed)

  plain = run.verify()
  expect report.outcomes.map(each => each.verdict) == plain.outcomes.map(each => each.verdict)
  expect report.contradictions == plain.contradictions and report.passed() == plain.passed()
  expect report.unused.entry_list() == plain.unused.entry_list()

  expect report.unused_at.keys() == distinct(listed)
  expect report.unused_endpoints
    == distinct(listed).filter(endpoint => run.counting_at(endpoint, listed).is_empty())

  change: Change = if atom is some(new) { :becomes(new.json) } else { :removed }
  known = Set.of(plain.unused.keys() + run.mentioned_by(run.positions))
  for endpoint in Endpoint.all.map(each => each.name) {
    if not listed.has(endpoint) {
      expect report.who_calls(endpoint) fails UnknownEndpoint { .. }
      continue
    }

    counting = run.counting_at(endpoint, listed)
    expect report.who_calls(endpoint).map(position_of) == counting

    placed = run.placed_at(endpoint, run.positions)
    mentioned = run.mentioned_by(counting)
    expect by_position(report.unused_at[endpoint])
      == unused_in(run.replied(placed), run.replies, mentioned)

    for field in known {
      expect report.who_would_break(field, change) == plain.who_would_break(field, change)
      if mentioned.has(field) or run.had_by(placed).has(field) {
        expect report.who_relies_on_at(endpoint, field).map(position_of)
          == counting.filter(i => run.wants[i].fields().has(field))
        expect report.who_would_break_at(endpoint, field, change)
          == plain.who_would_break(field, change).filter(id => counting.has(position_of(id)))
      } else {
        expect_unknown_at(report, endpoint, field, change)
      }
    }
  }
}

test "a run of some callers has their outcomes and replies, and everyone's expectations" (
  levels: [Level; 2],
  trials: [Trial; 5],
  most_named: [Position; 5],
  count: Count,
  endpoints: [Endpoint; 5],
) {
  run = Run(levels, trials)
  listed = endpoints.map(endpoint => Text(endpoint.name))
  named = most_named[..count].map(i => Int(i))
  chosen = run.positions.filter(i => named.has(i))

  report = run.verify(named, listed)
  full = run.verify(endpoints: listed)
  plain = run.verify(named)
  expect report.outcomes == chosen.map(i => full.outcomes[i])
  expect plain.outcomes == chosen.map(i => Outcome { ..full.outcomes[i], placement: :not_asked })

  replied = run.replied(chosen)
  mentioned = run.mentioned_by(run.positions)
  for each in [report, plain] {
    expect each.skipped == trials.size - chosen.size
    expect "{each}".lines()[0].ends_with(
      if chosen == run.positions { " verified." } else { " verified, {each.skipped} skipped." }
    )
    expect each.contradictions == full.contradictions
    expect each.passed()
      == (chosen.size > 0 and run.verified(chosen) == chosen and full.contradictions.is_empty())
    expect by_position(each.unused) == unused_in(replied, run.replies, mentioned)
    for path in mentioned {
      expect each.who_relies_on(path) == full.who_relies_on(path)
      expect each.who_would_break(path, :removed) == full.who_would_break(path, :removed)
    }
  }

  expect report.unused_endpoints == full.unused_endpoints
  for endpoint in listed {
    counting = run.counting_at(endpoint, listed)
    mentioned_here = run.mentioned_by(counting)
    expect report.who_calls(endpoint).map(position_of) == counting
    expect by_position(report.unused_at[endpoint])
      == unused_in(run.placed_at(endpoint, replied), run.replies, mentioned_here)
    for path in mentioned_here {
      expect report.who_relies_on_at(endpoint, path) == full.who_relies_on_at(endpoint, path)
      expect report.who_would_break_at(endpoint, path, :removed)
        == full.who_would_break_at(endpoint, path, :removed)
    }
  }
}

// Whether an example is run. Most are, since a skipped one has neither a reply nor a verdict.
type Lot = run_1 | run_2 | run_3 | run_4 | skipped

// The section on what the verified examples of `among` mention, and `replying` didn't get.
fn unseen_section(heading: Str, run: Run, among: [Int], replying: [Int]) -> Text {
  lines = unseen_in(run.verified(among), run.wants, run.had_by(replying))
    .map((field, i) => "\n  {field}, mentioned by {i} \"it\"")
  if lines.is_empty() { "" } else { "\n\n{heading}{lines.join("")}" }
}

fn from_first_unseen(report: Report) -> Text {
  text = "{report}"
  text[text.find_bytes("\n\nFields that no reply had") else text.size..]
}

test "the text ends with just the fields that verified examples mention and no reply had" (
  levels: [Level; 2],
  trials: [Trial; 4],
  lots: [Lot; 4],
  endpoints: [Endpoint; 3],
) {
  run = Run(levels, trials, is_sparse: true)
  chosen = run.positions.filter(i => lots[i] is not :skipped)
  plain = run.verify(chosen)
  expect from_first_unseen(plain)
    == unseen_section("Fields that no reply had:", run, chosen, chosen)

  listed = distinct(endpoints.map(endpoint => Text(endpoint.name)))
  routed = run.verify(chosen, listed)
  expect routed.unseen.entry_list() == plain.unseen.entry_list()
  expect plain.unseen.entry_list() == plain.unseen_unplaced.entry_list()

  sections = listed.map(endpoint => {
    placed = run.placed_at(endpoint, chosen)
    unseen_section("Fields that no reply had at \"{endpoint}\":", run, placed, placed)
  })

  expect from_first_unseen(routed)
    == sections.join("")
      + unseen_section("Fields that no reply had:", run, run.unplaced(listed, chosen), chosen)
}

test "questions about items are answered just where there's a list, and name just who's affected" (
  levels: [Level; 2],
  trials: [Trial; 3],
  lots: [Lot; 3],
  is_removed: Bool,
  number: u16,
) {
  run = Run(levels, trials, is_sparse: true)
  chosen = run.positions.filter(i => lots[i] is not :skipped)
  listed: List<Text> = ["orders", "users"]
  report = run.verify(chosen, listed)

  docs = world(levels)
  new = pick(world(levels[1..]), any_value, false, number)
  replacement = if is_removed { none } else { some(new) }
  change: Change = if is_removed { :removed } else { :becomes(new.json()) }
  for items in ["[]", "[][]", "a[]", "b[]", "[][][]", "[].a[]", "a.b[]"] {
    wanting = run.positions.filter(i => run.wants[i].lists().any(list => list.0 == items))
    relying = run.positions.filter(i => run.wants[i].lists().has((Text(items), false)))
    having = run.replied(chosen).filter(i => run.replies[i].lists().has(items))
    breaking = wanting.filter(i => {
      want = run.wants[i]
      docs.any(doc => accepts(want, doc) and not accepts(want, doc.changed(items, replacement)))
    })

    if wanting.is_empty() and having.is_empty() {
      expect report.who_relies_on(items) fails UnknownField { .. }
      expect report.who_would_break(items, change) fails UnknownField { .. }
    } else {
      expect report.who_relies_on(items).map(position_of) == relying
      expect report.who_would_break(items, change).map(position_of) == breaking
    }

    for endpoint in listed {
      counting = run.counting_at(endpoint, listed)
      if wanting.any(i => counting.has(i)) or run.placed_at(endpoint, having).size > 0 {
        expect report.who_relies_on_at(endpoint, items).map(position_of)
          == relying.filter(i => counting.has(i))
        expect report.who_would_break_at(endpoint, items, change).map(position_of)
          == breaking.filter(i => counting.has(i))
      } else {
        expect_unknown_at(report, endpoint, items, change)
      }
    }
  }
}

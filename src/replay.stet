// Runs one example through the provider, and judges the reply.

import json
import ./contract { Example }
import ./matching { Mismatch, mismatches }
import ./printing { on_one_line }
import ./shape { satisfies }
import ./value { Value }

pub type Verdict =
  | verified
  | broken(List<Mismatch>)
  | unknown_condition(Text)
  | set_up_failed(condition: Text, reason: Text)
  | provider_failed(Text)
  | not_json(Text)

pub fn Verdict.problems(self) -> List<Text> {
  match self {
    :verified => []
    :broken(found) => found.map(mismatch => "{mismatch}")
    :unknown_condition(condition) => [
      "the provider doesn't know the condition {json.quote(condition)}",
    ]
    :set_up_failed(condition, reason) => [
      "couldn't set up {json.quote(condition)}: {on_one_line(reason)}",
    ]
    :provider_failed(reason) => ["the provider failed: {on_one_line(reason)}"]
    :not_json(reason) => ["the reply {reason}"]
  }
}

// `reply` is none if the example didn't get as far as a reply in JSON.
pub data Replay { verdict: Verdict, reply: Value? = none }

pub fn replay<State: Owned, E: Shown>(
  example: Example,
  set_up: fn(Str) -> State? fails E,
  respond: fn(edit State, Str) -> Text fails E,
) -> Replay {
  claim (result.verdict is :verified)
    == (result.reply is some(reply) and satisfies(reply, example.reply))

  started = set_up(example.given) catch e {
    return Replay { verdict: :set_up_failed(example.given, "{e}") }
  }

  var state = started else return Replay { verdict: :unknown_condition(example.given) }
  text = respond(edit state, example.request) catch e {
    return Replay { verdict: :provider_failed("{e}") }
  }

  reply = value.parse(text) catch e { return Replay { verdict: :not_json(e.public_message()) } }
  found = mismatches(reply, example.reply)
  Replay { verdict: if found.is_empty() { :verified } else { :broken(found) }, reply }
}

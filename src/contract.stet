// The examples that one caller has written.

import json
import ./notation
import ./printing { on_one_line }
import ./shape { Shape }
import ./value

// The starting condition of an example that doesn't name one.
pub const default_condition = "default"

pub data ExampleId { caller: Text, name: Text }

pub ExampleId is Shown {
  fn text(self) -> Text { "{on_one_line(@caller)} {json.quote(@name)}" }
}

pub type Example {
  pub readonly id: ExampleId,
  pub readonly given: Text,
  // The JSON as the caller wrote it, less its whitespace. If it's just a string, the JSON reader
  // has respelled its escapes.
  pub readonly request: Text,
  // It's the same for requests that mean the same, however they're written.
  pub readonly normal_request: Text,
  pub readonly reply: Shape,
}

pub type Contract { pub readonly caller: Text, internal readonly examples: List<Example> }

// Reads a contract's file. An unknown name is refused, since a misspelled "given" would otherwise
// run the example under the wrong condition.
pub fn Contract.parse(source: [u8]) -> Contract fails json.Error {
  // A json.Error prints * for a document's own names, in case they're private. A contract's aren't.
  read_contract(source) catch e { fail e.with_logged_path("{e.path}") }
}

fn read_contract(source: [u8]) -> Contract fails json.Error {
  document = parse_json(source)
  document.root().deny_unknown_names(["caller", "examples"])
  caller = read_name(document.at("caller"))

  var examples = List<Example>(), names = Set<Text>()
  for node in document.at("examples").items() {
    example = read_example(node, caller)
    if not names.add(example.id.name) {
      fail node.at("name").error("is used by an earlier example")
    }

    examples.push(example)
  }

  Contract { caller, examples }
}

// The parser doesn't say where a name is repeated or a value is too deep. So a text that it refuses
// for either is read again without those rules, to find the place.
fn parse_json(source: [u8]) -> json.Doc fails json.Error {
  strict = json.Options { max_depth: value.max_contract_depth }
  json.parse_with(source, strict) catch e {
    if e.cause is :duplicate_name | :too_deep {
      lenient = json.Options { ..strict, allow_duplicates: true, keep_deeper_raw: true }
      deny_repeats_and_depth(json.parse_with(source, lenient).root())
    }

    fail e
  }
}

// Fails at the first repeated name or unread value, in the order written.
// allow(may-not-terminate): the parser leaves whatever is below max_contract_depth unread.
fn deny_repeats_and_depth(node: json.Node) fails json.Error {
  match node.value() {
    :list(items) => for item in items { deny_repeats_and_depth(item) }
    :object(members) => {
      var names = Set<Text>()
      for member in members {
        if not names.add(member.name) {
          fail json.Error {
            ..member.value.error("is repeated in its object"),
            cause: :duplicate_name,
          }
        }

        deny_repeats_and_depth(member.value)
      }
    }
    :raw => fail json.Error {
      ..node.error("is nested too deeply: the limit is {value.max_contract_depth} levels"),
      cause: :too_deep,
    }
    :missing | :null | :bool(_) | :number(_) | :text(_) => {}
  }
}

fn read_example(node: json.Node, caller: Str) -> Example fails json.Error {
  node.deny_unknown_names(["name", "given", "request", "reply"])
  name = read_name(node.at("name"))
  request = node.get("request") else fail node.at("request").error("is needed")

  Example {
    id: ExampleId { caller, name },
    given: if node.at("given").has_value() {
      read_name(node.at("given"))
    } else {
      default_condition
    },
    request: request.raw().json(),
    normal_request: json.normalize(request.json()),
    reply: notation.read_shape(node.at("reply")),
  }
}

// Half a surrogate pair would be read as U+FFFD, and so be taken for another name.
fn read_name(node: json.Node) -> Text fails json.Error {
  name = node.text(min: 1)
  if json.has_lone_surrogate(node.json()) { fail node.error("can't have half a surrogate pair") }
  name
}

// Lists the examples in the order that they're replayed and reported.
pub fn all_examples(contracts: [Contract]) -> List<Example> {
  claim every contract in contracts {
    every example in contract.examples { result.has(example) }
  }

  contracts.flat_map(each => each.examples)
}

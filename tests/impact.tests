import contracts { Change, Report, UnknownField }
import json
import ./helpers { contract, verify_reply }

fn shop() -> Report {
  all = [
    contract("billing", `{"id": 7, "lines": {"$each": {"cents": {"$kind": "integer"}}}}`),
    contract("shipping", `{"id": {"$kind": "number"}, "to": {"$nullable": {"city": "Oslo"}}}`),
    contract("mobile", `{"id": {"$optional": {"$kind": "any"}}, "to": {"$optional": {"zip": 1}}}`),
    contract("refunds", `{"lines": [{}, {"cents": 5}]}`, given: "unheard of"),
  ]

  verify_reply(all, `{"id": 7, "lines": [], "to": null, "fax": 1}`)
}

fn broken_by(field: Str, change: Change) -> List<Text> {
  shop().who_would_break(field, change).map(example => example.caller)
}

test "removing a field breaks those who require it" {
  expect broken_by("id", :removed) == ["billing", "shipping"]
  expect broken_by("to", :removed) == ["shipping"]
  expect broken_by("to.zip", :removed) == ["mobile"]
  expect broken_by("fax", :removed) == []
}

test "a new value breaks those who wouldn't accept it" {
  expect broken_by("id", :becomes("7.0")) == []
  expect broken_by("id", :becomes("8")) == ["billing"]
  expect broken_by("id", :becomes(`"7"`)) == ["billing", "shipping"]
  expect broken_by("to", :becomes("null")) == ["mobile"]
  expect broken_by("to", :becomes(`{"zip": 1}`)) == ["shipping"]
}

test "a new list or object is checked all the way down" {
  expect broken_by("lines", :becomes(`[{"cents": 1}, {"cents": 5, "tax": 1}]`)) == []
  expect broken_by("lines", :becomes(`[{"cents": 1}, {"cents": 6}]`)) == ["refunds"]
  expect broken_by("lines", :becomes(`[{"cents": 0.5}, {"cents": 5}]`)) == ["billing"]
  expect broken_by("lines", :becomes("[]")) == ["refunds"]
  expect broken_by("lines", :becomes("\{}")) == ["billing", "refunds"]
  expect broken_by("to", :becomes(`{"city": "Oslo", "zip": 1, "fax": []}`)) == []
  expect broken_by("to", :becomes(`{"city": "Oslo", "zip": [1]}`)) == ["mobile"]
}

test "the answer covers lists that were empty and examples that couldn't be run" {
  expect broken_by("lines[].cents", :removed) == ["billing", "refunds"]
  expect broken_by("lines[].cents", :becomes("6")) == ["refunds"]
}

test "whoever mentions a field or something beneath it relies on it" {
  report = shop()
  expect report.who_relies_on("to").map(example => example.caller) == ["shipping", "mobile"]
  expect report.who_relies_on("to.city").map(example => example.caller) == ["shipping"]
  expect report.who_relies_on("fax") == []
}

test "a mistaken question isn't answered with nobody" {
  field = each("Id", "lines.cents", "lines[0].cents", "id[]", "")
  expect shop().who_relies_on(field) fails UnknownField { .. }
  expect broken_by(field, :removed) fails UnknownField { .. }
  expect "{UnknownField { field: "Id" }}" == "no contract or reply has the field Id"
  expect broken_by("id", :becomes("seven")) fails json.Error { .. }
  expect broken_by("fax", :becomes("seven")) fails json.Error { .. }
}

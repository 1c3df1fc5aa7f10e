fn type_of(text: Str) -> ScalarType? {
  if parse(text) is :scalar(found) { found.type } else { none }
}

test "values that mean the same are equal, however they're written" {
  expect parse("1.0") == parse("10e-1")
  expect parse("-0") == parse("0")
  expect parse(`"\u00e9"`) == parse(`"é"`)
  expect parse(`{"a": 1, "b": [true, null]}`) == parse(`{"b":[true,null],"\u0061":1}`)
}

test "values that differ are never rounded or converted into each other" {
  expect parse("9007199254740993") != parse("9007199254740992")
  expect parse("0.1") != parse("0.10000000000000000001")
  expect parse("1") != parse(`"1"`)
  expect parse(`"\ud83d"`) != parse(`"\ud83e"`)
}

test "a number is an integer if its value is whole" {
  whole = each("0", "-7", "2.0", "1.5e1", "1.5e30", "123456789012345678901234567890")
  expect type_of(whole) == :integer
  expect type_of("1.5e99999999999999999999") == :integer
}

test "any other number is a fraction" {
  broken = each("0.5", "-1.25e1", "1e-7", "1234567890123456789012345.5")
  expect type_of(broken) == :fraction
  expect type_of("1e-99999999999999999999") == :fraction
}

test "a repeated name has its last value" { expect parse(`{"a": 1, "a": 2}`) == parse(`{"a": 2}`) }

test "a reply may be nested to any depth" {
  :object(fields) = parse(`{"id": 7, "deep": ` + "[".repeat(50_000) + "]".repeat(50_000) + "}")
    else panic("it's an object")
  expect fields["id"] == parse("7")
}

test "text that isn't one JSON value is refused" {
  expect parse(each("", "<html>", `{"a": 1`, "1 2", "NaN")) fails json.Error { .. }
}

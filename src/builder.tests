// Values that are too large or too deep to hold.
import ./helpers { deep, object, outcome_of, policy_of, quoted, run, shrunk }

test "a number or a name that's over the limit is left out whole" {
  expect shrunk("[-1.{"5".repeat(97)}]", 50) == `["[100 chars omitted]"]`
  expect shrunk("\{{quoted("k", 99)}:1,\"a\":2}", 50) == `{"a":2,"_omitted_fields":1}`
}

test "a number that's over the limit leaves a note, beside a protected field too" {
  expect shrunk(object([("id", "8"), ("n", "9".repeat(100))]), 60, protect: "id")
    == `{"id":8,"n":"[100 chars omitted]"}`
}

test "a protected field that's over the limit rejects the record" {
  expect outcome_of("\{\"id\":{quoted("x", 99)}}", 50, protect: "id")
    == :rejected(:protected_too_large)
  expect outcome_of("\{{quoted("k", 99)}:\{\"id\":1}}", 50, protect: "*.id")
    == :rejected(:protected_too_large)
}

test "a very deep branch is kept whole or summarized" {
  expect shrunk(deep("[[1,2]]", 32) + " ", 71) == deep("[[1,2]]", 32)
  expect shrunk(deep(object([("a", "[1,2]"), ("b", quoted("x", 999))]), 32), 200)
    == deep(`{"_omitted_fields":2}`, 32)
  expect shrunk(deep(object([("a", quoted("x", 100)), ("b", "[1,2,3]")]), 32), 90)
    == deep(`{"_omitted_fields":2}`, 32)
}

test "a very deep branch's note counts each of its own children once" {
  children = [quoted("x", 999), "123", "null", `{"a":1,"b":"bb"}`, "\{}", "[1,[2,3]]", `""`]
  expect shrunk(deep("[{children.join(",")}]", 32), 200) == deep(`["[7 elements omitted]"]`, 32)
  expect shrunk(deep(object(children.map(json => ("name", json))), 32), 200)
    == deep(`{"_omitted_fields":7}`, 32)
}

test "a very deep branch is ranked if a ranked path could lead into it" {
  branch = deep("[{quoted("x", 200)}]", 32)
  input = object([("a", branch), ("b", quoted("b", 250))])
  expect shrunk(input, 320, rank: "a.id,b").contains(branch)
}

test "a very deep branch is protected if a protected path could lead into it" {
  input = deep(object([("id", "1"), ("b", quoted("x", 999))]), 40)
  expect outcome_of(input, 200, protect: "id") == :rejected(:protected_too_large)
}

test "a string that's cut many times as it arrives ends up as if it were cut once" {
  input = "\"{"a".repeat(5000)}{"b".repeat(5000)}\""
  expect run(input, policy_of(29), each(1, 7, 100, 99_999))
    == :record(copy `"aaa[9994 chars omitted]bbb"`.bytes)
}

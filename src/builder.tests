// Values that are too large or too deep to hold, and records that are trimmed as they're read.
import ./helpers {
  amid, deep, expect_smallest, numbers, object, outcome_of, policy_of, quoted, run, shrunk,
}

test "a number or a name that's over the limit is left out whole" {
  expect shrunk("[-1.{"5".repeat(97)}]", 50) == `["[100 chars omitted]"]`
  expect shrunk("\{{quoted("k", 99)}:1,\"a\":2}", 50) == `{"a":2,"_omitted_fields":1}`
}

test "a number that's over the limit leaves a note, beside a protected field too" {
  expect shrunk(object([("id", "8"), ("n", "9".repeat(100))]), 60, protect: "id")
    == `{"id":8,"n":"[100 chars omitted]"}`
}

test "a protected field that's over the limit rejects the record" {
  expect outcome_of("\{\"id\":{quoted("x", 99)}}", 50, protect: "id")
    == :rejected(:protected_too_large)
  expect outcome_of("\{{quoted("k", 99)}:\{\"id\":1}}", 50, protect: "*.id")
    == :rejected(:protected_too_large)
}

test "a very deep branch is kept whole or summarized" {
  expect shrunk(deep("[[1,2]]", 32) + " ", 71) == deep("[[1,2]]", 32)
  expect shrunk(deep(object([("a", "[1,2]"), ("b", quoted("x", 999))]), 32), 200)
    == deep(`{"_omitted_fields":2}`, 32)
  expect shrunk(deep(object([("a", quoted("x", 100)), ("b", "[1,2,3]")]), 32), 90)
    == deep(`{"_omitted_fields":2}`, 32)
}

test "a very deep branch's note counts each of its own children once" {
  children = [quoted("x", 999), "123", "null", `{"a":1,"b":"bb"}`, "\{}", "[1,[2,3]]", `""`]
  expect shrunk(deep("[{children.join(",")}]", 32), 200) == deep(`["[7 elements omitted]"]`, 32)
  expect shrunk(deep(object(children.map(json => ("name", json))), 32), 200)
    == deep(`{"_omitted_fields":7}`, 32)
}

test "a very deep branch is ranked if a ranked path could lead into it" {
  branch = deep("[{quoted("x", 200)}]", 32)
  input = object([("a", branch), ("b", quoted("b", 250))])
  expect shrunk(input, 320, rank: "a.id,b").contains(branch)
}

test "a very deep branch is protected if a protected path could lead into it" {
  input = deep(object([("id", "1"), ("b", quoted("x", 999))]), 40)
  expect outcome_of(input, 200, protect: "id") == :rejected(:protected_too_large)
}

test "a string that's cut many times as it arrives ends up as if it were cut once" {
  input = "\"{"a".repeat(5000)}{"b".repeat(5000)}\""
  expect run(input, policy_of(29), each(1, 7, 100, 99_999))
    == :record(copy `"aaa[9994 chars omitted]bbb"`.bytes)
}

test "an array that's trimmed many times as it arrives has one gap" {
  expect shrunk(numbers(5000), 50) == `[0,1,2,3,4,5,"[4992 elements omitted]",4998,4999]`
}

test "fields that come after a huge one still get their share" {
  input = object([("stack", quoted("s", 90_000)), ("blob", quoted("b", 90_000)), ("n", "1")])
  expect shrunk(input, 500, rank: "stack").ends_with(`bbb","n":1}`)
}

test "short runs stay and long ones go, in an array that's trimmed as it arrives" {
  expect_smallest(
    `{"n":1,"a":[{"id":1},0,{"id":2},`
      + "7,".repeat(400)
      + `{"id":3},null,{"id":4}`
      + ",8".repeat(400)
      + "]}",
    "a.id",
    `{"n":1,"a":[{"id":1},0,{"id":2},"[400 elements omitted]",{"id":3},null,{"id":4},`
      + `"[400 elements omitted]"]}`,
  )
}

test "short elements outlast trimming, in case a protected field comes after them" {
  expect_smallest(
    "[0,[null,[1,2,[3,[4,\{\"b\":{each(quoted("x", 5000), numbers(500))},\"id\":7}]]]]]",
    "id",
    `[0,[null,[1,2,[3,[4,{"id":7,"_omitted_fields":1}]]]]]`,
  )
}

test "short fields outlast trimming, wherever it falls" {
  // The second n is only shorter than its note once the last field has taken the note's name.
  (first, last) = each((`"n":[1,2]`, ""), (`"n":1234567890123456`, `,"_omitted_fields":9`))
  count = each(50..150)
  input = "\{{`"":0,`.repeat(count)}\"e\":\{{first},\"f\":\{\"b\":{numbers(20)},\"id\":7}{last}}}"
  smallest =
    "\{\"e\":\{{first},\"f\":\{\"id\":7,\"_omitted_fields\":1}{last}},\"_omitted_fields\":{count}}"
  expect shrunk(input, smallest.size, protect: "e.f.id,e._omitted_fields") == smallest
}

test "short values outlast trimming, in case a match comes after them" {
  input = "[0,\{\"a\":[{"1,".repeat(999)}1],\"b\":{amid("X", 999)}}]"
  smallest = `[0,{"b":"[999 chars omitted]\nX\n[999 chars omitted]","_omitted_fields":1}]`
  expect shrunk(input, smallest.size, keep: ["X"]) == smallest
}

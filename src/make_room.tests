// Records that are trimmed as they're read.
import ./helpers { amid, expect_smallest, numbers, object, quoted, shrunk }

test "an array that's trimmed many times as it arrives has one gap" {
  expect shrunk(numbers(5000), 50) == `[0,1,2,3,4,5,"[4992 elements omitted]",4998,4999]`
}

test "fields that come after a huge one still get their share" {
  input = object([("stack", quoted("s", 90_000)), ("blob", quoted("b", 90_000)), ("n", "1")])
  expect shrunk(input, 500, rank: "stack").ends_with(`bbb","n":1}`)
}

test "short runs stay and long ones go, in an array that's trimmed as it arrives" {
  expect_smallest(
    `{"n":1,"a":[{"id":1},0,{"id":2},`
      + "7,".repeat(400)
      + `{"id":3},null,{"id":4}`
      + ",8".repeat(400)
      + "]}",
    "a.id",
    `{"n":1,"a":[{"id":1},0,{"id":2},"[400 elements omitted]",{"id":3},null,{"id":4},`
      + `"[400 elements omitted]"]}`,
  )
}

test "short elements outlast trimming, in case a protected field comes after them" {
  expect_smallest(
    "[0,[null,[1,2,[3,[4,\{\"b\":{each(quoted("x", 5000), numbers(500))},\"id\":7}]]]]]",
    "id",
    `[0,[null,[1,2,[3,[4,{"id":7,"_omitted_fields":1}]]]]]`,
  )
}

test "short fields outlast trimming, wherever it falls" {
  // The second n is only shorter than its note once the last field has taken the note's name.
  (first, last) = each((`"n":[1,2]`, ""), (`"n":1234567890123456`, `,"_omitted_fields":9`))
  count = each(50..150)
  input = "\{{`"":0,`.repeat(count)}\"e\":\{{first},\"f\":\{\"b\":{numbers(20)},\"id\":7}{last}}}"
  smallest =
    "\{\"e\":\{{first},\"f\":\{\"id\":7,\"_omitted_fields\":1}{last}},\"_omitted_fields\":{count}}"
  expect shrunk(input, smallest.size, protect: "e.f.id,e._omitted_fields") == smallest
}

test "short values outlast trimming, in case a match comes after them" {
  input = "[0,\{\"a\":[{"1,".repeat(999)}1],\"b\":{amid("X", 999)}}]"
  smallest = `[0,{"b":"[999 chars omitted]\nX\n[999 chars omitted]","_omitted_fields":1}]`
  expect shrunk(input, smallest.size, keep: ["X"]) == smallest
}

import ./helpers { deep, numbers, object, policy_of, quoted, run, run_reads, shrunk }

fn outcome(input: Str, limit: Int, protect: Str = "", rank: Str = "") -> Outcome {
  run(input, policy_of(limit, protect, rank))
}

const one_gone = `"_omitted_fields":1`

test "whitespace goes first, and all else keeps its spelling" {
  expect shrunk(`{ "a b" : [ 1.50 , "\u00e9" , { } ] , "a b" : null }`, 37)
    == `{"a b":[1.50,"\u00e9",{}],"a b":null}`
}

test "a number or a name that's over the limit is left out whole" {
  expect shrunk("[-1.{"5".repeat(97)}]", 50) == `["[100 chars omitted]"]`
  expect shrunk("\{{quoted("k", 99)}:1,\"a\":2}", 50) == `{"a":2,"_omitted_fields":1}`
}

test "a very deep branch is kept whole or summarized" {
  expect shrunk(deep("[[1,2]]", 32) + " ", 71) == deep("[[1,2]]", 32)
  expect shrunk(deep(object([("a", "[1,2]"), ("b", quoted("x", 999))]), 32), 200)
    == deep(`{"_omitted_fields":2}`, 32)
}

test "a very deep branch's note counts each of its own children once" {
  children = [quoted("x", 999), "123", "null", `{"a":1,"b":"bb"}`, "\{}", "[1,[2,3]]", `""`]
  expect shrunk(deep("[{children.join(",")}]", 32), 200) == deep(`["[7 elements omitted]"]`, 32)
  expect shrunk(deep(object(children.map(json => ("name", json))), 32), 200)
    == deep(`{"_omitted_fields":7}`, 32)
}

test "a very deep branch is ranked if a ranked path could lead into it" {
  branch = deep("[{quoted("x", 200)}]", 32)
  input = object([("a", branch), ("b", quoted("b", 250))])
  expect shrunk(input, 320, rank: "a.id,b").contains(branch)
}

test "a protected field that's over the limit rejects the record" {
  expect outcome("\{\"id\":{quoted("x", 99)}}", 50, protect: "id")
    == :rejected(:protected_too_large)
  expect outcome("\{{quoted("k", 99)}:\{\"id\":1}}", 50, protect: "*.id")
    == :rejected(:protected_too_large)
}

test "a very deep branch is protected if a protected path could lead into it" {
  input = deep(object([("id", "1"), ("b", quoted("x", 999))]), 40)
  expect outcome(input, 200, protect: "id") == :rejected(:protected_too_large)
}

test "a long string loses its middle, and its short neighbors stay" {
  expect shrunk(object([("level", `"error"`), ("text", quoted("x", 500)), ("n", "7")]), 64)
    == `{"level":"error","text":"xxxxxx[488 chars omitted]xxxxxx","n":7}`
}

test "a long array keeps its ends" {
  expect shrunk(numbers(100), 43) == `[0,1,2,3,"[93 elements omitted]",97,98,99]`
}

test "bulky fields of one rank get equal shares" {
  expect shrunk(object([("a", quoted("a", 200)), ("b", quoted("b", 900))]), 61)
    == `{"a":"aa[196 chars omitted]aa","b":"bb[896 chars omitted]bb"}`
}

test "bulky elements are cut, so that both ends can stay" {
  expect shrunk("[{quoted("a", 200)},{quoted("b", 900)}]", 200).contains(`a","b`)
}

test "a branch becomes a summary where its share runs out" {
  nested = object([("a", object([("b", object([("c", numbers(99)), ("d", numbers(99))]))]))])
  expect shrunk(nested, 45) == `{"a":{"b":{"_omitted_fields":2}}}`
}

test "an object with too many fields drops the bulkiest" {
  input = object([("a", quoted("a", 30)), ("b", "1"), ("c", quoted("c", 30)), ("d", "2")])
  expect shrunk(input, 40) == `{"b":1,"d":2,"_omitted_fields":2}`
}

test "a lower rank is cut first, even if it's smaller" {
  input = object([("a", quoted("a", 50)), ("b", object([("c", quoted("c", 100))]))])
  expect shrunk(input, 141, rank: "b.c")
    == object([("a", `"a[48 chars omitted]a"`), ("b", object([("c", quoted("c", 100))]))])
}

test "a huge field of the first rank leaves room for short ones below it" {
  input = object([("stack", quoted("s", 900)), ("level", `"error"`), ("time", "1700000000")])
  expect shrunk(input, 300, rank: "stack").ends_with(`s","level":"error","time":1700000000}`)
}

test "a protected field stays whole to the last byte, and then the record is rejected" {
  input = object([("junk", quoted("j", 99)), ("id", numbers(20))])
  expected = "\{\"id\":{numbers(20)},\"_omitted_fields\":1}"
  expect shrunk(input, expected.size, protect: "id") == expected
  expect outcome(input, expected.size - 1, protect: "id") == :rejected(:protected_too_large)
}

test "an element with a protected field stays, even in the middle" {
  padding = "{quoted("x", 99)},".repeat(5)
  expect shrunk("[{padding}\{\"id\":7},{padding}0]", 56, protect: "id")
    == `["[5 elements omitted]",{"id":7},"[6 elements omitted]"]`
}

test "a record is rejected if even its summary is over the limit" {
  expect shrunk(numbers(50), 25) == `["[50 elements omitted]"]`
  expect outcome(numbers(50), 24) == :rejected(:limit_too_small)
}

test "a string that's cut many times as it arrives ends up as if it were cut once" {
  input = "\"{"a".repeat(5000)}{"b".repeat(5000)}\""
  expect run(input, policy_of(29), each(1, 7, 100, 99_999))
    == :record(copy `"aaa[9994 chars omitted]bbb"`.bytes)
}

test "an array that's trimmed many times as it arrives has one gap" {
  expect shrunk(numbers(5000), 50) == `[0,1,2,3,4,5,"[4992 elements omitted]",4998,4999]`
}

test "fields that come after a huge one still get their share" {
  input = object([("stack", quoted("s", 90_000)), ("blob", quoted("b", 90_000)), ("n", "1")])
  expect shrunk(input, 500, rank: "stack").ends_with(`bbb","n":1}`)
}

test "short fields before a first-ranked one stay, whatever its size" {
  stack = quoted("s", each(500..2000))
  input = object([("level", `"error"`), ("stack", stack), ("blob", quoted("b", 9000))])
  expect shrunk(input, 500, rank: "stack").starts_with(`{"level":"error","stack":"sss`)
}

test "bytes that a cut field can't use bring back a dropped one" {
  rows = "[{"{quoted("r", 60)},".repeat(20)}0]"
  expect shrunk(object([("time", quoted("t", 30)), ("rows", rows)]), 100, rank: "rows")
    == object([("time", quoted("t", 30)), ("rows", `["[20 elements omitted]",0]`)])
}

test "of the short fields below a huge one, the better-ranked stays, even if it's longer" {
  input = object([("stack", quoted("s", 500)), ("a", quoted("a", 20)), ("b", quoted("b", 30))])
  expect shrunk(input, 200, rank: "stack,b").ends_with("s\",\"b\":{quoted("b", 30)},{one_gone}}")
}

test "of the dropped fields, the better-ranked comes back, even if it's longer" {
  rows = "[{"{quoted("r", 60)},".repeat(20)}0]"
  input = object([("a", quoted("a", 20)), ("b", quoted("b", 30)), ("rows", rows)])
  expect shrunk(input, 105, rank: "rows,b")
    == "\{\"b\":{quoted("b", 30)},\"rows\":[\"[20 elements omitted]\",0],{one_gone}}"
}

// Otherwise they would all be held, and be trimmed in vain after each further value.
test "a record is rejected as soon as its protected fields are too many, before it ends" {
  policy = policy_of(100, protect: "id")
  start = "[" + `{"id":1},`.repeat(40)
  var line = Line.new(policy, window_size: start.size)
  line.add(start)
  expect line.rejection == :protected_too_large
}

test "a shrunk record that's invalid or too large is rejected, and doesn't stop the program" {
  expect checked("[1]".bytes, 3) == :record("[1]".bytes)
  expect checked(each("[12]", "[1", "1,2", "").bytes, 3) == :rejected(:failed_check)
}

test "a dropped field with a note's name takes no room from those that stay" {
  input = object([("id", "7"), ("_omitted_fields", quoted("x", 99))])
  expected = `{"id":7,"_omitted_fields":1}`
  expect shrunk(input, expected.size, protect: "id") == expected
  expect shrunk(input, expected.size, rank: "id") == expected
}

test "a field with a note's name only stays if there's room for the longer note too" {
  input = object([("_omitted_fields", "7"), ("k".repeat(40), "8")])
  expect shrunk(input, each(41, 42)) == `{"_omitted_fields":2}`
  expect shrunk(input, 43) == `{"_omitted_fields":7,"_omitted_fields_2":1}`
}

test "a number that only fits without its whitespace is kept" {
  expect shrunk(" 12345 ", 5) == "12345"
}

test "an element of up to a quarter of the room comes in whole" {
  row = quoted("r", 200)
  expect shrunk("[{"{row},".repeat(9)}{row}]", 900)
    == "[{row},{row},\"[6 elements omitted]\",{row},{row}]"
}

test "bytes that an array can't use go to a string, even one that comes before it" {
  rows = "[{"{quoted("r", 60)},".repeat(9)}0]"
  limit = each(300..400)
  expect shrunk(object([("text", quoted("t", 500)), ("rows", rows)]), limit).size == limit
}

test "a star stands for a name that has dots in it, such as a host's" {
  status = quoted("s", 100)
  host = object([("status", status), ("log", quoted("x", 500))])
  input = object([("hosts", object([(each("cache", "db.example.com", "10.0.0.1"), host)]))])
  expect shrunk(input, 200, protect: "hosts.*.status").contains(status)
  expect shrunk(input, 200, rank: "hosts.*.status").contains(status)
  expect outcome(input, 100, protect: "hosts.*.status") == :rejected(:protected_too_large)
}

test "a ranked field in the middle of an array is cut to fit, and doesn't go for unranked ones" {
  passed = `{"status":"passed"},`.repeat(15)
  input = "[{passed}\{\"error\":{quoted("e", 400)}},{passed}0]"
  expect shrunk(input, 350, rank: "error").contains("e".repeat(90))
}

// Makes an array of 1,000 rows, with an error in each one whose index is `remainder` mod `period`.
fn rows_with_errors(period: Int, remainder: Int) -> Text {
  rows = List.filled_by(1000, index => {
    object([(if index % period == remainder { "error" } else { "ok" }, "{index}")])
  })

  "[{rows.join(",")}]"
}

test "if an array's ranked elements are too many, the first and last of them stay, and its ends" {
  expect shrunk(rows_with_errors(10, 5), 195, rank: "error")
    == `[{"ok":0},"[4 elements omitted]",{"error":5},"[9 elements omitted]",{"error":15},`
      + `"[969 elements omitted]",{"error":985},"[9 elements omitted]",{"error":995},`
      + `"[3 elements omitted]",{"ok":999}]`
}

test "an array of like elements that each hold a ranked field has one gap" {
  output = shrunk(rows_with_errors(1, 0), each(100, 150, 333, 1000, 4000, 9000), rank: "error")
  expect output.starts_with(`[{"error":0},`) and output.ends_with(`,{"error":999}]`)
  expect output.count("omitted") == 1
}

// Expects that the record comes out as `smallest` at that size, and is only rejected below it.
fn expect_smallest(input: Str, protect: Str, smallest: Str) {
  expect shrunk(input, smallest.size, protect) == smallest
  expect outcome(input, smallest.size - 1, protect) == :rejected(:protected_too_large)
  for extra in 1..40 {
    expect outcome(input, smallest.size + extra, protect) is :record(_)
  }
}

test "a field that's shorter than its note stays, so that the record fits" {
  expect_smallest(
    `{"n":1,"e":{"id":7,"b":` + quoted("x", 200) + "}}",
    "e.id",
    `{"n":1,"e":{"id":7,"_omitted_fields":1}}`,
  )
}

test "elements that are shorter than their notes stay, so that the record fits" {
  expect_smallest(
    `{"a":[{"id":1},0,{"id":2},null,{"id":3,"b":` + quoted("x", 200) + "}]}",
    "a.id",
    `{"a":[{"id":1},0,{"id":2},null,{"id":3,"_omitted_fields":1}]}`,
  )
}

test "short runs stay and long ones go, in an array that's trimmed as it arrives" {
  expect_smallest(
    `{"n":1,"a":[{"id":1},0,{"id":2},`
      + "7,".repeat(400)
      + `{"id":3},null,{"id":4}`
      + ",8".repeat(400)
      + "]}",
    "a.id",
    `{"n":1,"a":[{"id":1},0,{"id":2},"[400 elements omitted]",{"id":3},null,{"id":4},`
      + `"[400 elements omitted]"]}`,
  )
}

test "short elements outlast trimming, in case a protected field comes after them" {
  expect_smallest(
    "[0,[null,[1,2,[3,[4,\{\"b\":{each(quoted("x", 5000), numbers(500))},\"id\":7}]]]]]",
    "id",
    `[0,[null,[1,2,[3,[4,{"id":7,"_omitted_fields":1}]]]]]`,
  )
}

test "short fields outlast trimming, wherever it falls" {
  // The second n is only shorter than its note once the last field has taken the note's name.
  (first, last) = each((`"n":[1,2]`, ""), (`"n":1234567890123456`, `,"_omitted_fields":9`))
  count = each(50..150)
  input = "\{{`"":0,`.repeat(count)}\"e\":\{{first},\"f\":\{\"b\":{numbers(20)},\"id\":7}{last}}}"
  smallest = "\{\"e\":\{{first},\"f\":\{\"id\":7,{one_gone}}{last}},\"_omitted_fields\":{count}}"
  expect shrunk(input, smallest.size, protect: "e.f.id,e._omitted_fields") == smallest
}

test "a record gives the same answer from a file as from a slow pipe" {
  medium = quoted("m", 70)
  input = object([
    ("a", medium),
    ("b", quoted("x", 500)),
    ("c", medium),
    ("d", `"short"`),
    ("e", object([("a", medium)])),
    ("f", "null"),
  ]).into_bytes()

  reads = input.chunks(each(50, 1, 7, 333)).map(piece => copy piece)
  expect run_reads(reads, policy_of(100)) == run_reads([input], policy_of(100))
}

// Puts a value under each of these names in turn, beside 30 short fields at each level.
fn among_short_fields(names: [Str], json: Str) -> Text {
  [name, ..] = names else return copy json
  short = List.filled_by(30, index => "\"f{index}\":{quoted("v", 30)}").join(",")
  "\{\"{name}\":{among_short_fields(names[1..], json)},{short}}"
}

const deep_names: [Str; 4] = ["event", "error", "cause", "stack"]

test "a nested first rank gives up just one quarter of its room" {
  input = among_short_fields(deep_names, quoted("E", 50_000))
  output = shrunk(input, 4096, rank: "event.error.cause.stack")
  expect output.count("E") >= 2900 and output.count(quoted("v", 30)) >= 24
}

test "nested wanted parts give up just one quarter of their room" {
  input = among_short_fields(deep_names, quoted("E", 50_000))
  expect shrunk(input, 4096, keep: ["E"]).count("E") >= 2900
}

test "a better-ranked short field gets the quarter first, even if it's further down" {
  message = "\"message\":{quoted("m", 40)}"
  input = among_short_fields(["error"], "\{\"stack\":{quoted("E", 5000)},{message}}")
  expect shrunk(input, 1000, rank: "error.stack,error.message").contains(message)
}

test "if a rank's fields are too many for the names that lead to them, fewer stay" {
  job = among_short_fields(deep_names, quoted("E", 500))
  output = shrunk(object(List.filled(35, ("job", job))), 4096, rank: "job.event.error.cause.stack")
  expect output.count("E") > 1000 and output.count("vvv") == 0
}

// What `--keep` does to whole records.
import ./helpers { deep, shrunk }

fn frames(package: Str, count: Int) -> Text {
  List.filled_by(count, step => "\\n\\tat {package}.step{step}(Shop.java:{10 + step})").join("")
}

test "each cause in a stack trace stays" {
  input = `{"id":"a41f","stack":"IllegalStateException: checkout`
    + "{frames("web", 20)}\\nCaused by: Timeout"
    + "{frames("pool", 20)}\\nCaused by: deadlock detected{frames("db", 20)}\"}"
  expect shrunk(input, 135, protect: "id", keep: ["Caused by:"])
    == `{"id":"a41f","stack":"[601 chars omitted]\nCaused by: Timeout\n[589 chars omitted]`
      + `\nCaused by: deadlock detected\n[549 chars omitted]"}`
}

test "a match in a long line keeps 200 characters a side, as they were written" {
  input = "\{\"body\":\"{"é".repeat(450)}caf\\u00e9, closed{"z".repeat(330)}café closed"
    + "{"y".repeat(300)}\"}"
  expect shrunk(input, 666, keep: ["café, closed"])
    == "\{\"body\":\"[250 chars omitted]{"é".repeat(200)}caf\\u00e9, closed{"z".repeat(200)}"
      + `[441 chars omitted]"}`
}

test "a stretch between passages stays if it's shorter than its note" {
  lines = `\nERROR one\nWARN two\nok\nERROR three\n`
  input = "\{\"log\":\"{".".repeat(150)}{lines}{"-".repeat(150)}\\nlast WARN\"}"
  expect shrunk(input, 99, keep: ["ERROR", "WARN"])
    == "\{\"log\":\"[150 chars omitted]{lines}[150 chars omitted]\\nlast WARN\"}"
}

// Makes a string with a line between two long ones.
fn amid(line: Str, count: Int) -> Text { "\"{"n".repeat(count)}\\n{line}\\n{"m".repeat(count)}\"" }

test "a passage comes after the better ranks, and before the rest of its own" {
  message = `"msg":"the upload of the nightly export was refused by the storage service"`
  input = "\{{message},\"note\":{amid("upload failed", 120)},\"body\":{amid("retry failed", 120)}}"
  expect shrunk(input, 162, rank: "msg,note", keep: ["failed"])
    == "\{{message},"
      + `"note":"[120 chars omitted]\nupload failed\n[120 chars omitted]","_omitted_fields":1}`
}

test "a passage that can't fit goes, and a record that fits is untouched" {
  input = "\{\"id\":\"a41f\",\"stack\":\"Boom{frames("web", 9)}\\nCaused by: deadlock"
    + "{frames("db", 9)}\"}"
  expect shrunk(input, 33, protect: "id", keep: ["Caused by:"])
    == `{"id":"a41f","_omitted_fields":1}`
  expect shrunk(`{ "m": "Caused by: x" }`, 33, keep: ["Caused by:"]) == `{ "m": "Caused by: x" }`
}

test "short values outlast trimming, in case a match comes after them" {
  input = "[0,\{\"a\":[{"1,".repeat(999)}1],\"b\":{amid("X", 999)}}]"
  smallest = `[0,{"b":"[999 chars omitted]\nX\n[999 chars omitted]","_omitted_fields":1}]`
  expect shrunk(input, smallest.size, keep: ["X"]) == smallest
}

test "a string inside 32 branches is searched, but a branch there isn't" {
  expect shrunk(deep(amid("X", 999), 32), 109, keep: ["X"])
    == deep(`"[999 chars omitted]\nX\n[999 chars omitted]"`, 32)
  expect shrunk(deep(amid("X", 999), 33), 200, keep: ["X"]) == deep(`"[1 element omitted]"`, 33)
}

// Writes `count` rows, of which those that are listed have other fields than a status of "ok".
fn rows(count: Int, special: [(Int, Text)]) -> Text {
  all = List.filled_by(count, sku => {
    fields = special.first_where(((at, _)) => at == sku)?.1 else `"status": "ok"`
    "\{\"sku\": {sku}, {fields}}"
  })

  "[{all.join(", ")}]"
}

test "a row stays whole if it holds a match at any depth, but not for a name or another case" {
  batch = rows(60, [
    (17, `"status": "failed"`),
    (25, `"failed": 0`),
    (30, `"status": "FAILED"`),
    (41, `"tries": [{"ms": 9, "error": "charge failed"}]`),
  ])

  expect shrunk("\{\"rows\": {batch}}", 165, keep: ["failed"])
    == `{"rows":["[17 elements omitted]",{"sku":17,"status":"failed"},"[23 elements omitted]",`
      + `{"sku":41,"tries":[{"ms":9,"error":"charge failed"}]},"[18 elements omitted]"]}`
}

test "an element of 1,000 bytes is a row, and in a larger one only the passage is wanted" {
  log = "\"log\":\"{"a".repeat(60)}\\nfailed\\n{"b".repeat(60)}\""
  large = "\{\"n\":1,\"pad\":\"{"p".repeat(846)}\",{log}}"
  row = "\{\"n\":3,\"pad\":\"{"p".repeat(845)}\",{log}}"
  expect row.size == 1000 and large.size == 1001

  spaced = row.replace(",", each(",", " , "))
  input = "\{\"jobs\":[{large},\"{"q".repeat(300)}\",\"{"r".repeat(300)}\",{spaced}]}"
  expect shrunk(input, 1111, keep: ["failed"])
    == `{"jobs":[{"log":"[60 chars omitted]\nfailed\n[60 chars omitted]","_omitted_fields":2},`
      + "\"[2 elements omitted]\",{row}]}"
}

test "a match in a protected field makes its row wanted" {
  pad = `"pad":"pppppppppppppppppppp"`
  batch = rows(99, [(50, pad + `, "error": {"codes": ["X"]}`), (60, pad + `, "error": {"X": 1}`)])
  smallest = `["[50 elements omitted]",{"sku":50,`
    + pad
    + `,"error":{"codes":["X"]}},`
    + `"[9 elements omitted]",{"error":{"X":1},"_omitted_fields":2},"[38 elements omitted]"]`
  expect shrunk(batch, smallest.size, protect: "error", keep: ["X"]) == smallest
}

test "each field of a row keeps its rank, even if the row is many times the limit" {
  (id, pad) = ("\"id\": \"{"i".repeat(20)}\"", "\"pad\": [{"1,".repeat(400)}1]")
  batch = rows(3, [(0, id), (1, "{id}, {pad}, \"status\": \"X\""), (2, id)])
  smallest = `["[1 element omitted]",{"id":"iiiiiiiiiiiiiiiiiiii","_omitted_fields":3},`
    + `"[1 element omitted]"]`
  expect shrunk(batch, smallest.size, rank: "id", keep: ["X"]) == smallest
}

test "a number isn't searched" {
  expect shrunk("[{"1,".repeat(50)}404{",1".repeat(50)}]", 60, keep: ["404"]).count("404") == 0
}

fn failed_every(period: Int, count: Int) -> Text {
  rows(
    count,
    List.filled_by(count / period, at => (at * period + period / 2, `"status": "failed"`)),
  )
}

test "if the wanted rows don't all fit, the first and last stay, and the array's ends" {
  expect shrunk(failed_every(10, 1000), 300, keep: ["failed"])
    == `[{"sku":0,"status":"ok"},"[4 elements omitted]",{"sku":5,"status":"failed"},`
      + `"[9 elements omitted]",{"sku":15,"status":"failed"},"[969 elements omitted]",`
      + `{"sku":985,"status":"failed"},"[9 elements omitted]",{"sku":995,"status":"failed"},`
      + `"[3 elements omitted]",{"sku":999,"status":"ok"}]`
}

test "if there's room for just one wanted row, it's the last" {
  expect shrunk(failed_every(10, 1000), 80, keep: ["failed"])
    == `["[995 elements omitted]",{"sku":995,"status":"failed"},"[4 elements omitted]"]`
}

test "wanted parts that don't all fit share the room, and short fields stay beside them" {
  stack = List.filled_by(500, at => "{frames("db", 2)}\\nCaused by: {at}").join("")
  input = `{"time":1700000000,"level":"error","error":{"stack":"`
    + stack
    + `"},"rows":`
    + "{failed_every(10, 1000)},\"body\":\"{"b".repeat(9000)}\"}"
  output = shrunk(input, 1000, keep: ["failed", "Caused by:"])
  expect output.starts_with(`{"time":1700000000,"level":"error",`)
  for part in [`\nCaused by: 0\n`, `\nCaused by: 499"`, `{"sku":5,"status":"failed"}`, "995"] {
    expect output.contains(part)
  }

  expect output.count("Caused by:") >= 8 and output.count("failed") >= 6
}

test "if an object's fields are too many for each to show its passage, fewer stay" {
  fields = List.filled_by(30, at => "\"job{at}\":\{\"log\":{amid("X failed", 300)},\"n\":1}")
  output = shrunk("\{{fields.join(",")}}", 1200, keep: ["X"])
  expect output.count(`\nX failed\n`) == output.count("job") and output.count("job") >= 12
}

test "a row that's too large for its room keeps its match" {
  fields = List.filled_by(40, at => "\"field{at}\":{at}").join(",")
  row = each(amid("X is the cause", 400), "\{{fields},\"error\":{amid("X is the cause", 99)}}")
  expect shrunk("[1,{row},2]", 150, keep: ["X"]).contains(`\nX is the cause\n`)
}

test "a wanted row in the middle doesn't come in as one of the array's ends" {
  batch = rows(99, [10, 97, 98].map(at => (at, "\"status\": \"failed\"")))
  output = shrunk(batch, each(60..140), keep: ["failed"])
  expect output.contains(`"sku":10,`) or not output.contains(`"sku":97,`)
}

test "a deep record that was shrunk before takes no longer the second time" {
  nested = (`{"cause":`.repeat(30), `,"_omitted_fields":1}`.repeat(30))
  stack = "{"x".repeat(500)}Caused by: deadlock{"y".repeat(500)}"
  expect shrunk("{nested.0}\{\"stack\":\"{stack}\"}{nested.1}", 969, keep: ["Caused by: deadlock"])
    == nested.0 + `{"stack":"[500 chars omitted]Caused by: deadlock[500 chars omitted]"}` + nested.1
}

// Writes an array of `count` items, of which the one at this index is special.
fn among(count: Int, index: Int, special: Str, ordinary: fn(Int) -> Text) -> Text {
  "[{List.filled_by(count, at => if at == index { copy special } else { ordinary(at) }).join(",")}]"
}

fn errors_with_cause() -> Text {
  "[\{\"id\":1,\"frames\":{among(40, 20, `"Caused by: deadlock"`, at => "\"at app.step{at}\"")}}]"
}

test "a row that's too large keeps a match that's in an array inside it" {
  input = "\{\"errors\":{errors_with_cause()}}"
  expect shrunk(input, each(102, 120, 500, 660), keep: ["Caused by:"])
    .contains(`"Caused by: deadlock"`)
  expect shrunk(input.replace(`"id":1,`, ""), 95, keep: ["Caused by:"])
    == `{"errors":[{"frames":["[20 elements omitted]","Caused by: deadlock",`
      + `"[19 elements omitted]"]}]}`
}

test "a row that's too large keeps the smaller row inside it" {
  expect shrunk("\{\"rows\":[{among(71, 30, `"failed"`, _ => `"ok"`)}]}", 69, keep: ["failed"])
    == `{"rows":[["[30 elements omitted]","failed","[40 elements omitted]"]]}`

  steps = among(25, 12, `{"n":12,"status":"failed"}`, at => "\{\"n\":{at},\"status\":\"ok\"}")
  expect shrunk("\{\"jobs\":[\{\"steps\":{steps}}]}", 97, keep: ["failed"])
    == `{"jobs":[{"steps":["[12 elements omitted]",{"n":12,"status":"failed"},`
      + `"[12 elements omitted]"]}]}`
}

test "rows that share the room each keep their match" {
  input = "\{{List.filled_by(40, at => "\"errors{at}\":{errors_with_cause()}").join(",")}}"
  expect shrunk(input, each(6000, 16_384), keep: ["Caused by:"]).count(`"Caused by: deadlock"`)
    == 40
}

const no_connection = "java.sql.SQLTransientConnectionException: Connection is not available"

fn in_long_line(text: Str) -> Text { "\"{"a".repeat(500)}{text}{"b".repeat(600)}\"" }

test "a passage that's too large keeps a long match whole" {
  input = "\{\"msg\":{in_long_line(no_connection)}}"
  expect shrunk(input, 117, keep: [no_connection])
    == "\{\"msg\":\"[500 chars omitted]{no_connection}[600 chars omitted]\"}"
  expect shrunk(input, each(150, 500), keep: [no_connection]).contains("aaa{no_connection}bbb")
}

test "passages that share the room each keep their match" {
  input = "\{{List.filled_by(40, at => "\"m{at}\":{in_long_line(no_connection)}").join(",")}}"
  expect shrunk(input, each(4631, 16_384), keep: [no_connection]).count(no_connection) == 40
}

test "a passage that's too large keeps its last match, and then its first" {
  refused = "upstream connection refused by peer"
  input = "\{\"msg\":{in_long_line("{refused}{"-".repeat(90)}{refused}")}}"
  expect shrunk(input, 83, keep: [refused])
    == "\{\"msg\":\"[625 chars omitted]{refused}[600 chars omitted]\"}"
  expect shrunk(input, 136, keep: [refused])
    == "\{\"msg\":\"[500 chars omitted]{refused}[90 chars omitted]{refused}[600 chars omitted]\"}"
  expect shrunk(input, 400, keep: [refused]).count(refused) == 2
}

test "of two passages, the last one's match gets the room first, even if it has to be cut" {
  input = in_long_line("{no_connection}{"-".repeat(500)}{no_connection}")
  (limit, count) = each((100, 0), (110, 1), (196, 1), (197, 2), (260, 2))
  output = shrunk(input, limit, keep: [no_connection])
  expect output.count(no_connection) == count
  expect output.count("java.sql.SQLTransientConnectionException") == max(count, 1)
}

test "a field whose match fits stays before one whose match is too long or too deep" {
  other = each(in_long_line(no_connection), deep(amid("X", 999), 25))
  input = "\{\"e\":\{\"a\":{amid("X", 999)},\"b\":{other}},\"c\":{other}}"
  expect shrunk(input, each(100..120), keep: ["X", no_connection]).contains("X")
}

test "short fields don't take the room that one of several matches needs" {
  long = in_long_line("X")
  smallest = `{"a":"[500 chars omitted]X[600 chars omitted]","_omitted_fields":2}`
  expect shrunk("\{\"n\":1,\"a\":{long},\"b\":{long}}", smallest.size, keep: ["X"]) == smallest
}

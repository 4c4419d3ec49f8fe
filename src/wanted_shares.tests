// How wanted parts get the room: beside other ranks, in an array, in an object, and in a cut row.
import ./helpers { amid, deep, failed_every, frames, in_long_line, no_connection, rows, shrunk }

test "a passage comes after the better ranks, and before the rest of its own" {
  message = `"msg":"the upload of the nightly export was refused by the storage service"`
  input = "\{{message},\"note\":{amid("upload failed", 120)},\"body\":{amid("retry failed", 120)}}"
  expect shrunk(input, 162, rank: "msg,note", keep: ["failed"])
    == "\{{message},"
      + `"note":"[120 chars omitted]\nupload failed\n[120 chars omitted]","_omitted_fields":1}`
}

test "a passage that can't fit goes, and a record that fits is untouched" {
  input = "\{\"id\":\"a41f\",\"stack\":\"Boom{frames("web", 9)}\\nCaused by: deadlock"
    + "{frames("db", 9)}\"}"
  expect shrunk(input, 33, protect: "id", keep: ["Caused by:"])
    == `{"id":"a41f","_omitted_fields":1}`
  expect shrunk(`{ "m": "Caused by: x" }`, 33, keep: ["Caused by:"]) == `{ "m": "Caused by: x" }`
}

test "wanted parts that don't all fit share the room, and short fields stay beside them" {
  stack = List.filled_by(500, at => "{frames("db", 2)}\\nCaused by: {at}").join("")
  input = `{"time":1700000000,"level":"error","error":{"stack":"`
    + stack
    + `"},"rows":`
    + "{failed_every(10, 1000)},\"body\":\"{"b".repeat(9000)}\"}"
  output = shrunk(input, 1000, keep: ["failed", "Caused by:"])
  expect output.starts_with(`{"time":1700000000,"level":"error",`)
  for part in [`\nCaused by: 0\n`, `\nCaused by: 499"`, `{"sku":5,"status":"failed"}`, "995"] {
    expect output.contains(part)
  }

  expect output.count("Caused by:") >= 8 and output.count("failed") >= 6
}

test "if the wanted rows don't all fit, the first and last stay, and the array's ends" {
  expect shrunk(failed_every(10, 1000), 300, keep: ["failed"])
    == `[{"sku":0,"status":"ok"},"[4 elements omitted]",{"sku":5,"status":"failed"},`
      + `"[9 elements omitted]",{"sku":15,"status":"failed"},"[969 elements omitted]",`
      + `{"sku":985,"status":"failed"},"[9 elements omitted]",{"sku":995,"status":"failed"},`
      + `"[3 elements omitted]",{"sku":999,"status":"ok"}]`
}

test "of the wanted rows between the first and the last, the later gets the room first" {
  expect shrunk("\{\"rows\":{failed_every(10, 100).replace(" ", "")}}", 214, keep: ["failed"])
    == `{"rows":[{"sku":0,"status":"ok"},"[4 elements omitted]",{"sku":5,"status":"failed"},`
      + `"[79 elements omitted]",{"sku":85,"status":"failed"},"[9 elements omitted]",`
      + `{"sku":95,"status":"failed"},"[4 elements omitted]"]}`
}

test "if there's room for just one wanted row, it's the last" {
  expect shrunk(failed_every(10, 1000), 80, keep: ["failed"])
    == `["[995 elements omitted]",{"sku":995,"status":"failed"},"[4 elements omitted]"]`
}

test "a wanted row in the middle doesn't come in as one of the array's ends" {
  batch = rows(99, [10, 97, 98].map(at => (at, "\"status\": \"failed\"")))
  output = shrunk(batch, each(60..140), keep: ["failed"])
  expect output.contains(`"sku":10,`) or not output.contains(`"sku":97,`)
}

test "if an object's fields are too many for each to show its passage, fewer stay" {
  fields = List.filled_by(30, at => "\"job{at}\":\{\"log\":{amid("X failed", 300)},\"n\":1}")
  output = shrunk("\{{fields.join(",")}}", 1200, keep: ["X"])
  expect output.count(`\nX failed\n`) == output.count("job") and output.count("job") >= 12
}

test "passages that share the room each keep their match" {
  input = "\{{List.filled_by(40, at => "\"m{at}\":{in_long_line(no_connection)}").join(",")}}"
  expect shrunk(input, each(4631, 16_384), keep: [no_connection]).count(no_connection) == 40
}

test "a field whose match fits stays before one whose match is too long or too deep" {
  other = each(in_long_line(no_connection), deep(amid("X", 999), 25))
  input = "\{\"e\":\{\"a\":{amid("X", 999)},\"b\":{other}},\"c\":{other}}"
  expect shrunk(input, each(100..120), keep: ["X", no_connection]).contains("X")
}

test "a deep record that was shrunk before takes no longer the second time" {
  nested = (`{"cause":`.repeat(30), `,"_omitted_fields":1}`.repeat(30))
  stack = "{"x".repeat(500)}Caused by: deadlock{"y".repeat(500)}"
  expect shrunk("{nested.0}\{\"stack\":\"{stack}\"}{nested.1}", 969, keep: ["Caused by: deadlock"])
    == nested.0 + `{"stack":"[500 chars omitted]Caused by: deadlock[500 chars omitted]"}` + nested.1
}

// Writes an array of `count` items, of which the one at this index is special.
fn among(count: Int, index: Int, special: Str, ordinary: fn(Int) -> Text) -> Text {
  "[{List.filled_by(count, at => if at == index { copy special } else { ordinary(at) }).join(",")}]"
}

fn errors_with_cause() -> Text {
  "[\{\"id\":1,\"frames\":{among(40, 20, `"Caused by: deadlock"`, at => "\"at app.step{at}\"")}}]"
}

test "a row that's too large for its room keeps its match" {
  fields = List.filled_by(40, at => "\"field{at}\":{at}").join(",")
  row = each(amid("X is the cause", 400), "\{{fields},\"error\":{amid("X is the cause", 99)}}")
  expect shrunk("[1,{row},2]", 150, keep: ["X"]).contains(`\nX is the cause\n`)
}

test "a row that's too large keeps a match that's in an array inside it" {
  input = "\{\"errors\":{errors_with_cause()}}"
  expect shrunk(input, each(102, 120, 500, 660), keep: ["Caused by:"])
    .contains(`"Caused by: deadlock"`)
  expect shrunk(input.replace(`"id":1,`, ""), 95, keep: ["Caused by:"])
    == `{"errors":[{"frames":["[20 elements omitted]","Caused by: deadlock",`
      + `"[19 elements omitted]"]}]}`
}

test "a row that's too large keeps the smaller row inside it" {
  expect shrunk("\{\"rows\":[{among(71, 30, `"failed"`, _ => `"ok"`)}]}", 69, keep: ["failed"])
    == `{"rows":[["[30 elements omitted]","failed","[40 elements omitted]"]]}`

  steps = among(25, 12, `{"n":12,"status":"failed"}`, at => "\{\"n\":{at},\"status\":\"ok\"}")
  expect shrunk("\{\"jobs\":[\{\"steps\":{steps}}]}", 97, keep: ["failed"])
    == `{"jobs":[{"steps":["[12 elements omitted]",{"n":12,"status":"failed"},`
      + `"[12 elements omitted]"]}]}`
}

test "a row that's too large keeps its ranked field, and the smaller row inside it" {
  steps = among(41, 20, `"failed"`, _ => `"ok"`)
  job = "\{\"id\":7,\"pad\":\"{"p".repeat(300)}\",\"steps\":{steps}}"
  input = "\{\"jobs\":{among(91, 30, job, _ => `"skipped"`)}}"
  expect shrunk(input, 154, rank: "jobs.id", keep: ["failed"])
    == `{"jobs":["[30 elements omitted]",{"id":7,"steps":["[20 elements omitted]","failed",`
      + `"[20 elements omitted]"],"_omitted_fields":1},"[60 elements omitted]"]}`
}

test "rows that share the room each keep their match" {
  input = "\{{List.filled_by(40, at => "\"errors{at}\":{errors_with_cause()}").join(",")}}"
  expect shrunk(input, each(6000, 16_384), keep: ["Caused by:"]).count(`"Caused by: deadlock"`)
    == 40
}

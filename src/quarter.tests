// The quarter for short fields: that they get it, which get it first, and that there's only one.
import ./helpers { among_short_fields, deep_names, in_long_line, object, quoted, shrunk }

test "a huge field of the first rank leaves room for short ones below it" {
  input = object([("stack", quoted("s", 900)), ("level", `"error"`), ("time", "1700000000")])
  expect shrunk(input, 300, rank: "stack").ends_with(`s","level":"error","time":1700000000}`)
}

test "short fields before a first-ranked one stay, whatever its size" {
  stack = quoted("s", each(500..2000))
  input = object([("level", `"error"`), ("stack", stack), ("blob", quoted("b", 9000))])
  expect shrunk(input, 500, rank: "stack").starts_with(`{"level":"error","stack":"sss`)
}

test "of the short fields below a huge one, the better-ranked stays, even if it's longer" {
  input = object([("stack", quoted("s", 500)), ("a", quoted("a", 20)), ("b", quoted("b", 30))])
  expect shrunk(input, 200, rank: "stack,b")
    .ends_with("s\",\"b\":{quoted("b", 30)},\"_omitted_fields\":1}")
}

test "a better-ranked short field gets the quarter first, even if it's further down" {
  message = "\"message\":{quoted("m", 40)}"
  input = among_short_fields(["error"], "\{\"stack\":{quoted("E", 5000)},{message}}")
  expect shrunk(input, 1000, rank: "error.stack,error.message").contains(message)
}

// Writes eight short fields, whose names start with this letter.
fn eight_fields(letter: Str) -> Text {
  List.filled_by(8, index => "\"{letter}{index}\":{quoted("v", 20)}").join(",")
}

test "the quarter goes to the best rank, and then to the outermost" {
  code = `"code":"DB_DEADLOCK_DETECTED"`
  error = "\{\"stack\":{quoted("E", 2000)},{code},{eight_fields("e")}}"
  input = "\{\"event\":\{\"error\":{error},{eight_fields("d")}},{eight_fields("t")}}"
  stack = "\"{"E".repeat(115)}[1770 chars omitted]{"E".repeat(115)}\""
  expect shrunk(input, 400, rank: "event.error.stack,event.error.code")
    == "\{\"event\":\{\"error\":\{\"stack\":{stack},{code},"
      + `"_omitted_fields":8},"_omitted_fields":8},`
      + "\"t0\":{quoted("v", 20)},\"_omitted_fields\":7}"
}

test "short fields don't take the room that one of several matches needs" {
  long = in_long_line("X")
  smallest = `{"a":"[500 chars omitted]X[600 chars omitted]","_omitted_fields":2}`
  expect shrunk("\{\"n\":1,\"a\":{long},\"b\":{long}}", smallest.size, keep: ["X"]) == smallest
}

test "a nested first rank gives up just one quarter of its room" {
  input = among_short_fields(deep_names, quoted("E", 50_000))
  output = shrunk(input, 4096, rank: "event.error.cause.stack")
  expect output.count("E") >= 2900 and output.count(quoted("v", 30)) >= 24
}

test "nested wanted parts give up just one quarter of their room" {
  input = among_short_fields(deep_names, quoted("E", 50_000))
  expect shrunk(input, 4096, keep: ["E"]).count("E") >= 2900
}

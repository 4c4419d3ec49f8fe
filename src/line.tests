import ./helpers { policy_of, run }

fn outcome(input: Str, limit: Int, protect: Str = "", rank: Str = "") -> Outcome {
  run(input, policy_of(limit, protect, rank))
}

fn shrunk(input: Str, limit: Int, protect: Str = "", rank: Str = "") -> Text {
  :record(bytes) = outcome(input, limit, protect, rank) else panic("the record was rejected")
  bytes.utf8_lossy()
}

fn quoted(letter: Str, count: Int) -> Text { "\"{letter.repeat(count)}\"" }

test "whitespace goes first, and all else keeps its spelling" {
  expect shrunk(`{ "a b" : [ 1.50 , "\u00e9" , { } ] , "a b" : null }`, 37)
    == `{"a b":[1.50,"\u00e9",{}],"a b":null}`
}

test "a number or a name that's over the limit is left out whole" {
  expect shrunk("[-1.{"5".repeat(97)}]", 50) == `["[100 chars omitted]"]`
  expect shrunk("\{{quoted("k", 99)}:1,\"a\":2}", 50) == `{"a":2,"_omitted_fields":1}`
}

test "a very deep branch is kept whole or summarized" {
  opening = "[".repeat(32)
  closing = "]".repeat(32)
  expect shrunk("{opening}[[1,2]]{closing} ", 71) == "{opening}[[1,2]]{closing}"
  expect shrunk("{opening}\{\"a\":[1,2],\"b\":{quoted("x", 999)}}{closing}", 200)
    == "{opening}\{\"_omitted_fields\":2}{closing}"
}

test "a protected field that's over the limit rejects the record" {
  expect outcome("\{\"id\":{quoted("x", 99)}}", 50, protect: "id")
    == :rejected(:protected_too_large)
  expect outcome("\{{quoted("k", 99)}:\{\"id\":1}}", 50, protect: "*.id")
    == :rejected(:protected_too_large)
}

test "a very deep branch is protected if a protected path could lead into it" {
  input = "{"[".repeat(40)}\{\"id\":1,\"b\":{quoted("x", 999)}}{"]".repeat(40)}"
  expect outcome(input, 200, protect: "id") == :rejected(:protected_too_large)
}

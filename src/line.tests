// What becomes of a line: when it's shrunk, when it's rejected, and that its pieces don't matter.
import ./helpers { numbers, object, outcome_of, policy_of, quoted, run_reads, shrunk }

test "whitespace goes first, and all else keeps its spelling" {
  expect shrunk(`{ "a b" : [ 1.50 , "\u00e9" , { } ] , "a b" : null }`, 37)
    == `{"a b":[1.50,"\u00e9",{}],"a b":null}`
}

test "a number that only fits without its whitespace is kept" {
  expect shrunk(" 12345 ", 5) == "12345"
}

test "a record is rejected if even its summary is over the limit" {
  expect shrunk(numbers(50), 25) == `["[50 elements omitted]"]`
  expect outcome_of(numbers(50), 24) == :rejected(:limit_too_small)
}

test "a protected field stays whole to the last byte, and then the record is rejected" {
  input = object([("junk", quoted("j", 99)), ("id", numbers(20))])
  expected = "\{\"id\":{numbers(20)},\"_omitted_fields\":1}"
  expect shrunk(input, expected.size, protect: "id") == expected
  expect outcome_of(input, expected.size - 1, protect: "id") == :rejected(:protected_too_large)
}

// Otherwise they would all be held, and be trimmed in vain after each further value.
test "a record is rejected as soon as its protected fields are too many, before it ends" {
  policy = policy_of(100, protect: "id")
  start = "[" + `{"id":1},`.repeat(40)
  var line = Line.new(policy, window_size: start.size)
  line.add(start)
  expect line.rejection == :protected_too_large
}

test "a shrunk record that's invalid or too large is rejected, and doesn't stop the program" {
  expect checked("[1]".bytes, 3) == :record("[1]".bytes)
  expect checked(each("[12]", "[1", "1,2", "").bytes, 3) == :rejected(:failed_check)
}

test "a record gives the same answer from a file as from a slow pipe" {
  medium = quoted("m", 70)
  input = object([
    ("a", medium),
    ("b", quoted("x", 500)),
    ("c", medium),
    ("d", `"short"`),
    ("e", object([("a", medium)])),
    ("f", "null"),
  ]).into_bytes()

  reads = input.chunks(each(50, 1, 7, 333)).map(piece => copy piece)
  expect run_reads(reads, policy_of(100)) == run_reads([input], policy_of(100))
}

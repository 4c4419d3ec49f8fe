// What a record's strings keep of their passages. excerpt.tests tries one string at a time.
import ./helpers { in_long_line, no_connection, shrunk }

test "a stretch between passages stays if it's shorter than its note" {
  lines = `\nERROR one\nWARN two\nok\nERROR three\n`
  input = "\{\"log\":\"{".".repeat(150)}{lines}{"-".repeat(150)}\\nlast WARN\"}"
  expect shrunk(input, 99, keep: ["ERROR", "WARN"])
    == "\{\"log\":\"[150 chars omitted]{lines}[150 chars omitted]\\nlast WARN\"}"
}

test "a passage that's too large keeps a long match whole" {
  input = "\{\"msg\":{in_long_line(no_connection)}}"
  expect shrunk(input, 117, keep: [no_connection])
    == "\{\"msg\":\"[500 chars omitted]{no_connection}[600 chars omitted]\"}"
  expect shrunk(input, each(150, 500), keep: [no_connection]).contains("aaa{no_connection}bbb")
}

test "a passage that's too large keeps its last match, and then its first" {
  refused = "upstream connection refused by peer"
  input = "\{\"msg\":{in_long_line("{refused}{"-".repeat(90)}{refused}")}}"
  expect shrunk(input, 83, keep: [refused])
    == "\{\"msg\":\"[625 chars omitted]{refused}[600 chars omitted]\"}"
  expect shrunk(input, 136, keep: [refused])
    == "\{\"msg\":\"[500 chars omitted]{refused}[90 chars omitted]{refused}[600 chars omitted]\"}"
  expect shrunk(input, 400, keep: [refused]).count(refused) == 2
}

test "of two passages, the last one's match gets the room first, even if it has to be cut" {
  input = in_long_line("{no_connection}{"-".repeat(500)}{no_connection}")
  (limit, count) = each((100, 0), (110, 1), (196, 1), (197, 2), (260, 2))
  output = shrunk(input, limit, keep: [no_connection])
  expect output.count(no_connection) == count
  expect output.count("java.sql.SQLTransientConnectionException") == max(count, 1)
}

test "a last match that can't fit keeps its start, with a little of what's before it" {
  text = "{"a".repeat(300)}{no_connection}{"-".repeat(500)}{no_connection}{"b".repeat(300)}"
  expect shrunk("\{\"msg\":\"{text}\"}", 108, keep: [no_connection])
    == `{"msg":"[864 chars omitted]-----java.sql.SQLTransientConnectionException: Connection is`
      + `[314 chars omitted]"}`
}

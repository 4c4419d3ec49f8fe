// Where the bytes go that a child was granted and couldn't use.
import ./helpers { object, quoted, shrunk }

test "bytes that an array can't use go to a string, even one that comes before it" {
  rows = "[{"{quoted("r", 60)},".repeat(9)}0]"
  limit = each(300..400)
  expect shrunk(object([("text", quoted("t", 500)), ("rows", rows)]), limit).size == limit
}

test "bytes that a cut field can't use bring back a dropped one" {
  rows = "[{"{quoted("r", 60)},".repeat(20)}0]"
  expect shrunk(object([("time", quoted("t", 30)), ("rows", rows)]), 100, rank: "rows")
    == object([("time", quoted("t", 30)), ("rows", `["[20 elements omitted]",0]`)])
}

test "of the dropped fields, the better-ranked comes back, even if it's longer" {
  rows = "[{"{quoted("r", 60)},".repeat(20)}0]"
  input = object([("a", quoted("a", 20)), ("b", quoted("b", 30)), ("rows", rows)])
  expect shrunk(input, 105, rank: "rows,b")
    == "\{\"b\":{quoted("b", 30)},\"rows\":[\"[20 elements omitted]\",0],\"_omitted_fields\":1}"
}

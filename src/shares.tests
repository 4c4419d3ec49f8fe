// How the room is divided: first within one rank, then between ranks, and then around an object's
// note.
import ./helpers { among_short_fields, deep_names, numbers, object, quoted, shrunk }

test "a long string loses its middle, and its short neighbors stay" {
  expect shrunk(object([("level", `"error"`), ("text", quoted("x", 500)), ("n", "7")]), 64)
    == `{"level":"error","text":"xxxxxx[488 chars omitted]xxxxxx","n":7}`
}

test "bulky fields of one rank get equal shares" {
  expect shrunk(object([("a", quoted("a", 200)), ("b", quoted("b", 900))]), 61)
    == `{"a":"aa[196 chars omitted]aa","b":"bb[896 chars omitted]bb"}`
}

test "an object with too many fields drops the bulkiest" {
  input = object([("a", quoted("a", 30)), ("b", "1"), ("c", quoted("c", 30)), ("d", "2")])
  expect shrunk(input, 40) == `{"b":1,"d":2,"_omitted_fields":2}`
}

test "a branch becomes a summary where its share runs out" {
  nested = object([("a", object([("b", object([("c", numbers(99)), ("d", numbers(99))]))]))])
  expect shrunk(nested, 45) == `{"a":{"b":{"_omitted_fields":2}}}`
}

test "a long array keeps its ends" {
  expect shrunk(numbers(100), 43) == `[0,1,2,3,"[93 elements omitted]",97,98,99]`
}

test "bulky elements are cut, so that both ends can stay" {
  expect shrunk("[{quoted("a", 200)},{quoted("b", 900)}]", 200).contains(`a","b`)
}

test "an element of up to a quarter of the room comes in whole" {
  row = quoted("r", 200)
  expect shrunk("[{"{row},".repeat(9)}{row}]", 900)
    == "[{row},{row},\"[6 elements omitted]\",{row},{row}]"
}

test "a string and an array share the room, and no character is split" {
  message = "\"{"é".repeat(40)}{"😀".repeat(40)}\""
  frames = "[{List.filled_by(300, index => "{index + 1}").join(",")}]"
  expect shrunk(object([("level", `"error"`), ("msg", message), ("frames", frames)]), 120)
    == `{"level":"error","msg":"ééééé[73 chars omitted]😀😀",`
      + `"frames":[1,2,3,4,5,6,"[292 elements omitted]",299,300]}`
}

test "a lower rank is cut first, even if it's smaller" {
  input = object([("a", quoted("a", 50)), ("b", object([("c", quoted("c", 100))]))])
  expect shrunk(input, 141, rank: "b.c")
    == object([("a", `"a[48 chars omitted]a"`), ("b", object([("c", quoted("c", 100))]))])
}

test "an element with a protected field stays, even in the middle" {
  padding = "{quoted("x", 99)},".repeat(5)
  expect shrunk("[{padding}\{\"id\":7},{padding}0]", 56, protect: "id")
    == `["[5 elements omitted]",{"id":7},"[6 elements omitted]"]`
}

test "a ranked field in the middle of an array is cut to fit, and doesn't go for unranked ones" {
  passed = `{"status":"passed"},`.repeat(15)
  input = "[{passed}\{\"error\":{quoted("e", 400)}},{passed}0]"
  expect shrunk(input, 350, rank: "error").contains("e".repeat(90))
}

// Makes an array of 1,000 rows, with an error in each one whose index is `remainder` mod `period`.
fn rows_with_errors(period: Int, remainder: Int) -> Text {
  rows = List.filled_by(1000, index => {
    object([(if index % period == remainder { "error" } else { "ok" }, "{index}")])
  })

  "[{rows.join(",")}]"
}

test "if an array's ranked elements are too many, the first and last of them stay, and its ends" {
  expect shrunk(rows_with_errors(10, 5), 195, rank: "error")
    == `[{"ok":0},"[4 elements omitted]",{"error":5},"[9 elements omitted]",{"error":15},`
      + `"[969 elements omitted]",{"error":985},"[9 elements omitted]",{"error":995},`
      + `"[3 elements omitted]",{"ok":999}]`
}

test "an array of like elements that each hold a ranked field has one gap" {
  output = shrunk(rows_with_errors(1, 0), each(100, 150, 333, 1000, 4000, 9000), rank: "error")
  expect output.starts_with(`[{"error":0},`) and output.ends_with(`,{"error":999}]`)
  expect output.count("omitted") == 1
}

test "if a rank's fields are too many for the names that lead to them, fewer stay" {
  job = among_short_fields(deep_names, quoted("E", 500))
  output = shrunk(object(List.filled(35, ("job", job))), 4096, rank: "job.event.error.cause.stack")
  expect output.count("E") > 1000 and output.count("vvv") == 0
}

test "a dropped field with a note's name takes no room from those that stay" {
  input = object([("id", "7"), ("_omitted_fields", quoted("x", 99))])
  expected = `{"id":7,"_omitted_fields":1}`
  expect shrunk(input, expected.size, protect: "id") == expected
  expect shrunk(input, expected.size, rank: "id") == expected
}

test "a field with a note's name stays beside a protected one, and the note takes another" {
  input = object([("id", "7"), ("_omitted_fields", "3"), ("k".repeat(50), quoted("x", 50))])
  expect shrunk(input, 60, protect: "id") == `{"id":7,"_omitted_fields":3,"_omitted_fields_2":1}`
}

test "a field with a note's name only stays if there's room for the longer note too" {
  input = object([("_omitted_fields", "7"), ("k".repeat(40), "8")])
  expect shrunk(input, each(41, 42)) == `{"_omitted_fields":2}`
  expect shrunk(input, 43) == `{"_omitted_fields":7,"_omitted_fields_2":1}`
}

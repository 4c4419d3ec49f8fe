// Values that are shorter than their notes stay.
import ./helpers { expect_smallest, quoted }

test "a field that's shorter than its note stays, so that the record fits" {
  expect_smallest(
    `{"n":1,"e":{"id":7,"b":` + quoted("x", 200) + "}}",
    "e.id",
    `{"n":1,"e":{"id":7,"_omitted_fields":1}}`,
  )
}

test "elements that are shorter than their notes stay, so that the record fits" {
  expect_smallest(
    `{"a":[{"id":1},0,{"id":2},null,{"id":3,"b":` + quoted("x", 200) + "}]}",
    "a.id",
    `{"a":[{"id":1},0,{"id":2},null,{"id":3,"_omitted_fields":1}]}`,
  )
}

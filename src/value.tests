import ./passages { Finder }

// Tests don't keep the originals, so any will do.
fn block_of(take json: List<u8>?, summary: Summary, rank: Rank = 2) -> Block {
  Block.new(rank, json, summary, proof_only(Verbatim { kind: :scalar, rank, json: [] }))
}

fn digit(position: Int, label: Str = "", rank: Rank = 2) -> Child {
  block = block_of(copy "{position}".bytes, :characters(1), rank)
  Child { position, label: label.bytes, value: :block(block) }
}

fn array(total: Int, take children: List<Child>) -> Value {
  :branch(Branch(false, 2, total, children, proof_only([])))
}

fn object(total: Int, take children: List<Child>) -> Value {
  :branch(Branch(true, 2, total, children, proof_only([])))
}

fn expect_json(value: Value, expected: Str) {
  expect value.json().utf8() == expected
  expect value.size() == expected.size
}

test "an array has a note for each gap" {
  expect_json(array(0, []), "[]")
  expect_json(array(2, [digit(0), digit(1)]), "[0,1]")
  expect_json(array(9, [digit(0), digit(8)]), `[0,"[7 elements omitted]",8]`)
  expect_json(array(4, [digit(1)]), `["[1 element omitted]",1,"[2 elements omitted]"]`)
}

test "an object has one note, at its end" {
  expect_json(object(0, []), "\{}")
  expect_json(object(1, [digit(0, `"a":`)]), `{"a":0}`)
  expect_json(object(5, [digit(1, `"a":`), digit(3, `"b":`)]), `{"a":1,"b":3,"_omitted_fields":3}`)
}

test "a note never has the name of a field beside it" {
  expect_json(
    object(3, [digit(0, `"_omitted_fields":`), digit(1, `"_omitted_field\u0073_2":`)]),
    `{"_omitted_fields":0,"_omitted_field\u0073_2":1,"_omitted_fields_3":1}`,
  )
}

test "a block that's gone leaves a summary" {
  expect_json(:block(block_of(none, :characters(70))), `"[70 chars omitted]"`)
  expect_json(:block(block_of(none, :elements(7))), `["[7 elements omitted]"]`)
  expect_json(:block(block_of(none, :fields(7))), `{"_omitted_fields":7}`)
}

test "a branch needs room for the better ranks, and a note for the rest" {
  long_label = "\"{"x".repeat(50)}\":"
  value = object(2, [digit(0, `"a":`, protected_rank), digit(1, long_label, 4)])
  expect value.need(u32(each(0..=3))) == `{"a":0,"_omitted_fields":1}`.size
  expect value.need(u32(each(4..=6))) == value.json().size
}

test "a branch that's smaller than its note needs only its own size" {
  expect array(2, [digit(0), digit(1)]).least_size() == "[0,1]".size
}

test "a string's passages come just before the rest of its rank" {
  filler = "-".repeat(50)
  text = "{filler}\\nX\\n{filler}"
  var excerpt = Excerpt.new(), finder = Finder.new()
  excerpt.add(text, 103)
  excerpt.want(finder.add(text, ["X"]))

  value = array(1, [Child { position: 0, label: [], value: :text(4, excerpt) }])
  expect value.need(u32(each(0..=2))) == `["[103 chars omitted]"]`.size
  expect value.need(3) == `["[50 chars omitted]\nX\n[50 chars omitted]"]`.size
  expect value.need(4) == value.json().size
}

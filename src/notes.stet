// The notes that stand in for whatever was removed.

// How each note reads, for claims.
pub spec fn about_characters(count: Int) -> [u8] { "[" + signed_decimal(count) + " chars omitted]" }

pub spec fn about_elements(count: Int) -> [u8] {
  if count == 1 {
    `"[1 element omitted]"`
  } else {
    `"[` + signed_decimal(count) + ` elements omitted]"`
  }
}

pub spec fn about_fields(count: Int, variant: Int) -> [u8] {
  suffix = if variant == 1 { "".bytes } else { "_" + signed_decimal(variant) }
  `"_omitted_fields` + suffix + `":` + signed_decimal(count)
}

// Returns the note that goes inside a string.
pub fn characters(count: Int) -> Text {
  claim result == about_characters(count)

  "[{count} chars omitted]"
}

// Returns the element that goes where a run of elements was.
pub fn elements(count: Int) -> Text {
  claim result == about_elements(count)

  "\"[{count} {element_noun(count)} omitted]\""
}

// Returns the field that goes at the end of an object. `variant` is from `free_variant`.
pub fn fields(count: Int, variant: Int) -> Text {
  claim result == about_fields(count, variant)

  "\"{field_name(variant)}\":{count}"
}

fn element_noun(count: Int) -> Str {
  if count == 1 { "element" } else { "elements" }
}

pub const field_prefix = "_omitted_fields"

fn field_name(variant: Int) -> Text {
  if variant == 1 { field_prefix } else { "{field_prefix}_{variant}" }
}

// Chooses a name for an object's note that none of its own fields has, since a reader would keep
// only one of the two.
pub fn free_variant(taken_names: Set<List<u8>>) -> Int {
  var variant = 1
  while not taken_names.is_empty() and taken_names.has(field_name(variant).bytes) { variant += 1 }
  variant
}

// The sizes are needed far more often than the notes, so they're worked out without the text.
pub fn characters_size(count: Int) -> Size {
  claim if count >= 0 { result == about_characters(count).size }

  digit_count(count) + "[ chars omitted]".size
}

pub fn elements_size(count: Int) -> Size {
  claim if count >= 0 { result == about_elements(count).size }

  digit_count(count) + element_noun(count).size + `"[  omitted]"`.size
}

pub fn fields_size(count: Int, variant: Int) -> Size {
  claim if count >= 0 and variant >= 1 { result == about_fields(count, variant).size }

  field_prefix.size + suffix_size(variant) + `"":`.size + digit_count(count)
}

pub fn suffix_size(variant: Int) -> Size {
  if variant == 1 { 0 } else { 1 + digit_count(variant) }
}

fn digit_count(number: Int) -> Int {
  claim if number >= 0 { result == decimal(number).size }

  var count = 1, rest = number
  while rest >= 10 {
    rest /= 10
    count += 1
  }

  count
}

pub proof fn smaller_counts_are_no_longer(smaller: Int, larger: Int) {
  require 0 <= smaller <= larger
  decreases larger
  claim decimal(smaller).size <= decimal(larger).size

  if smaller >= 10 { smaller_counts_are_no_longer(smaller / 10, larger / 10) }
}

test "the sizes are those of the notes" {
  count = each(1, 2, 9, 10, 99, 100, 12_345, Int.max_value())
  expect characters_size(count) == characters(count).size
  expect elements_size(count) == elements(count).size
  variant = each(1, 2, 10)
  expect fields_size(count, variant) == fields(count, variant).size
}

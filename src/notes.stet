// The notes that stand in for whatever was removed.

// Returns the note that goes inside a string.
pub fn characters(count: Int) -> Text { "[{count} chars omitted]" }

// The sizes are needed far more often than the notes, so they're worked out without the text.
pub fn characters_size(count: Int) -> Size { digit_count(count) + "[ chars omitted]".size }

fn digit_count(number: Int) -> Int {
  var count = 1, rest = number
  while rest >= 10 {
    rest /= 10
    count += 1
  }

  count
}

test "the sizes are those of the notes" {
  count = each(1, 2, 9, 10, 99, 100, 12_345, Int.max_value())
  expect characters_size(count) == characters(count).size
}

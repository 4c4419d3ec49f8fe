import random
import ./model { wanted_characters }
import ./samples { random_needles, random_trace }

// Returns the passages as they were written. The string arrives in these pieces.
fn passages_in(pieces: [Text], needles: [Needle]) -> List<Text> {
  text = pieces.join("")
  found_in(pieces, needles).map(each => copy text[each.stretch.from.offset..each.stretch.to.offset])
}

fn found_in(pieces: [Text], needles: [Needle]) -> List<Passage> {
  var finder = Finder.new(), passages = List<Passage>()
  for piece in pieces {
    for passage in finder.add(piece, needles) { push_joined(edit passages, passage) }
  }

  passages
}

test "a passage goes as far as the nearest line feed on each side" {
  expect passages_in([`a\nb ERROR c\u000Ad\ne\nERROR`], ["ERROR"])
    == [`\nb ERROR c\u000A`, `\nERROR`]
  expect passages_in([`a\\nERROR\r`], ["ERROR"]) == [`a\\nERROR\r`]
}

test "a passage has at most 200 characters a side, and a line feed is one of them" {
  (short, full) = ("é".repeat(199), `\ud83d\ude00`.repeat(200))
  expect passages_in(["a\\n{short}X{full}\\nb"], ["X"]) == ["\\n{short}X{full}"]
  expect passages_in(["a\\n{full}X{short}\\nb"], ["X"]) == ["{full}X{short}\\n"]
}

test "passages that touch or overlap are one" {
  expect passages_in([`a\nX\n\nY\nb\nX`], ["X", "Y"]) == [`\nX\n\nY\n`, `\nX`]
  expect passages_in(["X{"-".repeat(400)}X"], ["X"]).size == 1
  expect passages_in(["X{"-".repeat(401)}X"], ["X"]).size == 2
}

test "a match counts even if it overlaps another" {
  dashes = "-".repeat(200)
  expect passages_in(["ababa{dashes}--"], ["aba"]) == ["ababa{dashes}"]
  expect passages_in(["abcd{dashes}--"], ["b", "abcd"]) == ["abcd{dashes}"]
}

test "decoded characters are compared, exactly and with case" {
  expect passages_in([each("café", `caf\u00e9`, `\u0063af\u00E9`)], ["café"]).size == 1
  expect passages_in([`CAFÉ cafe\u0301 caf`], ["café"]) == []
  expect passages_in([`\u00e9\n\t`], [each("u00", "n", "t", `\`)]) == []
  expect passages_in([`\ud83d \ude00`], ["\u{FFFD}", "😀"]) == []
}

test "the passages are the model's, in whatever pieces the string arrives" (seed: u64) {
  var rng = random.new(seed)
  (text, needles) = (random_trace(edit rng, 3000), random_needles(edit rng))
  pieces = text.chunks(1 + rng.below(if rng.below(2) == 0 { 20 } else { 2000 }))
  passages = found_in(pieces.map(piece => piece.join("")), needles.map(needle => needle))

  var is_wanted = List.filled(text.size, false), previous_end = -1
  for passage in passages {
    Stretch { from, to } = passage.stretch
    expect from.position > previous_end
    expect from.offset <= passage.first.from.offset <= passage.last.from.offset
    expect passage.first.to.offset <= passage.last.to.offset <= to.offset
    for found in [passage.first, passage.last] {
      written = text[found.from.position..found.to.position].join("")
      expect needles.any(needle => needle.bytes == characters.decode(written))
      expect written.size == found.size()
    }

    for mark in [from, to] { expect text[..mark.position].join("").size == mark.offset }
    for position in from.position..to.position { is_wanted[position] = true }
    previous_end = to.position
  }

  expect is_wanted == wanted_characters(text, needles)
}

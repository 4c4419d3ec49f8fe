// Makes random records and paths, for the tests of the rules.
import random { Rng }

// A text is a list of characters as they're written, and a name is as it's written too.
pub type Doc = scalar(Text) | text(List<Text>) | array(List<Doc>) | object(List<(Text, Doc)>)

const spellings: List<Text> = ["a", "u", " ", "é", "😀", `\n`, `\\`, `\"`, `\u00e9`, `\ud83d\ude00`]
const scalars: List<Text> = ["0", "-1.50e+3", "true", "null", "1234567890123456789012345678901234"]

const odd_names: List<Text> = [
  "a",
  "a.b",
  "b.a.c",
  "c.",
  "ab",
  "*",
  "",
  `\u0061.c`,
  `b\u002eb`,
  `a\"`,
]

const note_names: List<Text> = ["_omitted_fields", `\u005fomitted_fields`, "_omitted_fields_2"]
const note_texts: List<Text> = ["[1 element omitted]", "[2 elements omitted]", "[3 chars omitted]"]
const steps: List<Text> = ["a", "a", "b", "b", "c", "*"]

fn pick(edit rng: Rng, choices: [Text]) -> Text { choices[rng.below(choices.size)] }

// Most things are short, and a few are long.
fn length(edit rng: Rng, most: Int) -> Int {
  rng.below(if rng.below(4) == 0 { most } else { 5 })
}

fn random_object(edit rng: Rng, depth: Int) -> Doc {
  :object(List.filled_by(1 + length(edit rng, 20) - rng.below(2), index => {
    name = match rng.below(10) {
      0 | 1 => pick(edit rng, odd_names)
      2 => pick(edit rng, note_names)
      else => if index < 3 { "{"abc"[index..index + 1]}" } else { "field{index}" }
    }

    (name, random_doc(edit rng, depth - 1))
  }))
}

pub fn random_text(edit rng: Rng) -> Doc {
  if rng.below(10) == 0 {
    note = pick(edit rng, note_texts).repeat(1 + length(edit rng, 20) / 2)
    return :text(note.char_list().map(character => "{character}"))
  }

  :text(List.filled_by(length(edit rng, 400), _ => pick(edit rng, spellings)))
}

const needles: List<Text> = ["X", "XX", "Xé", "X a", "😀X", "\\X", "Xu\"", "é😀u"]

pub fn random_needles(edit rng: Rng) -> List<Text> {
  List.filled_by(1 + rng.below(3), _ => pick(edit rng, needles))
    + if rng.below(2) == 0 { [needles[0]] } else { [] }
}

// Makes lines of text, of which some have an X. They may be shorter than a note, or longer than a
// passage.
pub fn random_trace(edit rng: Rng, most: Int) -> List<Text> {
  (line_length, match_distance) = (1 + 5.pow(rng.below(5)), 1 + 6.pow(rng.below(5)))
  List.filled_by(rng.below(most), _ => {
    if rng.below(match_distance) == 0 { return pick(edit rng, ["X", `\u0058`]) }
    if rng.below(line_length) == 0 { return pick(edit rng, [`\n`, `\u000a`]) }

    character = pick(edit rng, spellings)
    if character == `\n` { "a" } else { character }
  })
}

fn random_doc(edit rng: Rng, depth: Int) -> Doc {
  match rng.below(if depth == 0 { 2 } else { 6 }) {
    0 => :scalar(pick(edit rng, scalars))
    1 | 2 => random_text(edit rng)
    3 => :array(List.filled_by(length(edit rng, 30), _ => random_doc(edit rng, rng.below(depth))))
    else => random_object(edit rng, depth)
  }
}

// Puts a value inside nearly 32 branches, so that some of its own are inside more than that.
fn buried(edit rng: Rng, take doc: Doc) -> Doc {
  var outer = doc
  for _ in 0..27 + rng.below(6) {
    outer = if rng.below(20) == 0 { :object([("a", outer)]) } else { :array([outer]) }
  }

  outer
}

pub fn random_record(edit rng: Rng) -> Doc {
  match rng.below(8) {
    0 => random_doc(edit rng, 3)
    1 | 2 => {
      inner = random_object(edit rng, 3)
      :object([("a", buried(edit rng, inner)), ("b", random_doc(edit rng, 2))])
    }
    else => random_object(edit rng, 4)
  }
}

const tight_names: List<Text> = [
  "id", "id", "id", "a", "b", "", "n", "n", "field", "_omitted_fields",
]

// Makes a value with ids at every depth. Its other parts are about as long as their notes, or else
// so long that the record is trimmed just after them.
pub fn tight_doc(edit rng: Rng, depth: Int) -> Doc {
  match if depth == 0 { rng.below(5) } else { 5 + rng.below(3) } {
    0 | 1 => :scalar("0")
    2 => :scalar("1".repeat(1 + rng.below(24)))
    3 => :text(List.filled(rng.below(24), pick(edit rng, spellings)))
    4 => :array(List.filled(rng.below(13), Doc.scalar("0")))
    5 => :array(List.filled_by(1 + rng.below(5), _ => tight_child(edit rng, depth)))
    else => :object(List.filled_by(1 + rng.below(4), _ => {
      name = pick(edit rng, tight_names)
      is_short = name is "id" | "_omitted_fields"
      (name, if is_short { Doc.scalar("7") } else { tight_child(edit rng, depth) })
    }))
  }
}

fn tight_child(edit rng: Rng, depth: Int) -> Doc {
  match rng.below(10) {
    0 => :array(List.filled(1 + rng.below(4), Doc.text(List.filled(80, `\ud83d\ude00`))))
    1..=4 => tight_doc(edit rng, 0)
    else => tight_doc(edit rng, depth - 1)
  }
}

// Turns about one in `period` of its strings and scalars into strings that may have an X.
pub fn with_traces(edit rng: Rng, doc: Doc, period: Int) -> Doc {
  match doc {
    :array(items) => :array(items.map(item => with_traces(edit rng, item, period)))
    :object(fields) =>
      :object(fields.map(((name, field)) => (name, with_traces(edit rng, field, period))))
    _ if rng.below(period) > 0 => doc
    _ if rng.below(2) == 0 => :text(["X"])
    else => :text(random_trace(edit rng, if rng.below(4) == 0 { 1500 } else { 150 }))
  }
}

pub fn random_path(edit rng: Rng) -> Text {
  List.filled_by(1 + rng.below(3), _ => pick(edit rng, steps)).join(".")
}

pub fn Doc.written(self, comma: Str = ",") -> Text {
  match self {
    :scalar(text) => text
    :text(characters) => "\"{characters.join("")}\""
    :array(items) => "[{items.map(item => item.written(comma)).join(comma)}]"
    :object(fields) =>
      "\{{fields.map(((name, doc)) => "\"{name}\":{doc.written(comma)}").join(comma)}}"
  }
}

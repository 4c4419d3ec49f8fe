// Tries the rules in NOTES.md on random records. The output is read by the json library, and judged
// by a model that shares no code with the program.
import json
import random
import ./helpers { policy_of, run }

// A text is a list of characters as they're written.
type Doc = scalar(Text) | text(List<Text>) | array(List<Doc>) | object(List<(Text, Doc)>)

const spellings: List<Text> = ["a", "u", " ", "é", "😀", `\n`, `\\`, `\"`, `\u00e9`, `\ud83d\ude00`]
const scalars: List<Text> = ["0", "-1.50e+3", "true", "null", "1234567890123456789012345678901234"]
const path_pool: List<Text> = ["a", "b", "c", "a.a", "a.b", "b.a", "b.c", "c.c", "a.b.c", "b.a.a"]

fn pick(edit rng: random.Rng, choices: [Text]) -> Text { choices[rng.below(choices.size)] }

// Most things are short, and a few are long.
fn length(edit rng: random.Rng, most: Int) -> Int {
  rng.below(if rng.below(4) == 0 { most } else { 5 })
}

fn random_doc(edit rng: random.Rng, depth: Int) -> Doc {
  match if depth == 4 {
    5
  } else {
    rng.below(if depth == 0 { 2 } else { 6 })
  } {
    0 => :scalar(pick(edit rng, scalars))
    1 | 2 => :text(List.filled_by(length(edit rng, 400), _ => pick(edit rng, spellings)))
    3 => :array(List.filled_by(length(edit rng, 30), _ => random_doc(edit rng, rng.below(depth))))
    else => :object(List.filled_by(1 + length(edit rng, 20) - rng.below(2), index => {
      name = if index < 3 { "abc"[index..index + 1] } else { "field{index}" }
      (name, random_doc(edit rng, depth - 1))
    }))
  }
}

fn Doc.written(self, comma: Str = ",") -> Text {
  match self {
    :scalar(text) => text
    :text(characters) => "\"{characters.join("")}\""
    :array(items) => "[{items.map(item => item.written(comma)).join(comma)}]"
    :object(fields) =>
      "\{{fields.map(((name, doc)) => "\"{name}\":{doc.written(comma)}").join(comma)}}"
  }
}

// Paths here end with a dot, so that one is inside another if it starts with it.
type Wishes { protected: List<Text>, ranked: List<Text> }

fn Wishes.rank_of(self, path: Str) -> Int {
  if @protected.any(each => path.starts_with("{each}.")) { return 0 }
  deepest = @ranked.filter(each => path.starts_with("{each}.")).max_by(each => each.size)
    else return @ranked.size + 1
  1 + (@ranked.find(deepest) else panic("it came from this list"))
}

fn elements_note(count: Int) -> Text { "\"[{count.with_noun("element", "elements")} omitted]\"" }

// Writes all of this rank or better, with notes for the rest. Returns none if there's nothing.
fn Doc.pruned(self, path: Str, wishes: Wishes, level: Int) -> Text? {
  var parts = List<Text>(), missing = 0, has_any = path == "" or wishes.rank_of(path) <= level
  match self {
    :scalar(_) | :text(_) => if has_any { @written() } else { none }
    :array(items) => {
      for item in items {
        part = item.pruned(path, wishes, level) else {
          missing += 1
          continue
        }

        if missing > 0 { parts.push(elements_note(missing)) }
        parts.push(part)
        (missing, has_any) = (0, true)
      }

      if missing > 0 { parts.push(elements_note(missing)) }
      if has_any { "[{parts.join(",")}]" } else { none }
    }
    :object(fields) => {
      for (name, doc) in fields {
        part = doc.pruned("{path}{name}.", wishes, level) else {
          missing += 1
          continue
        }

        parts.push("\"{name}\":{part}")
        has_any = true
      }

      if missing > 0 { parts.push("\"_omitted_fields\":{missing}") }
      if has_any { "\{{parts.join(",")}}" } else { none }
    }
  }
}

// Finds a note such as [12 chars omitted], and returns what's before it, its count and what's
// after.
fn split_note(text: Str, noun: Str) -> (Str, Int, Str)? {
  (before, some(rest)) = text.cut('[') else return none
  (count, some(words)) = rest.cut(' ') else return none
  (ending, some(after)) = words.cut(']') else return none
  if not ending.starts_with(noun) { return none }
  (before, try count.to_int(), after)
}

fn decoded(characters: [Text]) -> Text {
  json.unquote("\"{characters.join("")}\"") else panic("the spellings are valid")
}

// Expects `output` to be `doc` with exact notes for what's gone, and nothing gone of rank `level`
// or better.
fn expect_faithful(doc: Doc, output: json.Node, path: Str, wishes: Wishes, level: Int) {
  may_cut = wishes.rank_of(path) > level
  match doc {
    :scalar(text) => if output.json() != text {
      expect may_cut and output.text() == "[{text.size} chars omitted]"
    }
    :text(characters) => {
      text = output.text()
      (head, count, tail) = split_note(text, "chars") else {
        expect text == decoded(characters)
        return
      }

      expect may_cut and count > 0
      expect head == decoded(characters[..head.char_count()])
      expect tail == decoded(characters[head.char_count() + count..])
    }
    :array(items) => {
      var at = 0
      for item in output.items() {
        if split_note(item.as_text() else "", "element") is some(("", count, "")) {
          expect count > 0
          for gone in items[at..at + count] { expect gone.pruned(path, wishes, level) is none }
          at += count
        } else {
          expect_faithful(items[at], item, path, wishes, level)
          at += 1
        }
      }

      expect at == items.size
    }
    :object(fields) => {
      var names = List<Text>()
      for (name, field) in fields {
        if output.get(name) is some(kept) {
          expect_faithful(field, kept, "{path}{name}.", wishes, level)
          names.push(name)
        } else {
          expect field.pruned("{path}{name}.", wishes, level) is none
        }
      }

      if names.size < fields.size {
        expect output.at("_omitted_fields").int() == fields.size - names.size
        names.push("_omitted_fields")
      }

      expect output.entries().map(member => "{member.name}") == names
    }
  }
}

fn expect_rules(doc: Doc, wishes: Wishes, limit: Int, piece_size: Int) {
  input = doc.written(", ")
  policy = policy_of(limit, wishes.protected.join(","), wishes.ranked.join(","))
  var whole_rank = -1
  for level in 0..=wishes.ranked.size + 1 {
    if doc.pruned("", wishes, level) is some(text) and text.size <= limit { whole_rank = level }
  }

  :record(output) = run(input, policy, piece_size) else {
    expect run(input, policy) is :rejected(:protected_too_large | :limit_too_small)
    expect whole_rank == -1
    return
  }

  expect output.size <= limit
  if input.size <= limit { expect output == input.bytes }
  expect_faithful(doc, json.parse(output).root(), "", wishes, max(whole_rank, 0))
}

test "a random record keeps the rules at any limit" (seed: u64) {
  var rng = random.new(seed)
  doc = random_doc(edit rng, 4)
  wishes = Wishes {
    protected: List.filled_by(rng.below(3), _ => pick(edit rng, path_pool)),
    ranked: List.filled_by(rng.below(5), _ => pick(edit rng, path_pool)),
  }

  // The limits where a rank only just fits are the likeliest to show a mistake.
  var limits: List<Int> = [doc.written(", ").size, 1 + rng.below(100), 1 + rng.below(2000)]
  for level in 0..=wishes.ranked.size + 1 {
    if doc.pruned("", wishes, level) is some(text) { limits.extend([text.size - 1, text.size]) }
  }

  for limit in limits { expect_rules(doc, wishes, limit, 1 + rng.below(300)) }
}

test "a damaged record is rejected, or else comes out valid" (seed: u64, new_byte: u8?) {
  var rng = random.new(seed)
  var input = random_doc(edit rng, 4).written().into_bytes()
  at = rng.below(input.size)
  if new_byte is some(byte) { input[at] = byte } else { input.truncate(at + 1) }

  limit = 1 + rng.below(2 * input.size)
  match run(input, policy_of(limit, "a.b", "b"), 1 + rng.below(50)) {
    :record(output) => {
      options = json.Options { allow_duplicates: true }
      _ = json.parse_with(input, options)
      _ = json.parse_with(output, options)
      expect output.size <= limit
    }
    :rejected(_) => {}
    :blank => panic("a record vanished")
  }
}

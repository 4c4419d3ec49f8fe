// Characters as they're written between a JSON string's quotes. Each stands for one code point, and
// is a UTF-8 sequence, an escape, or two escapes that make a surrogate pair.

// The size of a surrogate pair, such as \ud83d\ude00.
pub const max_size = 12

const plain = ascii_set_where(byte => byte >= ' ' and byte != '"' and byte != '\\')
const short_escapes = ascii_set("\"\\/bfnrt")

// A run of whole characters.
pub data Run { size: Int, count: Int }

// Reads an escape such as \u00e9.
fn code_unit_at(text: [u8], at: Int) -> Int? {
  escape = try text.slice(at, at + 6)
  digits = try escape.strip_prefix("\\u")
  Int(try digits.parse_digits(16))
}

// Returns none if no valid character starts here, as at the closing quote.
fn size_at(text: [u8], at: Int) -> Int? {
  require 0 <= at < text.size

  if plain.has(text[at]) { return 1 }
  if text[at] >= 0x80 { return (try text.decode_char(at)).1 }
  if text[at] != '\\' { return none }
  if short_escapes.has(try text.get(at + 1)) { return 2 }

  is_high = (try code_unit_at(text, at)) is 0xD800..=0xDBFF
  if is_high and code_unit_at(text, at + 6) is some(0xDC00..=0xDFFF) { max_size } else { 6 }
}

// Returns the valid characters at the start of `text` that begin before the offset `stop`. The last
// of them may end after it.
pub fn run_before(text: [u8], stop: Int) -> Run {
  require 0 <= stop <= text.size
  claim 0 <= result.count <= result.size <= text.size and result.size < stop + max_size

  var at = 0, count = 0
  while at < stop {
    if plain.has(text[at]) {
      end = text[..stop].skip(at, plain)
      count += end - at
      at = end
    } else {
      at += size_at(text, at) else break
      count += 1
    }
  }

  Run { size: at, count }
}

// Returns the longest run at the start of `text` that's no larger than `room`.
pub fn run_within(text: [u8], room: Size) -> Run {
  claim 0 <= result.size <= min(text.size, room)

  var run = run_before(text, (room - max_size).clamp(0, text.size))
  while run.size < text.size and size_at(text, run.size) is some(size) and run.size + size <= room {
    run = Run { size: run.size + size, count: run.count + 1 }
  }

  run
}

// Returns the UTF-8 for a run of valid characters. A lone surrogate becomes U+FFFD.
pub fn decode(text: [u8]) -> List<u8> {
  var decoded = List<u8>(), at = 0
  while at < text.size {
    size = size_at(text, at) else panic("the lexer has checked the text")
    character = text[at..at + size]
    if character[0] == '\\' {
      decoded.extend("{unescape(character)}")
    } else {
      decoded.extend(character)
    }

    at += size
  }

  decoded
}

fn unescape(escape: [u8]) -> Char {
  first = code_unit_at(escape, 0) else return Char(short_escape_meaning(escape[1]))
  code = match code_unit_at(escape, 6) {
    some(second) => 0x10000 + (first - 0xD800) * 0x400 + (second - 0xDC00)
    none => first
  }

  Char.of(u32(code)) else '\u{FFFD}'
}

table short_escape_meaning(letter: u8) -> u8 {
  'b'  => 8
  'f'  => 12
  'n'  => '\n'
  'r'  => '\r'
  't'  => '\t'
  else => letter
}

expect decode(`é\u00e9\ud83d\ude00\ud83d\"\\\/\b\f\n\r\t`)
  == "éé😀\u{FFFD}\"\\/\u{8}\u{C}\n\r\t".bytes

test "each code point is one character, however it's written" {
  text = each("a", "é", "😀", `\n`, `\\`, `\"`, `\u00e9`, `\ud83d\uDE00`, `\ud83d`, `\ude00`)
  expect run_before(text, 1) == Run { size: text.size, count: 1 }
}

test "a run stops at the first thing that isn't a character" {
  text = concat(["aé", each(`"`, "\n", `\x`, `\`, `\u12`, `\u12g4`, `\u+123`)])
  expect run_before(text, text.size) == Run { size: 3, count: 2 }
}

test "a run never takes part of a character" {
  text = `a\ud83d\ude00é`
  expect run_within(text, 0) == Run { size: 0, count: 0 }
  expect run_within(text, each(1..=12)) == Run { size: 1, count: 1 }
  expect run_within(text, each(13, 14)) == Run { size: 13, count: 2 }
  expect run_within(text, each(15, 99)) == Run { size: 15, count: 3 }
}

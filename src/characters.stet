// Characters as they're written between a JSON string's quotes. Each stands for one code point, and
// is a UTF-8 sequence, an escape, or two escapes that make a surrogate pair.

// The size of a surrogate pair, such as \ud83d\ude00.
pub const max_size = 12

const plain = ascii_set_where(byte => byte >= ' ' and byte != '"' and byte != '\\')
const short_escapes = ascii_set("\"\\/bfnrt")

// A run of whole characters.
pub data Run { size: Int, count: Int }

// The number in the escape that's at this offset, if it's one such as \u00e9.
spec fn escaped_unit(text: [u8], at: Int) -> Int? {
  if at < 0 or at + 6 > text.size or text[at] != '\\' or text[at + 1] != 'u' { return none }
  text[at + 2..at + 6].parse_digits(16)
}

// The size of the character at this offset, by RFC 8259, or none if there isn't one.
spec fn width_at(text: [u8], at: Int) -> Int? {
  claim if result is some(width) {
    0 <= at and 1 <= width <= max_size and at + width <= text.size
  }

  if not 0 <= at < text.size or text[at] < ' ' or text[at] == '"' { return none }
  if text[at] != '\\' {
    return if utf8_whole(text, at) { utf8_width(text[at]) } else { none }
  }

  if text.get(at + 1) is some('"' | '\\' | '/' | 'b' | 'f' | 'n' | 'r' | 't') { return 2 }

  is_pair = (try escaped_unit(text, at)) is 0xD800..=0xDBFF
    and escaped_unit(text, at + 6) is some(0xDC00..=0xDFFF)
  if is_pair { 12 } else { 6 }
}

// How many characters there are between two offsets. It's none if one of them is invalid, or if
// `to` is inside one.
pub spec fn count_between(text: [u8], from: Int, to: Int) -> Int? {
  decreases to - from
  claim if result is some(count) { 0 <= count <= to - from and (count == 0) == (from == to) }

  if from >= to {
    return if from == to { 0 } else { none }
  }

  1 + try count_between(text, from + try width_at(text, from), to)
}

// Reads an escape such as \u00e9.
fn code_unit_at(text: [u8], at: Int) -> Int? {
  claim result == escaped_unit(text, at)

  escape = try text.slice(at, at + 6)
  digits = try escape.strip_prefix("\\u")
  Int(try digits.parse_digits(16))
}

// Returns none if no valid character starts here, as at the closing quote.
fn size_at(text: [u8], at: Int) -> Int? {
  require 0 <= at < text.size
  claim result == width_at(text, at)

  if plain.has(text[at]) { return 1 }
  if text[at] >= 0x80 { return (try text.decode_char(at)).1 }
  if text[at] != '\\' { return none }
  if short_escapes.has(try text.get(at + 1)) { return 2 }

  is_high = (try code_unit_at(text, at)) is 0xD800..=0xDBFF
  if is_high and code_unit_at(text, at + 6) is some(0xDC00..=0xDFFF) { max_size } else { 6 }
}

// Returns the valid characters at the start of `text` that begin before the offset `stop`. The last
// of them may end after it.
pub fn run_before(text: [u8], stop: Int) -> Run {
  require 0 <= stop <= text.size
  claim 0 <= result.count <= result.size <= text.size and result.size < stop + max_size
  claim count_between(text, 0, result.size) == result.count
  claim result.size >= stop or count_between(text, result.size, text.size) is none

  var at = 0, count = 0
  while at < stop {
    invariant count_between(text, 0, at) == count  // So `at` is never inside a character.

    spec start = at
    if plain.has(text[at]) {
      end = text[..stop].skip(at, plain)
      proof plain_bytes_count_one_each(text, at, end)
      count += end - at
      at = end
    } else {
      at += size_at(text, at) else break
      count += 1
    }

    proof counts_add_up(text, 0, start, at)
  }

  Run { size: at, count }
}

// Returns the longest run at the start of `text` that's no larger than `room`.
pub fn run_within(text: [u8], room: Size) -> Run {
  claim 0 <= result.size <= min(text.size, room)
  claim count_between(text, 0, result.size) == result.count

  // The room seldom ends inside a character.
  whole = run_before(text, min(room, text.size))
  if whole.size <= room { return whole }

  var run = run_before(text, (room - max_size).clamp(0, text.size))
  while run.size < text.size and size_at(text, run.size) is some(size) and run.size + size <= room {
    proof counts_add_up(text, 0, run.size, run.size + size)
    run = Run { size: run.size + size, count: run.count + 1 }
  }

  run
}

// Returns the UTF-8 for a run of valid characters. A lone surrogate has none, so other bytes stand
// in for it.
pub fn decode(text: [u8], lone_surrogate: [u8; 3] = replacement_character) -> List<u8> {
  var decoded = List<u8>(), at = 0
  loop {
    unescaped = text[at..at + text[at..].find_or_end('\\')]
    decoded.extend(unescaped)
    at += unescaped.size
    if at == text.size { return decoded }

    escape = escape_at(text, at)
    match unescape(escape) {
      some(character) if character.utf8_size() == 1 => decoded.push(u8(Int(character)))
      some(character) => decoded.extend("{character}")
      none => decoded.extend(lone_surrogate)
    }

    at += escape.size
  }
}

const replacement_character: [u8; 3] = [0xEF, 0xBF, 0xBD]  // U+FFFD

// Says whether a byte of UTF-8 is the first of its character.
pub fn starts_character(byte: u8) -> Bool { byte is not 0x80..=0xBF }

// Returns the characters at the start of `text` that `decode` turns into `size` bytes.
pub fn run_decoding_to(text: [u8], size: Int) -> Run {
  var at = 0, count = 0, left = size
  while left > 0 {
    if text[at] == '\\' {
      escape = escape_at(text, at)
      left -= unescape(escape)?.utf8_size() else replacement_character.size
      at += escape.size
      count += 1
    } else {
      unescaped = text[at..at + text[at..at + left].find_or_end('\\')]
      left -= unescaped.size
      at += unescaped.size
      count += unescaped.count(starts_character)
    }
  }

  Run { size: at, count }
}

fn escape_at(text: [u8], at: Int) -> [u8] {
  text[at..at + (size_at(text, at) else panic("the lexer has checked the text"))]
}

// Returns none for a lone surrogate.
fn unescape(escape: [u8]) -> Char? {
  first = code_unit_at(escape, 0) else return Char(short_escape_meaning(escape[1]))
  code = match code_unit_at(escape, 6) {
    some(second) => 0x10000 + (first - 0xD800) * 0x400 + (second - 0xDC00)
    none => first
  }

  Char.of(u32(code))
}

table short_escape_meaning(letter: u8) -> u8 {
  'b'  => 8
  'f'  => 12
  'n'  => '\n'
  'r'  => '\r'
  't'  => '\t'
  else => letter
}

proof fn plain_bytes_count_one_each(text: [u8], from: Int, to: Int) {
  require 0 <= from <= to <= text.size, every at in from..to { plain.has(text[at]) }
  decreases to - from
  claim count_between(text, from, to) == to - from

  if from < to { plain_bytes_count_one_each(text, from + 1, to) }
}

pub proof fn counts_add_up(text: [u8], from: Int, middle: Int, to: Int) {
  require count_between(text, from, middle) is not none, middle <= to
  decreases middle - from
  claim count_between(text, from, to) == match count_between(text, middle, to) {
    some(rest) => some((count_between(text, from, middle) else 0) + rest)
    none => none
  }

  if from < middle and width_at(text, from) is some(width) {
    counts_add_up(text, from + width, middle, to)
  }
}

// Characters are read in the same way in a part of a text, if the part ends where one of them does.
pub proof fn counts_alike_in_part(text: [u8], start: Int, end: Int, from: Int, to: Int) {
  require 0 <= start <= from <= to <= end <= text.size, count_between(text, from, end) is not none
  decreases to - from
  claim count_between(text[start..end], from - start, to - start) == count_between(text, from, to)

  if from < to and width_at(text, from) is some(width) {
    if from + width <= to { counts_alike_in_part(text, start, end, from + width, to) }
  }
}

expect decode(`é\u00e9\ud83d\ude00\ud83d\"\\\/\b\f\n\r\t`)
  == "éé😀\u{FFFD}\"\\/\u{8}\u{C}\n\r\t".bytes

test "each code point is one character, however it's written" {
  text = each("a", "é", "😀", `\n`, `\\`, `\"`, `\u00e9`, `\ud83d\uDE00`, `\ud83d`, `\ude00`)
  expect run_before(text, 1) == Run { size: text.size, count: 1 }
}

test "a run stops at the first thing that isn't a character" {
  text = concat(["aé", each(`"`, "\n", `\x`, `\`, `\u12`, `\u12g4`, `\u+123`)])
  expect run_before(text, text.size) == Run { size: 3, count: 2 }
}

test "a run never takes part of a character" {
  text = `a\ud83d\ude00é`
  expect run_within(text, 0) == Run { size: 0, count: 0 }
  expect run_within(text, each(1..=12)) == Run { size: 1, count: 1 }
  expect run_within(text, each(13, 14)) == Run { size: 13, count: 2 }
  expect run_within(text, each(15, 99)) == Run { size: 15, count: 3 }
}

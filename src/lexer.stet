// Checks the syntax of one JSON value that arrives in pieces, and reports its tokens. Long strings
// and numbers are reported a part at a time, so all that's kept is a bit for each open bracket.
import ./characters

pub type Kind = object | array | name | text | scalar

// Every `begin` has a matching `end`. Their bytes are the brackets or quotes, and a scalar has
// none. Whitespace isn't reported.
pub type Token = begin(Kind) | content(characters: Int) | end | separator

// `offset` counts the bytes before the mistake.
pub data Invalid { offset: Int }

// What may come next.
type State =
  | first_value
  | value
  | value_or_close
  | name
  | name_or_close
  | colon
  | comma_or_close
  | nothing
  | rest_of_name
  | rest_of_text
  | scalar(ScalarPart)

type ScalarPart = start | integer | point | fraction | exponent | end

const whitespace = ascii_set(" \t\r\n")
const digits = ascii_set("0123456789")

// A stack with a bit for each open bracket, which is set for an object.
type Brackets { words: List<u64> = [], depth: Size = 0 }

fn Brackets.push(edit self, is_object: Bool) {
  if @depth / 64 == @words.size { @words.push(0) }
  bit = u64(1) << (@depth % 64)
  edit word = @words[@depth / 64]
  word = if is_object { word | bit } else { word & ~bit }
  @depth += 1
}

fn Brackets.is_in_object(self) -> Bool {
  top = @depth - 1
  ((@words[top / 64] >> (top % 64)) & 1) == 1
}

pub type Lexer {
  state: State = :first_value,
  brackets: Brackets = Brackets {},
  pub readonly offset: Int = 0,
}

pub fn Lexer.new() -> Lexer { Lexer {} }

// Says whether there has been anything but whitespace.
pub fn Lexer.has_begun(self) -> Bool { @state != :first_value }

pub spec fn is_blank(bytes: [u8]) -> Bool {
  every byte in bytes { byte is ' ' | '\t' | '\r' | '\n' }
}

// Passes each token and its bytes to `handle`, and returns how many bytes were used. Unless this is
// the last of the input, a few are left over, and the next call's input has to start with them.
pub fn Lexer.scan<E>(edit self, input: [u8], is_last: Bool, handle: fn(Token, [u8]) fails E) -> Int
    fails E | Invalid {
  // No token starts in the last few bytes, so none is misjudged for being cut short.
  stop = if is_last { input.size } else { input.size - characters.max_size }
  var at = 0
  while at < stop or (is_last and @state is :scalar(_)) {
    is_between_tokens = @state is not (:rest_of_name | :rest_of_text | :scalar(_))
    if is_between_tokens and whitespace.has(input[at]) {
      at = input.skip(at, whitespace)
      continue
    }

    (token, size) = @next(input[at..], stop - at) else fail Invalid { offset: @offset + at }
    handle(token, input[at..at + size])
    at += size
  }

  @offset += at
  if is_last and @has_begun() and @state != :nothing { fail Invalid { offset: @offset } }
  at
}

// Returns the token at the start of `rest` and its size, or none if that's a mistake.
inline fn Lexer.next(edit self, rest: [u8], stop: Int) -> (Token, Int)? {
  match @state {
    :first_value | :value => @begin_value(rest[0])
    :value_or_close => if rest[0] == ']' { @close() } else { @begin_value(rest[0]) }
    :name => @begin_name(rest[0])
    :name_or_close => if rest[0] == '}' { @close() } else { @begin_name(rest[0]) }
    :colon => if rest[0] == ':' { @step(:separator, 1, :value) } else { none }
    :comma_or_close => match (rest[0], @brackets.is_in_object()) {
      (',', true) => @step(:separator, 1, :name)
      (',', false) => @step(:separator, 1, :value)
      ('}', true) | (']', false) => @close()
      else => none
    }
    :nothing => none
    :rest_of_name => if rest[0] == '"' { @step(:end, 1, :colon) } else { content(rest, stop) }
    :rest_of_text => if rest[0] == '"' { @end_value(1) } else { content(rest, stop) }
    :scalar(part) => {
      (size, next) = try scan_scalar(part, rest)
      if size == 0 { @end_value(0) } else { @step(:content(size), size, :scalar(next)) }
    }
  }
}

fn Lexer.step(edit self, token: Token, size: Int, next: State) -> (Token, Int) {
  @state = next
  (token, size)
}

fn Lexer.begin_name(edit self, byte: u8) -> (Token, Int)? {
  if byte == '"' { @step(:begin(:name), 1, :rest_of_name) } else { none }
}

fn Lexer.begin_value(edit self, byte: u8) -> (Token, Int) {
  if byte is '{' | '[' { @brackets.push(byte == '{') }
  match byte {
    '{' => @step(:begin(:object), 1, :name_or_close)
    '[' => @step(:begin(:array), 1, :value_or_close)
    '"' => @step(:begin(:text), 1, :rest_of_text)
    else => @step(:begin(:scalar), 0, :scalar(:start))
  }
}

fn Lexer.close(edit self) -> (Token, Int) {
  @brackets.depth -= 1
  @end_value(1)
}

fn Lexer.end_value(edit self, size: Int) -> (Token, Int) {
  @step(:end, size, if @brackets.depth == 0 { :nothing } else { :comma_or_close })
}

fn content(rest: [u8], stop: Int) -> (Token, Int)? {
  run = characters.run_before(rest, stop)
  if run.size == 0 { none } else { (:content(run.count), run.size) }
}

fn has_digit_at(bytes: [u8], at: Int) -> Bool { bytes.get(at) is some('0'..='9') }

// Returns the size of the next piece of a number or a literal, and the part that follows it. The
// size is 0 once the scalar has ended.
fn scan_scalar(part: ScalarPart, rest: [u8]) -> (Int, ScalarPart)? {
  match part {
    :start => {
      if rest.starts_with("true") or rest.starts_with("null") { return (4, :end) }
      if rest.starts_with("false") { return (5, :end) }
      sign = if rest.starts_with("-") { 1 } else { 0 }
      if not has_digit_at(rest, sign) { return none }
      (sign + 1, if rest[sign] == '0' { :point } else { :integer })
    }
    :integer | :fraction | :exponent if has_digit_at(rest, 0) => (rest.skip(0, digits), part)
    :integer | :point if rest.starts_with(".") => if has_digit_at(rest, 1) {
      (2, :fraction)
    } else {
      none
    }
    :integer | :point | :fraction if rest.first() is some('e' | 'E') => {
      mark = if rest.get(1) is some('+' | '-') { 2 } else { 1 }
      if has_digit_at(rest, mark) { (mark + 1, :exponent) } else { none }
    }
    else => (0, :end)
  }
}

// Says whether these bytes are exactly one JSON value, with or without whitespace around it.
pub fn is_json(bytes: [u8]) -> Bool {
  var lexer = Lexer.new()
  _ = lexer.scan(bytes, true, (_, _) => {}) catch _ { return false }
  lexer.has_begun()
}

// Takes one line of input a piece at a time, and decides what becomes of it.
import ./lexer { Lexer }

pub type Limit = Size where it >= 1

pub type Rejection = not_json(offset: Int) | too_large
pub type Outcome = blank | record(List<u8>) | rejected(Rejection)

pub type Line {
  limit: Limit,
  pending: List<u8> = [],  // The bytes that haven't been parsed yet.
  parser: Lexer? = none,   // Most lines fit, so parsing only starts once this one is known not to.
  rejection: Rejection? = none,
}

pub fn Line.new(limit: Limit) -> Line { Line { limit } }

pub fn Line.add(edit self, piece: [u8]) {
  if @rejection is not none { return }

  @pending.extend(piece)
  if @parser is none and @pending.size <= @limit { return }
  @parse_pending(false) catch rejection { @rejection = rejection }
}

fn Line.parse_pending(edit self, is_last: Bool) {
  if @parser is none { @parser = Lexer.new() }
  edit parser = @parser else panic("the parser was just started")
  used = parser.scan(@pending, is_last, (_, _) => {}) catch invalid {
    fail Rejection.not_json(invalid.offset)
  }

  @pending.remove_range(0, used)
}

pub fn Line.finish(take self) -> Outcome {
  if @rejection is some(rejection) { return :rejected(rejection) }
  if @parser is none and lexer.is_json(@pending) { return :record(@pending) }

  @parse_pending(true) catch rejection { return :rejected(rejection) }
  if @parser is some(parser) and parser.has_begun() { :rejected(:too_large) } else { :blank }
}

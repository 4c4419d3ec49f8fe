// Takes one line of input a piece at a time, and decides what becomes of it.
import ./builder { Builder, Policy, ProtectedTooLarge }
import ./lexer { Lexer }
import ./trim
import ./value { Value }

pub type Rejection = not_json(offset: Int) | protected_too_large | limit_too_small
pub type Outcome = blank | record(List<u8>) | rejected(Rejection)

pub type Line {
  pending: List<u8> = [],      // The bytes that haven't been parsed yet.
  is_oversized: Bool = false,  // Most lines fit, so no Value is built until this is true.
  lexer: Lexer = Lexer.new(),
  builder: Builder = Builder.new(),
  rejection: Rejection? = none,
}

pub fn Line.new() -> Line { Line {} }

pub fn Line.add(edit self, piece: [u8], policy: Policy) {
  if @rejection is not none { return }

  @pending.extend(piece)
  if @pending.size > policy.limit { @is_oversized = true }
  if @is_oversized {
    @parse_pending(false, policy) catch rejection { @rejection = rejection }
  }
}

fn Line.parse_pending(edit self, is_last: Bool, policy: Policy) {
  used = @lexer.scan(
    @pending,
    is_last,
    (token, bytes) => @builder.add(token, bytes, policy),
  ) catch e {
    match e {
      lexer.Invalid(invalid) => fail Rejection.not_json(invalid.offset)
      ProtectedTooLarge(_) => fail Rejection.protected_too_large
    }
  }

  @pending.remove_range(0, used)
}

pub fn Line.finish(take self, policy: Policy) -> Outcome {
  if @rejection is some(rejection) { return :rejected(rejection) }
  if not @is_oversized and lexer.is_json(@pending) { return :record(take @pending) }

  @parse_pending(true, policy) catch rejection { return :rejected(rejection) }
  root = @builder.finish() else return :blank
  fit(root, policy.limit)
}

fn fit(take root: Value, limit: Size) -> Outcome {
  if root.least_size() > limit {
    return :rejected(if root.has_protected() { :protected_too_large } else { :limit_too_small })
  }

  :record(trim.trim(root, limit, limit).json())
}

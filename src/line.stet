// Takes one line of input a piece at a time, and decides what becomes of it.
import ./builder { Builder, Policy, ProtectedTooLarge }
import ./characters
import ./lexer { Invalid, Lexer, is_blank, is_json }
import ./shares { Quarter }
import ./trim
import ./value { Value, keeps_protected, shows }

// Only a bug in this program can lead to `failed_check`.
pub type Rejection = not_json(offset: Int) | protected_too_large | limit_too_small | failed_check
pub type Outcome = blank | record(List<u8>) | rejected(Rejection)

// A long string is cut between one parse and the next, and where that falls affects what's kept. So
// a line is parsed in windows of a fixed size, and not in the pieces that it happens to arrive in.
type WindowSize = Size where it > characters.max_size  // The lexer leaves that many bytes over.

pub type Line {
  policy: read Policy,
  window_size: WindowSize,
  seen: ProofOnly<List<u8>> = proof_only([]),  // The whole line so far.
  pending: List<u8> = [],                      // The bytes that haven't been parsed yet.
  is_oversized: Bool = false,                  // Most lines fit, and need no Value to be built.
  lexer: Lexer = Lexer.new(),
  builder: Builder = Builder.new(),
  rejection: Rejection? = none,
}
  claim @is_oversized == (@seen.size > @policy.limit)
  claim if not @is_oversized { @pending == @seen and @rejection is none }
  claim if @rejection is none { @builder.is_faithful() }
  claim if @rejection is none and not @lexer.has_begun() and is_blank(@pending) { is_blank(@seen) }
  claim if @rejection is none {
    0 <= @lexer.offset <= @seen.size and @pending == @seen[@lexer.offset..]
  }
  claim if @rejection is none and @is_oversized { @pending.size < @window_size }

pub fn Line.new(policy: Policy, window_size: WindowSize = 65_536) -> Line {
  claim result.seen.size == 0 and result.policy.limit == policy.limit

  Line { policy, window_size }
}

pub fn Line.add(edit self, piece: [u8]) {
  claim @seen == old @seen + piece and @policy.limit == old @policy.limit

  // Whatever the pieces were, the parser gets one full window of the line, from where it left off.
  claim before parse(lexer, _, input, _, _) {
    input == (old @seen + piece).slice(lexer.offset, lexer.offset + old @window_size)
  }

  @seen = proof_only(@seen + piece)
  if @rejection is not none { return }

  @pending.extend(piece)
  if @pending.size > @policy.limit { @is_oversized = true }
  if not @is_oversized { return }

  var used = 0
  while @pending.size - used >= @window_size {
    window = @pending[used..used + @window_size]
    used += parse(edit @lexer, edit @builder, window, false, @policy) catch rejection {
      @rejection = rejection
      return
    }
  }

  @pending.remove_range(0, used)
}

pub fn Line.finish(take self) -> Outcome {
  // A record that already fits is untouched.
  claim if old @seen.size <= old @policy.limit and is_json(old @seen) {
    result == :record(old @seen)
  }

  // No record vanishes. A line only goes without a word if it's all whitespace.
  claim if result is :blank { is_blank(old @seen) }

  // Every record that comes out is valid JSON within the limit.
  claim if result is :record(bytes) { bytes.size <= old @policy.limit and is_json(bytes) }

  // A shrunk record is what the builder read, with an exact note for each part that's gone, and it
  // has every protected field whole.
  claim if result is :record(bytes) and bytes != old @seen {
    any Builder.finish returned some(root) {
      shows(bytes, root.original()) and keeps_protected(bytes, root.original())
    }
  }

  if @rejection is some(rejection) { return :rejected(rejection) }
  if not @is_oversized and is_json(@pending) { return :record(take @pending) }

  var lexer = take @lexer, builder = take @builder
  _ = parse(edit lexer, edit builder, @pending, true, @policy) catch rejection {
    return :rejected(rejection)
  }

  if not lexer.has_begun() { return :blank }
  root = builder.finish() else return :rejected(:failed_check)
  fit(root, @policy.limit)
}

// Returns how many bytes were used, as `Lexer.scan` does.
fn parse(
  edit lexer: Lexer,
  edit builder: Builder,
  input: [u8],
  is_last: Bool,
  policy: Policy,
) -> Int {
  proved require builder.is_faithful()
  claim if succeeds { builder.is_faithful() }
  claim if succeeds and not lexer.has_begun() {
    not (old lexer).has_begun() and 0 <= result <= input.size and is_blank(input[..result])
  }

  claim if succeeds and is_last { result == input.size }
  claim if succeeds {
    0 <= result <= input.size and lexer.offset == old lexer.offset + result
  }

  lexer.scan(input, is_last, (token, bytes) => builder.add(token, bytes, policy)) catch e {
    match e {
      Invalid(invalid) => fail Rejection.not_json(invalid.offset)
      ProtectedTooLarge(_) => fail Rejection.protected_too_large
    }
  }
}

fn fit(take root: Value, limit: Size) -> Outcome {
  claim if result is :record(bytes) { shows(bytes, (old root).original()) }
  claim if result is :record(bytes) { keeps_protected(bytes, (old root).original()) }

  if root.least_size() > limit {
    return :rejected(if root.has_protected() { :protected_too_large } else { :limit_too_small })
  }

  var quarter = Quarter.new()
  checked(trim.trim(root, limit, limit, edit quarter).json(), limit)
}

// A shrunk record is small, so it costs little to make sure of it. A bad one is rejected like any
// other, since a panic would lose all the records after it.
fn checked(take record: List<u8>, limit: Size) -> Outcome {
  if record.size <= limit and is_json(record) { :record(record) } else { :rejected(:failed_check) }
}

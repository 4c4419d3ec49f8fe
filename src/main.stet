// The logfit command: reads lines of JSON, and writes each one within a byte limit.
import cli
import io
import settings
import ./builder { Limit, Policy }
import ./line { Line, Rejection }
import ./ranking { Ranking }

// Fits each line of JSON within a byte limit.
data Options {
  file: cli.FileOrDash?,  // the records, one on each line (default: standard input)
  limit: ByteCount,       // the most bytes in a record, such as 900, 16K or 1M
}

Options is cli.Cli { file as "FILE", limit as "-l --limit BYTES" }

type ByteCount { bytes: Limit }

ByteCount is Shown {
  fn text(self) -> Text { "{@bytes}" }
}

ByteCount is FromText {
  misfit = "must be a size of at least one byte, such as 900, 16K or 1M"

  fn read(text: Str) -> ByteCount? {
    ByteCount { bytes: try Limit.of(try settings.SizeBase.binary.parse_size(text)) }
  }
}

const byte_order_mark = "\u{FEFF}"

fn skip_byte_order_mark(edit input: io.Reader) {
  // Looking at one byte first means that a short line in a live pipe isn't kept waiting.
  if input.fill(1) == 0 or input.buffered()[0] != byte_order_mark[0] { return }
  _ = input.fill(byte_order_mark.size)
  if input.buffered().starts_with(byte_order_mark) { input.skip(byte_order_mark.size) }
}

// Passes `line` the input up to the next LF, without ever holding all of it.
fn read_line(edit input: io.Reader, edit line: Line, policy: Policy) {
  while input.fill(1) > 0 {
    end = input.buffered().find_or_end('\n')
    line.add(input.buffered()[..end], policy)
    if end < input.buffered().size { return input.skip(end + 1) }
    input.skip(end)
  }
}

fn describe(rejection: Rejection, limit: Limit) -> Text {
  match rejection {
    :not_json(offset) => "invalid JSON at byte {offset + 1}"
    :protected_too_large => "its protected fields don't fit in {limit.with_noun("byte", "bytes")}"
    :limit_too_small => "it can't be shrunk to {limit.with_noun("byte", "bytes")}"
  }
}

// Returns false if any record was rejected.
fn filter(options: Options, write: fn([u8]) fails io.Error) -> Bool {
  limit = options.limit.bytes
  policy = Policy { limit, ranking: Ranking.new([], []) }
  var input = io.reader_or_stdin(options.file?.path()), line_number = 0, is_complete = true
  skip_byte_order_mark(edit input)
  while input.fill(1) > 0 {
    var line = Line.new()
    read_line(edit input, edit line, policy)
    line_number += 1
    match line.finish(policy) {
      :blank => {}
      :record(record) => {
        write(record)
        write("\n")
      }
      :rejected(rejection) => {
        io.print_error("logfit: line {line_number} rejected: {describe(rejection, limit)}")
        is_complete = false
      }
    }
  }

  is_complete
}

fn main() -> u8 {
  options = cli.read<Options>("logfit") catch e { return cli.report(e) }
  var is_complete = false
  io.with_stdout(write => is_complete = filter(options, write)) catch e {
    return io.report(2, "logfit: {e}")
  }

  if is_complete { 0 } else { 1 }
}

// The logfit command: reads lines of JSON, and writes each one within a byte limit.
import cli
import io
import settings
import ./builder { Limit, Policy }
import ./field_path { FieldPath }
import ./line { Line, Rejection }
import ./passages { Needle }
import ./ranking { Ranking }

// Fits each line of JSON within a byte limit.
data Options {
  file: cli.FileOrDash?,  // the records, one on each line (default: standard input)
  limit: ByteCount,       // the most bytes in a record, such as 900, 16K or 1M
  protect: List<Text>,    // fields to keep whole or else reject the record, such as id,error.code
  rank: List<Text>,       // fields from most to least valued, such as 'error,*,request.body'
  keep: List<Text>,       // text whose lines and rows get room first, such as 'Caused by:'
}

Options is cli.Cli {
  file as "FILE",
  limit as "-l --limit BYTES",
  protect as "-p --protect PATHS",
  rank as "-r --rank PATHS",
  keep as "-k --keep TEXT"
}

type ByteCount { bytes: Limit }

ByteCount is Shown {
  fn text(self) -> Text { "{@bytes}" }
}

ByteCount is FromText {
  misfit = "must be a size of at least one byte, such as 900, 16K or 1M"

  fn read(text: Str) -> ByteCount? {
    ByteCount { bytes: try Limit.of(try settings.SizeBase.binary.parse_size(text)) }
  }
}

fn parse_paths(option: Str, lists: [Text]) -> List<FieldPath> {
  lists.flat_map(list => field_path.parse_list(list)) catch mistake {
    fail cli.invalid("logfit", "a path in {option} {mistake.message}")
  }
}

fn parse_needle(text: Text) -> Needle {
  Needle.of(text) else fail cli.invalid("logfit", "--keep can't be empty or have a line feed")
}

fn Options.policy(self) -> Policy {
  ranking = Ranking.new(parse_paths("--protect", @protect), parse_paths("--rank", @rank))
  Policy { limit: @limit.bytes, ranking, needles: @keep.map(parse_needle) }
}

const byte_order_mark = "\u{FEFF}"

fn skip_byte_order_mark(edit input: io.Reader) {
  // Looking at a byte at a time means that a short line in a live pipe isn't kept waiting.
  for at, byte in byte_order_mark.bytes {
    if input.fill(at + 1) <= at or input.buffered()[at] != byte { return }
  }

  input.skip(byte_order_mark.size)
}

// Passes `line` the input up to the next LF, without ever holding all of it.
fn read_line(edit input: io.Reader, edit line: Line) {
  while input.fill(1) > 0 {
    end = input.buffered().find_or_end('\n')
    line.add(input.buffered()[..end])
    if end < input.buffered().size { return input.skip(end + 1) }
    input.skip(end)
  }
}

fn describe(rejection: Rejection, limit: Limit) -> Text {
  match rejection {
    :not_json(offset) => "invalid JSON at byte {offset + 1}"
    :protected_too_large => "its protected fields don't fit in {limit.with_noun("byte", "bytes")}"
    :limit_too_small => "it can't be shrunk to {limit.with_noun("byte", "bytes")}"
    :failed_check => "a bug in logfit spoiled it. Please report this"
  }
}

// Returns false if any record was rejected.
fn filter(file: Path?, policy: Policy, write: fn([u8]) fails io.Error) -> Bool {
  // Each rejection is reported, and makes the result false.
  claim if succeeds {
    after Line.finish returned :rejected(_) { io.print_error called }
  }

  claim if succeeds { result == not Line.finish returned :rejected(_) }

  var input = io.reader_or_stdin(file), line_number = 0, is_complete = true
  skip_byte_order_mark(edit input)
  while input.fill(1) > 0 {
    var line = Line.new(policy)
    read_line(edit input, edit line)
    line_number += 1
    match line.finish() {
      :blank => {}
      :record(record) => {
        write(record)
        write("\n")
      }
      :rejected(rejection) => {
        io.print_error("logfit: line {line_number} rejected: {describe(rejection, policy.limit)}")
        is_complete = false
      }
    }
  }

  is_complete
}

fn main() -> u8 {
  options = cli.read<Options>("logfit") catch e { return cli.report(e) }
  policy = options.policy() catch e { return cli.report(e) }
  var is_complete = false
  io.with_stdout(write => is_complete = filter(options.file?.path(), policy, write)) catch e {
    return io.report(2, "logfit: {e}")
  }

  if is_complete { 0 } else { 1 }
}

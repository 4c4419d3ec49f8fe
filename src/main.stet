// The logfit command: reads lines of JSON, and writes each one within a byte limit.
import cli
import io
import settings
import ./builder { Limit, Policy }
import ./field_path { FieldPath }
import ./line { Line, Rejection }
import ./passages { Needle }
import ./ranking { Ranking }
import ./rejects { Rejects, Turn }

// Fits each line of JSON within a byte limit.
data Options {
  file: cli.FileOrDash?,  // the records, one on each line (default: standard input)
  limit: ByteCount,       // the most bytes in a record, such as 900, 16K or 1M
  protect: List<Text>,    // fields to keep whole or else reject the record, such as id,error.code
  rank: List<Text>,       // fields from most to least valued, such as 'error,*,request.body'
  keep: List<Text>,       // text whose lines and rows get room first, such as 'Caused by:'
  rejects: cli.File?,     // a file to add each rejected line to, exactly as it came
}

Options is cli.Cli {
  file as "FILE",
  limit as "-l --limit BYTES",
  protect as "-p --protect PATHS",
  rank as "-r --rank PATHS",
  keep as "-k --keep TEXT",
  rejects as "--rejects FILE"
}

type ByteCount { bytes: Limit }

ByteCount is Shown {
  fn text(self) -> Text { "{@bytes}" }
}

ByteCount is FromText {
  misfit = "must be a size of at least one byte, such as 900, 16K or 1M"

  fn read(text: Str) -> ByteCount? {
    ByteCount { bytes: try Limit.of(try settings.SizeBase.binary.parse_size(text)) }
  }
}

fn parse_paths(option: Str, lists: [Text]) -> List<FieldPath> {
  lists.flat_map(list => field_path.parse_list(list)) catch mistake {
    fail cli.invalid("logfit", "a path in {option} {mistake.message}")
  }
}

fn parse_needle(text: Text) -> Needle {
  Needle.of(text) else fail cli.invalid("logfit", "--keep can't be empty or have a line feed")
}

fn Options.policy(self) -> Policy {
  ranking = Ranking.new(parse_paths("--protect", @protect), parse_paths("--rank", @rank))
  Policy { limit: @limit.bytes, ranking, needles: @keep.map(parse_needle) }
}

const byte_order_mark = "\u{FEFF}"

fn skip_byte_order_mark(edit input: io.Reader) {
  // Looking at a byte at a time means that a short line in a live pipe isn't kept waiting.
  for at, byte in byte_order_mark.bytes {
    if input.fill(at + 1) <= at or input.buffered()[at] != byte { return }
  }

  input.skip(byte_order_mark.size)
}

// Passes `add` the input up to the next LF, without ever holding all of it.
fn read_line(edit input: io.Reader, add: fn([u8])) {
  while input.fill(1) > 0 {
    end = input.buffered().find_or_end('\n')
    add(input.buffered()[..end])
    if end < input.buffered().size { return input.skip(end + 1) }
    input.skip(end)
  }
}

fn describe(rejection: Rejection, limit: Limit) -> Text {
  match rejection {
    :not_json(offset) => "invalid JSON at byte {offset + 1}"
    :protected_too_large => "its protected fields don't fit in {limit.with_noun("byte", "bytes")}"
    :limit_too_small => "it can't be shrunk to {limit.with_noun("byte", "bytes")}"
    :failed_check => "a bug in logfit spoiled it. Please report this"
  }
}

// Returns false if the line should have been saved, and couldn't be.
fn reject(line_number: Int, reason: Str, edit rejects: Rejects?) -> Bool {
  // By the time that it's reported, the line has been saved, or else saving it has failed.
  claim before io.print_error(_) {
    old rejects is none or Turn.save_line returned _ or Turn.save_line failed
  }

  // It's reported in one write, so that the news of a failure can't be lost by itself.
  claim result == not Turn.save_line failed
  claim io.print_error.calls.size == 1
  claim before io.print_error(message) {
    if Turn.save_line failed {
      any unsaved_notice returned notice { message.ends_with(notice) }
    }
  }

  edit file = rejects else {
    report(line_number, reason, "")
    return true
  }

  var notice = "", is_saved = true
  file.in_turn(turn => {
    turn.save_line() catch failure {
      notice = unsaved_notice(line_number, failure)
      is_saved = false
    }

    report(line_number, reason, notice)
  })

  is_saved
}

inline fn report(line_number: Int, reason: Str, notice: Str) {
  io.print_error("logfit: line {line_number} rejected: {reason}" + notice)
}

fn unsaved_notice(line_number: Int, failure: io.Error) -> Text {
  "\nlogfit: line {line_number} couldn't be saved: {failure}"
}

// Returns the exit code.
fn filter(
  edit input: io.Reader,
  policy: Policy,
  edit rejects: Rejects?,
  write: fn([u8]) fails io.Error,
) -> u8 {
  // Each rejection is reported, and shows in the exit code.
  claim if succeeds {
    after Line.finish returned :rejected(_) { io.print_error called }
  }

  claim if succeeds { (result == 0) == not Line.finish returned :rejected(_) }

  // Just the rejected lines are saved, and the exit code is 2 just if one of them couldn't be.
  claim if succeeds {
    after Line.finish returned :rejected(_) { reject called }
  }

  claim before Turn.save_line(_) { last Line.finish returned :rejected(_) }
  claim if succeeds { (result == 2) == Turn.save_line failed }

  var line_number = 0, is_complete = true, has_lost_line = false
  skip_byte_order_mark(edit input)
  while input.fill(1) > 0 {
    var line = Line.new(policy)
    read_line(edit input, piece => {
      line.add(piece)
      if edit rejects is some(file) { file.add_to_line(piece) }
    })

    line_number += 1
    outcome = line.finish()

    // This comes first, since the output may need the copy's space on the disk.
    if outcome is not :rejected(_) and edit rejects is some(file) { file.drop_line() }

    match outcome {
      :blank => {}
      :record(record) => {
        write(record)
        write("\n")
      }
      :rejected(rejection) => {
        reason = describe(rejection, policy.limit)
        if not reject(line_number, reason, edit rejects) { has_lost_line = true }
        is_complete = false
      }
    }
  }

  if has_lost_line { 2 } else if is_complete { 0 } else { 1 }
}

fn main() -> u8 {
  options = cli.read<Options>("logfit") catch e { return cli.report(e) }
  policy = options.policy() catch e { return cli.report(e) }
  var exit_code: u8 = 0
  io.with_stdout(write => {
    source = options.file?.path()
    var input = io.reader_or_stdin(source), rejects: Rejects? = none
    if options.rejects is some(file) { rejects = Rejects.open(file.path(), source) }
    exit_code = filter(edit input, policy, edit rejects, write)
  }) catch e {
    return io.report(2, "logfit: {e}")
  }

  exit_code
}

// The file that --rejects names.
import file_changes
import file_details
import io
import ./line_copy { LineCopy }
import ./turns { Turns, max_wait_for_turn }

pub type Rejects {
  path: Path,
  stream: io.File? = none,  // A pipe or a device stays open, and a file is opened for each line.
  turns: Turns? = none,  // A pipe has these.
  line: LineCopy = LineCopy.new(),  // The line that's being read.
}

// A file that the run already uses for something else.
pub data Clash { name: Text, other_use: Use }
pub type Use = input | output

Clash is Shown {
  fn text(self) -> LogLine { "{@name}: --rejects can't be the {@other_use} file" }
}

// `input` is none for standard input.
pub fn Rejects.open(path: Path, input: Path?) -> Rejects {
  kind = io.stat(path)?.kind

  // A terminal or /dev/null keeps nothing, so it can have several uses.
  if kind != :char_device {
    name = path.display()
    if io.is_same_file(path, input else "/dev/stdin") { fail Clash { name, other_use: :input } }
    if io.is_same_file(path, "/dev/stdout") { fail Clash { name, other_use: :output } }
  }

  if kind is some(:pipe | :socket | :char_device) {
    stream = file_changes.create(path, durable: false)
    turns = if kind == :char_device { none } else { some(Turns.new(stream)) }
    return Rejects { path, stream, turns }
  }

  // This creates the file. If it's standard error too, that appends from now on, and so can't write
  // over a saved line.
  file_details.append(path, [], 0o666)

  // Saving a line has to read the file too, so find out now if it can't.
  _ = io.open_appender(path, wait: 0s) catch io.Error { reason: :busy, .. } {
    return Rejects { path }
  }

  Rejects { path }
}

pub fn Rejects.add_to_line(edit self, piece: [u8]) { @line.add(piece) }

pub fn Rejects.drop_line(edit self) { @line = LineCopy.new() }

// The next line starts afresh, even if this fails. Either way, call `end_turn` afterward.
pub fn Rejects.save_line(edit self) {
  line = replace(edit @line, LineCopy.new())
  stream = @stream else return append(@path, line)
  if edit @turns is some(turns) { turns.begin(stream) }
  line.write_line(piece => stream.add(piece))
}

// Lets other runs at the pipe again. This follows the line's message, which may go to the same pipe
// and so mustn't land in the middle of another run's line.
pub fn Rejects.end_turn(edit self) {
  stream = @stream else return
  if edit @turns is some(turns) { turns.end(stream) }
}

// Other runs may share the file, and its owner may move it between one line and the next.
fn append(path: Path, take line: LineCopy) {
  var log = io.open_appender(path, wait: max_wait_for_turn)
  size_before = log.size
  {
    if ends_mid_line(log) { log.add("\n") }
    line.write_line(piece => log.add(piece))
  } catch failure {
    log.cut_to(size_before) catch _ {}  // If a part stays, the next line still starts on its own.
    fail failure
  }
}

fn ends_mid_line(log: io.Appender) -> Bool {
  log.size > 0 and log.file.read_exact(log.size - 1, 1) != concat(["\n"])
}

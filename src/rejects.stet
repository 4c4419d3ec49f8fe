// The file that --rejects names.
import file_changes
import file_details
import io
import ./line_copy { LineCopy }
import ./shared_pipe { SharedPipe, max_wait_for_turn }

// A file is opened for each line, and the others stay open.
type Destination = file(Path) | pipe(SharedPipe) | device(io.File)

pub type Rejects {
  destination: Destination,
  line: LineCopy = LineCopy.new(),  // The line that's being read.
}

// A file that the run already uses for something else.
pub data Clash { name: Text, other_use: Use }
pub type Use = input | output

Clash is Shown {
  fn text(self) -> LogLine { "{@name}: --rejects can't be the {@other_use} file" }
}

// `input` is none for standard input.
pub fn Rejects.open(path: Path, input: Path?) -> Rejects {
  kind = io.stat(path)?.kind

  // A terminal or /dev/null keeps nothing, so it can have several uses.
  if kind != :char_device { refuse_clash(path, input) }

  destination: Destination = match kind {
    some(:char_device) => :device(file_changes.create(path, durable: false))
    some(:pipe | :socket) => :pipe(SharedPipe.new(file_changes.create(path, durable: false)))
    else => {
      prepare_file(path)
      :file(path)
    }
  }

  Rejects { destination }
}

fn refuse_clash(path: Path, input: Path?) {
  name = path.display()
  if io.is_same_file(path, input else "/dev/stdin") { fail Clash { name, other_use: :input } }
  if io.is_same_file(path, "/dev/stdout") { fail Clash { name, other_use: :output } }
}

// Creates the file if it's missing, and fails if lines couldn't be saved in it.
fn prepare_file(path: Path) {
  // If it's standard error too, that appends from now on, and so can't write over a saved line.
  file_details.append(path, [], 0o666)

  // Saving a line has to read the file too. It's no fault if another run has its turn just now.
  _ = io.open_appender(path, wait: 0s) catch io.Error { reason: :busy, .. } { return }
}

pub fn Rejects.add_to_line(edit self, piece: [u8]) { @line.add(piece) }

pub fn Rejects.drop_line(edit self) { @line = LineCopy.new() }

// The chance to save one line. `missed` says why its turn at a shared pipe never came.
pub type Turn { destination: read Destination, line: LineCopy, missed: io.Error? = none }

// Passes `act` the turn of the line that has just ended, and starts the next line afresh. Other
// runs keep off a shared pipe until `act` returns, so it can write a message that goes there too.
pub fn Rejects.in_turn(edit self, act: fn(take Turn)) {
  if @destination is :pipe(pipe) {
    pipe.in_turn(missed => {
      act(Turn { destination: @destination, line: replace(edit @line, LineCopy.new()), missed })
    })
  } else {
    act(Turn { destination: @destination, line: replace(edit @line, LineCopy.new()) })
  }
}

pub inline fn Turn.save_line(take self) {
  if @missed is some(failure) { fail failure }

  line = take @line
  match @destination {
    :file(path) => append(path, line)
    :pipe(pipe) => line.write_line(piece => pipe.file.add(piece))
    :device(device) => line.write_line(piece => device.add(piece))
  }
}

// Other runs may share the file, and its owner may move it between one line and the next.
fn append(path: Path, take line: LineCopy) {
  var log = io.open_appender(path, wait: max_wait_for_turn)
  size_before = log.size
  {
    if ends_mid_line(log) { log.add("\n") }
    line.write_line(piece => log.add(piece))
  } catch failure {
    log.cut_to(size_before) catch _ {}  // If a part stays, the next line still starts on its own.
    fail failure
  }
}

fn ends_mid_line(log: io.Appender) -> Bool {
  log.size > 0 and log.file.read_exact(log.size - 1, 1) != concat(["\n"])
}

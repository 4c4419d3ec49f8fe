// The file that --rejects names.
import file_details
import io
import ./line_copy { LineCopy }

// The records wait meanwhile, so another program that holds the lock mustn't stop them for good.
const max_wait_for_turn = 10s

pub type Rejects { path: Path }

pub fn Rejects.open(path: Path) -> Rejects {
  // This creates the file. If it's standard error too, that appends from now on, and so can't write
  // over a saved line.
  file_details.append(path, [], 0o666)
  Rejects { path }
}

// The file is opened for each line, since other runs may share it, and its owner may move it.
pub fn Rejects.save(self, take line: LineCopy) {
  var log = io.open_appender(@path, wait: max_wait_for_turn)
  size_before = log.size
  {
    if ends_mid_line(log) { log.add("\n") }
    line.write_line(piece => log.add(piece))
  } catch failure {
    log.cut_to(size_before) catch _ {}  // If a part stays, the next line still starts on its own.
    fail failure
  }
}

fn ends_mid_line(log: io.Appender) -> Bool {
  if log.size == 0 { return false }

  // A file that we may only write is taken to have whole lines.
  last = log.file.read_exact(log.size - 1, 1) catch io.Error { reason: :denied, .. } { none }
  last is some(byte) and byte != "\n".bytes
}

// Keeps a line's bytes as they arrive, in case it's rejected, without holding a huge one in memory.
import file_changes
import io

pub type LineCopy {
  max_held: Size,
  start: io.File? = none,  // The bytes before `rest`, once there are too many to hold.
  rest: List<u8> = [],
  failure: io.Error? = none,  // Why the copy was lost.
}

pub fn LineCopy.new(max_held: Size = 1 << 20) -> LineCopy { LineCopy { max_held } }

// This can't fail, since a lost copy only matters if the line is rejected.
pub fn LineCopy.add(edit self, piece: [u8]) {
  if @failure is not none { return }

  @rest.extend(piece)
  if @rest.size <= @max_held { return }
  @move_to_disk() catch failure { self = LineCopy { max_held: @max_held, failure } }
}

fn LineCopy.move_to_disk(edit self) {
  file = @start.take() else create_temporary_file()
  file.add(@rest)
  @start = file
  @rest.clear()
}

// Passes `write` the whole line and an LF, or fails.
pub fn LineCopy.write_line(take self, write: fn([u8]) fails io.Error) {
  if @failure is some(failure) { fail failure }

  if @start is some(file) {
    file.read_with(write) catch failure {
      write("\n") catch _ {}  // A pipe can't take the part back, so keep it off the next line.
      fail failure
    }
  }

  @rest.push('\n')
  write(@rest)
}

const max_attempts = 10

// The file has no name, so its space comes back when it's dropped, even after a kill. It's made in
// a folder of our own because if the limits listed all of /tmp, an input there couldn't be a link
// to somewhere else.
fn create_temporary_file() -> io.File {
  folder: Path = "{io.temp_folder()}/logfit-spool"

  // Another run may be making or removing the folder just now. This doesn't use std/backoff, which
  // would bring in the runtime for tasks, and slow down every run.
  for _ in 1..max_attempts {
    return create_through(folder) catch _ { continue }
  }

  create_through(folder)
}

fn create_through(folder: Path) -> io.File {
  io.make_private_folders(folder, durable: false)
  file = file_changes.create_unnamed(folder)

  // A folder that stayed would be in the way of other users.
  _ = io.remove_folder_if_empty(folder, durable: false)
  file
}

import io
import system { FakeDisk, FakeEnv }

with Fs, Disk, FileInfo, FileControl = FakeDisk.new(), Env = FakeEnv.new()

fn copy_of(pieces: [List<u8>], max_held: Size) -> LineCopy {
  var line = LineCopy.new(max_held)
  for piece in pieces {
    line.add(piece)
    expect line.rest.size <= max_held
  }

  line
}

fn written(take line: LineCopy) -> List<u8> {
  var bytes = List<u8>()
  line.write_line(piece => bytes.extend(piece))
  bytes
}

test "a copy is exact, and leaves nothing behind" (pieces: List<List<u8>>, max_held: u8) {
  line = copy_of(pieces, max_held)
  expect io.list_names("/tmp").is_empty()
  expect written(line) == concat([pieces.join([]), "\n"])
  expect Fs.open_count() == 0
}

test "a line that can be held needs no disk" {
  Fs.free_bytes = 0
  expect written(copy_of([concat(["ab"]), concat(["cd"])], 4)) == "abcd\n".bytes
}

test "a copy with a piece missing fails, even if the disk has room again" {
  var line = copy_of([concat(["first"])], 4)
  Fs.free_bytes = 0
  line.add("second")
  expect Fs.open_count() == 0

  Fs.free_bytes = 1000
  line.add("third")
  expect written(line) fails io.Error { reason: :full, .. }
}

test "a line that can't be read back fails, and is still ended" {
  var bytes = List<u8>()
  line = copy_of([concat(["first"]), concat(["end"])], 4)
  Disk.read_at_yielding.answer_next(:failed(:other))
  expect line.write_line(piece => bytes.extend(piece)) fails io.Error { reason: :other, .. }
  expect bytes == "\n".bytes
}

// Lets the runs that share a pipe write to it one at a time, since a pipe mixes up long writes.
import clock { Timer }
import file_changes
import io
import system { Disk }

// The records wait meanwhile, so another program that holds the lock mustn't stop them for good.
pub const max_wait_for_turn = 10s

// About how often a run that's waiting tries again.
const retry_interval = 1ms

// Runs that inherit one standard error share its lock too, so that can't keep them apart. They also
// lock the byte of /dev/null that has the pipe's number, which leaves nothing behind after a kill.
type StandIn { file: io.File, offset: Int }

pub type Turns { stand_in: StandIn?, began: MonotonicTime? = none }

pub fn Turns.new(pipe: io.File) -> Turns {
  stat = pipe.stat()
  is_stderr = io.stat("/dev/stderr") is some(stderr) and stderr.is_same_file(stat)
  if not is_stderr { return Turns { stand_in: none } }

  file = file_changes.create("/dev/null", durable: false)
  Turns { stand_in: StandIn { file, offset: stat.inode.floor_mod(1 << 62) } }
}

// Call `end` afterward, even if this fails.
pub fn Turns.begin(edit self, pipe: io.File) {
  deadline = Clock.monotonic() + max_wait_for_turn
  if @stand_in is some(stand_in) {
    while Disk.lock(stand_in.file.handle, stand_in.offset, 1, :exclusive) is :failed(reason) {
      if reason is not :busy or Clock.monotonic() >= deadline { fail pipe.error(reason) }
      _ = Timer.sleep(retry_interval)
    }
  }

  pipe.lock(wait: max(deadline - Clock.monotonic(), 0s))
  @began = Clock.monotonic()
}

// A lock that won't come off only keeps the other runs waiting, and they report that.
pub fn Turns.end(edit self, pipe: io.File) {
  began = @began.take()
  if began is not none {
    pipe.unlock() catch _ {}
  }

  if @stand_in is some(stand_in) {
    _ = Disk.lock(stand_in.file.handle, stand_in.offset, 1, :unlock)
  }

  // Behind a slow reader, one run would hold the lock almost without a break, and starve the rest.
  if began is some(time) and Clock.monotonic() - time > retry_interval * 10 {
    _ = Timer.sleep(retry_interval * 2)
  }
}

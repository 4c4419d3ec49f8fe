// Lets the runs that share a pipe write to it one at a time, since a pipe mixes up long writes.
import clock { Timer }
import file_changes
import io
import system { Disk }

// The records wait meanwhile, so another program that holds the lock mustn't stop them for good.
pub const max_wait_for_turn = 10s

// About how often a run that's waiting tries again.
const retry_interval = 1ms

// Runs that inherit one standard error share its lock too, so that can't keep them apart. They also
// lock the byte of /dev/null that has the pipe's number, which leaves nothing behind after a kill.
type StandIn { file: io.File, offset: Int }

pub type SharedPipe { pub readonly file: io.File, stand_in: StandIn? }

pub fn SharedPipe.new(take file: io.File) -> SharedPipe {
  stat = file.stat()
  is_stderr = io.stat("/dev/stderr") is some(stderr) and stderr.is_same_file(stat)
  if not is_stderr { return SharedPipe { file, stand_in: none } }

  null = file_changes.create("/dev/null", durable: false)
  SharedPipe { file, stand_in: StandIn { file: null, offset: stat.inode.floor_mod(1 << 62) } }
}

// Calls `act` while the other runs wait. If the turn never came, it passes `act` the reason.
pub fn SharedPipe.in_turn(self, act: fn(io.Error?)) {
  @lock() catch failure {
    act(failure)
    return @unlock_stand_in()
  }

  began = Clock.monotonic()
  act(none)

  // A lock that won't come off only keeps the other runs waiting, and they report that.
  @file.unlock() catch _ {}
  @unlock_stand_in()

  // Behind a slow reader, one run would hold the lock almost without a break, and starve the rest.
  if Clock.monotonic() - began > retry_interval * 10 { _ = Timer.sleep(retry_interval * 2) }
}

// It may hold the stand-in's lock even if this fails.
fn SharedPipe.lock(self) {
  deadline = Clock.monotonic() + max_wait_for_turn
  if @stand_in is some(stand_in) {
    while Disk.lock(stand_in.file.handle, stand_in.offset, 1, :exclusive) is :failed(reason) {
      if reason is not :busy or Clock.monotonic() >= deadline { fail @file.error(reason) }
      _ = Timer.sleep(retry_interval)
    }
  }

  @file.lock(wait: max(deadline - Clock.monotonic(), 0s))
}

fn SharedPipe.unlock_stand_in(self) {
  stand_in = @stand_in else return
  _ = Disk.lock(stand_in.file.handle, stand_in.offset, 1, :unlock)
}

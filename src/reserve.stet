// Keeps room on the disk for purges and rewinds. Removing a row takes room, since the store writes
// its key, and the store's own reserve is only enough for some 10,000 to 100,000. So the file
// DATA/reserve grows with the rows, and is cut shorter when a removal finds the disk full.
import error
import io
import semaphore
import tasks
import ./assembly
import ./disk_errors
import ./file_removals
import ./file_settings
import ./state { database }

// With the longest name, a row takes up to 150 bytes, or a chunk's 220, and its key alone takes
// less. A job takes about 700 from its adding to its end.
const bytes_per_row = 160
const bytes_per_chunk = 256
const bytes_per_job = 1024
const step_bytes = 256 << 10

// It's enough for the store to remove every row and run the jobs that remove their files, or to
// make a copy of every row.
pub fn needed_bytes() -> Int {
  state = database.state()
  rows = state.runs.size() + state.purged_names.size() + state.timesteps.size() + state.slabs.size()
  files = state.timesteps.all_by(it => it.with_file).count()

  // An assembly that's taken back ends its own job, and has its file removed by two more.
  jobs = state.runs.size() + files + 3 * assembly.batch_count() + file_removals.job_count()
  rows * bytes_per_row + state.chunks.size() * bytes_per_chunk + jobs * bytes_per_job
}

// There's up to a step more than is needed, so that the file seldom has to change.
fn wanted_bytes() -> Int { (needed_bytes() + 1).round_up(step_bytes) }

pub locked port Reserve = Ledger

pub port type Ledger {
  bytes: Size = 0,  // The file is at least this long.
  writers: Set<tasks.Notify> = Set(),
  turns: semaphore.Semaphore,  // Only the task whose turn it is changes the file.
}

pub fn Ledger.new() -> Ledger { Ledger { turns: semaphore.Semaphore.new(1) } }

internal fn Ledger.size(self) -> Size { @bytes }

internal fn Ledger.set_size(edit self, bytes: Size) { @bytes = bytes }

internal fn Ledger.admit(edit self, id: tasks.Notify, needed: Int) -> Bool {
  if @bytes > needed { @writers.add(id) }
  @bytes > needed
}

internal fn Ledger.leave(edit self, id: tasks.Notify) { _ = @writers.swap_remove(id) }

internal fn Ledger.has_writers(self) -> Bool { not @writers.is_empty() }

internal fn Ledger.handle_turn(edit self, request: semaphore.Request) -> semaphore.Response
    uses tasks {
  @turns.handle(request)
}

fn in_turn<T: Owned>(work: fn(io.File) -> T fails io.Error | error.Error) -> T {
  semaphore.with_permit_from(
    request => Reserve.handle_turn(request),
    () => work(io.open_to_write(file_settings.get().reserve_file)),
  ) catch failure {
    match failure {
      tasks.CancelReason(_) => fail error.unavailable("the wait for the reserve was stopped")
      io.Error(e) => fail disk_errors.of(e)
      error.Error(e) => fail e
    }
  }
}

// No room is given out while there's one of these, since its holder would take it.
pub unique type Writer { id: tasks.Notify } cleanup Reserve.leave(id)

// Call this before adding to the disk. It fails with 507 unless the reserve is whole.
pub fn begin_writing() -> Writer {
  writer = Writer { id: tasks.Notify.new() }
  while not Reserve.admit(writer.id, needed_bytes()) { make_up() }
  writer
}

pub fn can_be_filled() -> Bool {
  _writer = begin_writing() catch error.Error { cause: :full, .. } { return false }
  true
}

// Makes the file as long as it should be, or fails with 507.
pub fn make_up() { in_turn(fill) }

fn fill(file: io.File) {
  (found, wanted) = (file.size(), wanted_bytes())
  if found < wanted {
    zeros = List.filled(step_bytes, u8(0))
    for at in found..wanted by step_bytes {
      file.write_at_yielding(at, zeros[..min(step_bytes, wanted - at)])
    }

    file.sync()
  }

  Reserve.set_size(max(found, wanted))
}

// Makes a change, and gives it as much of the reserve as it needs.
pub fn spend_on<T: Owned>(change: fn() -> T fails error.Error) -> T {
  change() catch error.Error { cause: :full, .. } {
    in_turn(file => {
      Reserve.set_size(0)  // New writers now wait for their turn.
      while Reserve.has_writers() {
        if tasks.sleep(1ms) is not :woke { fail error.unavailable("a file is still being written") }
      }

      loop {
        return change() catch error.Error { cause: :full, .. } {
          left = file.size()
          if left == 0 { fail disk_errors.full() }
          file.resize(max(left - step_bytes, 0))
          continue
        }
      }
    })
  }
}

// Call this before the store is opened. After a crash, it saves nothing until it has copied its
// rows.
pub fn empty(path: Path) {
  {
    if io.exists(path) { io.open_to_write(path).resize(0) }
  } catch failure {
    Log.line("the reserve couldn't be emptied: {failure}")
  }
}

pub fn has_spare() -> Bool { Reserve.size() > wanted_bytes() + step_bytes }

pub fn give_back_spare() {
  in_turn(file => {
    size = min(file.size(), wanted_bytes())
    Reserve.set_size(size)
    if file.size() > size { file.resize(size) }
  })
}

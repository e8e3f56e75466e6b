// Assembles complete timesteps in the background. Each batch is a saved job, and the change that
// records one adds the next, so a restart repeats at most one batch of each timestep.
import error
import io
import json { Json }
import logging
import tasks
import server/http { Request, Response, SignedIn }
import server/jobs
import server/saved_state { Tx }
import server/verbs { Verbs }
import ./assembled_files { LostProgress }
import ./attempts { TimestepNumber }
import ./batches
import ./chunk_files { Damaged, Unreadable }
import ./file_removals
import ./file_settings
import ./keys { name_of, timestep_of }
import ./reserve
import ./state {
  AssembledFile, ChunkKey, ChunkName, Position, RunName, State, Timestep, TimestepKey, database,
}

const worker_count = 4

data BatchJob { run: Text, timestep: Int, file_id: Text }
BatchJob is Json { is_saved = true }

data Batches {}

Batches is jobs.Queue {
  name = "batches"
  Value = BatchJob
}

pub fn batch_count() -> Int { database.jobs().count(Batches {}) }

pub fn add_routes(edit router: http.Router<Text>) {
  router.write("POST /runs/:run/timesteps/:timestep/assembly", rerun)

  // A failure here is the disk's, so the job waits for as long as that takes to mend.
  options = jobs.Options {
    max_concurrent: worker_count,
    max_concurrent_per_owner: worker_count,
    waits: jobs.doubling(1s, 1m),
    give_up: :not_ever,
    try_timeout: 30m,
    limits: tasks.Limits { cpu: :total(1m) },
  }

  router.background(() => Batches {}.run(database, :exact, write_batch, record_batch, options))
}

fn rerun(
  operator: SignedIn<Text>,
  request: Request,
  run: RunName,
  timestep: TimestepNumber,
) -> Response {
  database.write(request, operator, (state, tx) => {
    key = (run, timestep)
    found = error.found(state.timestep(key))
    if not state.is_ready(key, found.rank_count) {
      fail error.conflict("some slabs aren't complete", code: "incomplete")
    }

    begin(edit state, edit tx, key, found)
    http.empty(202)
  })
}

// Call this in any change that may have completed a slab.
pub fn start_if_ready(edit state: State, edit tx: Tx, key: TimestepKey) {
  timestep = state.timesteps.get(key) else panic("a slab has a timestep")
  if timestep.assembly is :waiting and state.is_ready(key, timestep.rank_count) {
    begin(edit state, edit tx, key, timestep)
  }
}

pub fn blames(state: State, key: ChunkKey) -> Bool {
  claim result
    == (state.timestep(timestep_of(key)) is some(timestep)
      and (timestep.suspect == name_of(key) or timestep.assembly == :failed(name_of(key))))

  state.timestep(timestep_of(key))?.blames(name_of(key)) == true
}

// Call this once the chunk's file is known to be sound.
pub fn clear_blame(edit state: State, edit tx: Tx, key: ChunkKey) {
  // Only a timestep that has failed on this chunk begins again. No other assembly is disturbed.
  claim if (old state).timestep(timestep_of(key)) is some(was) {
    state.timesteps.row(timestep_of(key)) is some(now)
      and now.file == was.file
      and if was.assembly == :failed(name_of(key)) {
        now.assembly is :running(_, _) and begin called
      } else {
        now.assembly == was.assembly
      }
  }

  claim not blames(state, key)
  claim identical(state, State { ..old state, timesteps: state.timesteps })

  if not blames(state, key) { return }
  tx.allow_when_full()  // since a sound chunk's repeat is acknowledged even then
  step = timestep_of(key)
  timestep = state.timesteps.get(step) else panic("it blames the chunk")
  if timestep.assembly == :failed(name_of(key)) {
    begin(edit state, edit tx, step, timestep)
  } else {
    state.timesteps.put(step, Timestep { ..timestep, suspect: none })
  }
}

// Each assembly writes a new file, so that an earlier one can be downloaded until it's replaced.
fn begin(edit state: State, edit tx: Tx, key: TimestepKey, take timestep: Timestep) {
  // It starts from the first byte, and has a job to carry it out.
  claim state.timesteps.row(key)?.assembly is some(:running(file_id, position))
    and position.rank == 0
    and position.offset == 0
    and position.written == 0
    and BatchJob.queue(BatchJob { run: key.0, timestep: key.1, file_id }, _) called

  (run, number) = key
  job = BatchJob { run, timestep: number, file_id: tx.new_id() }
  state.timesteps.put(key, Timestep {
    ..timestep,
    assembly: :running(job.file_id, Position {}),
    suspect: none,
  })

  job.queue(edit tx)
}

fn BatchJob.queue(self, edit tx: Tx) {
  claim jobs.Queue.add called

  Batches {}.add(edit tx, @run, self)
}

fn BatchJob.key(self) -> TimestepKey { (@run, @timestep) }

// Returns none if a re-run, a rewind or a purge has abandoned the job's assembly.
fn BatchJob.progress(self, state: State) -> (Timestep, Position)? {
  timestep = try state.timestep(@key())
  :running(file_id, position) = timestep.assembly else return none
  if file_id == @file_id { (timestep, position) } else { none }
}

fn BatchJob.log_chunk(self, message: LogLine, chunk: ChunkName) {
  logging.log(:error, message, fields: [("run", "{@run}")], numbers: [
    ("timestep", @timestep),
    ("rank", chunk.rank),
    ("chunk", chunk.number),
  ])
}

type Outcome = reached(Position) | damaged(ChunkName) | abandoned

fn write_batch(job: jobs.Job<BatchJob>) -> Outcome {
  // An assembly only moves on to the end of the batch that it has just written to its own file.
  claim if succeeds and result is :reached(end) {
    end == Position {}
      or (last assembled_files.write_batch(file_id, written) returned _
        and file_id == job.value.file_id
        and written.end == end
        and last next_batch(_, asked, _) returned some(next)
        and asked == job.value
        and next == written)
  }

  batch =
    next_batch(database.state(), job.value, file_settings.get().batch_bytes) else return :abandoned
  _writer = reserve.begin_writing()
  assembled_files.write_batch(job.value.file_id, batch) catch failure {
    match failure {
      Damaged(damage) => return :damaged(damage.chunk)
      Unreadable(unread) => {
        job.value.log_chunk("a stored chunk can't be read", unread.chunk)
        fail unread.cause.error()
      }
      LostProgress(_) => return :reached(Position {})
      io.Error(e) => fail e.error()
    }
  }

  :reached(batch.end)
}

fn next_batch(state: State, job: BatchJob, wanted_bytes: Int) -> batches.Batch? {
  // It goes on from the saved position, unless a re-run, a rewind or a purge has ended its
  // assembly.
  claim if state.timestep((job.run, job.timestep)) is some(timestep)
      and timestep.assembly is :running(file_id, position)
      and file_id == job.file_id {
    result
      == batches.next(state, (job.run, job.timestep), timestep.rank_count, position, wanted_bytes)
  } else {
    result is none
  }

  (timestep, position) = try job.progress(state)
  batches.next(state, job.key(), timestep.rank_count, position, wanted_bytes)
}

// Its own job has to remove an unfinished file, since only that knows when the writing has stopped.
fn record_batch(edit state: State, edit tx: Tx, job: BatchJob, outcome: Outcome) {
  // It saves where a batch ended and adds the next job, or after the last one publishes the file.
  claim if job.progress(old state) is some((was, _)) and outcome is :reached(end) {
    state.timesteps.row(job.key()) is some(saved)
      and if end.rank < was.rank_count {
        saved.assembly == :running(job.file_id, end)
          and saved.file == was.file
          and BatchJob.queue(job, _) called
      } else {
        saved.assembly is :finished
          and saved.file == AssembledFile { id: job.file_id, size: end.written }
      }
  }

  // Damage to a chunk that isn't the suspect only has the same batch tried again.
  claim if job.progress(old state) is some((was, _)) and outcome is :damaged(chunk) {
    state.timesteps.row(job.key()) is some(saved)
      and if was.suspect == chunk {
        saved.assembly == :failed(chunk)
      } else {
        saved.assembly == was.assembly and saved.suspect == chunk and BatchJob.queue(job, _) called
      }
  }

  claim if job.progress(old state) is none { identical(state, old state) }

  (found, _) = job.progress(state) else {
    tx.allow_when_full()
    return file_removals.queue_assembled(edit tx, job.run, job.file_id)
  }

  var timestep = Timestep { ..found, suspect: none }
  match outcome {
    :reached(end) if end.rank < timestep.rank_count => {
      timestep.assembly = :running(job.file_id, end)
      job.queue(edit tx)
    }
    :reached(end) => {
      if found.file is some(earlier) { file_removals.queue_assembled(edit tx, job.run, earlier.id) }
      timestep.assembly = :finished
      timestep.file = AssembledFile { id: job.file_id, size: end.written }
    }
    :damaged(chunk) if found.suspect != chunk => {
      timestep.suspect = chunk
      job.queue(edit tx)
    }
    :damaged(chunk) => {
      file_removals.queue_assembled(edit tx, job.run, job.file_id)
      timestep.assembly = :failed(chunk)
      job.log_chunk("a stored chunk is damaged", chunk)
    }
    :abandoned => panic("an abandoned assembly never runs again")
  }

  state.timesteps.put(job.key(), timestep)
}

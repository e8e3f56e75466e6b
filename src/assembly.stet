// Assembles complete timesteps in the background. Each batch is a saved job, and the change that
// records one adds the next, so a restart repeats at most one batch of each timestep.
import io
import json { Json }
import tasks
import server/http
import server/jobs
import server/saved_state { Tx }
import ./assembled_files
import ./batches
import ./state { AssembledFile, Position, State, TimestepKey, database }

const worker_count = 4

data BatchJob { run: Text, timestep: Int, file_id: Text }
BatchJob is Json { is_saved = true }

data Batches {}

Batches is jobs.Queue {
  name = "batches"
  Value = BatchJob
}

pub fn add_workers(edit router: http.Router<()>) {
  // A failure here is the disk's, so the job waits for as long as that takes to mend.
  options = jobs.Options {
    max_concurrent: worker_count,
    max_concurrent_per_owner: worker_count,
    waits: jobs.doubling(1s, 1m),
    give_up: :not_ever,
    try_timeout: 30m,
    limits: tasks.Limits { cpu: :total(1m) },
  }

  router.background(() => Batches {}.run(database, :exact, write_batch, record_batch, options))
}

// Call this in any change that may have completed a slab.
pub fn start_if_ready(edit state: State, edit tx: Tx, key: TimestepKey) {
  var timestep = state.timesteps.get(key) else panic("a slab has a timestep")
  if timestep.assembly is not :waiting or state.complete_slab_count(key) < timestep.rank_count {
    return
  }

  job = BatchJob { run: key.0, timestep: key.1, file_id: tx.new_id() }
  timestep.assembly = :running(job.file_id, Position {})
  state.timesteps.put(key, timestep)
  Batches {}.add(edit tx, job.run, job)
}

fn write_batch(job: jobs.Job<BatchJob>) -> Position {
  key = (job.value.run, job.value.timestep)
  state = database.state()
  timestep = state.timesteps.get(key) else panic("a job has a timestep")
  :running(_, position) = timestep.assembly else panic("a job's assembly is running")
  batch = batches.next(state, key, timestep.rank_count, position, assembled_files.batch_bytes())
  assembled_files.write_batch(job.value.file_id, batch) catch io.Error(e) { fail e.error() }
  batch.end
}

fn record_batch(edit state: State, edit tx: Tx, job: BatchJob, end: Position) {
  key = (job.run, job.timestep)
  var timestep = state.timesteps.get(key) else panic("a job has a timestep")
  if end.rank < timestep.rank_count {
    timestep.assembly = :running(job.file_id, end)
    Batches {}.add(edit tx, job.run, job)
  } else {
    timestep.assembly = :finished
    timestep.file = AssembledFile { id: job.file_id, size: end.written }
  }

  state.timesteps.put(key, timestep)
}

// Removes the files that nothing needs any longer. Each removal is a job, saved in the change that
// makes it needed, so it's done even after a crash.
import io
import tasks
import server/http
import server/jobs
import server/saved_state { Tx }
import ./assembled_files
import ./chunk_files { TakenBack }
import ./saves
import ./state { database }

// Each job is the id of an assembled file, finished or not.
data AssembledFiles {}
AssembledFiles is jobs.Queue { name = "removals" }

// Each job is the id of a purged run's folder of chunks.
data PurgedFolders {}
PurgedFolders is jobs.Queue { name = "folder_removals" }

data RewoundChunks {}

RewoundChunks is jobs.Queue {
  name = "chunk_removals"
  Value = TakenBack
}

pub fn queue_assembled(edit tx: Tx, run: Str, file_id: Str) {
  AssembledFiles {}.add(edit tx, run, file_id)
}

pub fn queue_folder(edit tx: Tx, run: Str, folder_id: Str) {
  PurgedFolders {}.add(edit tx, run, folder_id)
}

pub fn queue_chunks(edit tx: Tx, run: Str, taken: TakenBack) {
  RewoundChunks {}.add(edit tx, run, taken)
}

pub fn job_count() -> Int {
  queued = database.jobs()
  queued.count(AssembledFiles {}) + queued.count(PurgedFolders {}) + queued.count(RewoundChunks {})
}

pub fn add_workers(edit router: http.Router<Text>) {
  // A failure here is the disk's, so a job waits for as long as that takes to mend.
  patient = jobs.Options { waits: jobs.doubling(1s, 1m), give_up: :not_ever, try_timeout: 30m }
  limits = tasks.Limits { cpu: :total(1m) }
  for_files = jobs.Options { ..patient, max_concurrent: 4, max_concurrent_per_owner: 4, limits }

  // Each of these jobs holds the names of all of its run's files, so fewer run at once.
  for_chunks = jobs.Options { ..patient, max_concurrent: 2, max_concurrent_per_owner: 1, limits }

  router.background(
    () => AssembledFiles {}.run_calls(database, :exact, remove_assembled, for_files)
  )
  router.background(() => PurgedFolders {}.run_calls(database, :exact, remove_folder, patient))
  router.background(() => RewoundChunks {}.run_calls(database, :exact, remove_chunks, for_chunks))
}

fn remove_assembled(job: jobs.Job<Text>) {
  assembled_files.remove(job.value) catch e { fail e.error() }
}

fn remove_folder(job: jobs.Job<Text>) {
  chunk_files.remove_folder(job.value) catch e { fail e.error() }
}

fn remove_chunks(job: jobs.Job<TakenBack>) {
  claim before TakenBack.remove(taken) { taken == job.value and saves.wait_for(taken) returned _ }

  saves.wait_for(job.value)
  job.value.remove() catch io.Error(e) { fail e.error() }
}

// Takes back a range of a run's timesteps, for a new attempt to send again. As in a purge, they're
// hidden at once, and then removed in small changes.
import error
import io
import json { Json }
import logging
import tasks
import server/http { Anyone, Request, Response, SignedIn }
import server/jobs
import server/saved_state { Tx }
import server/verbs { Verbs }
import ./assembly
import ./attempts { Range }
import ./chunk_files { TakenBack }
import ./saves
import ./slabs { Receipt, Refusal }
import ./state { Run, RunName, State, TimestepKey, database }

const rows_per_step = 1000

data ChunkRemovals {}

ChunkRemovals is jobs.Queue {
  name = "chunk_removals"
  Value = TakenBack
}

pub fn add_routes(edit router: http.Router<Text>) {
  router.write("PUT /runs/:run/attempts/:attempt", rewind)
  router.read("GET /runs/:run/attempts", list_attempts)

  // Each job holds the names of all of its run's files, so only a few run at once.
  options = jobs.Options {
    max_concurrent: 2,
    max_concurrent_per_owner: 1,
    waits: jobs.doubling(1s, 1m),
    give_up: :not_ever,
    try_timeout: 30m,
    limits: tasks.Limits { cpu: :total(1m) },
  }

  router.background(() => ChunkRemovals {}.run_calls(database, :exact, remove_files, options))
  router.background(
    () => jobs.when_due(
      database,
      state => state.runs.times(it => it.rewinds),
      (state, tx, run) => remove_some(edit state, edit tx, run, rows_per_step),
    )
  )
}

fn rewind(
  operator: SignedIn<Text>,
  request: Request,
  run: RunName,
  attempt: Int,
  range: Range,
) -> Response {
  response = database.write(
    request,
    operator,
    (state, tx) => http.empty(begin(edit state, edit tx, run, attempt, range).status),
  )

  if response.status == Receipt.recorded.status { log(run, attempt, range) }
  response
}

fn begin(edit state: State, edit tx: Tx, run: Str, attempt: Int, range: Range) -> Receipt {
  var found = error.found(state.runs.get(run))
  if state.is_purging(run) { fail Refusal.purging.error() }
  if attempt >= 2 and found.rewinds.get(attempt - 2) == range { return :repeated }

  latest = found.rewinds.size + 1
  if attempt != latest + 1 {
    fail error.conflict("the run's latest attempt is {latest}", code: "wrong_attempt")
  }

  if found.rewind_at is not none { fail Refusal.rewinding.error() }

  tx.allow_when_full()
  found.rewinds.push(range)
  found.rewind_at = tx.now
  state.runs.put(run, found)
  ChunkRemovals {}.add(edit tx, run, TakenBack { folder_id: found.folder_id, range, attempt })
  :recorded
}

fn log(run: Str, attempt: Int, range: Range) {
  var numbers: List<(LogLine, Int)> = [("attempt", attempt), ("from", range.from)]
  if range.through is some(last) { numbers.push(("through", last)) }
  logging.log(:info, "rewound a run", fields: [("run", "{run}")], numbers: numbers)
}

fn remove_files(job: jobs.Job<TakenBack>) {
  saves.wait_for(job.value)
  job.value.remove() catch io.Error(e) { fail e.error() }
}

fn remove_some(edit state: State, edit tx: Tx, run: Str, limit: Int) {
  found = state.runs.get(run) else panic("a row that's due is there")
  due = found.rewind_at else panic("a run that's due is being rewound")
  range = found.rewinds.last() else panic("a run that's being rewound has a rewind")
  tx.allow_when_full()
  is_done = remove_rows(edit state, edit tx, run, range, limit)
  state.runs.put(run, Run { ..found, rewind_at: if is_done { none } else { due + 1ms } })
}

// Returns true if the range has no rows left. `:between` leaves out its last timestep, which may be
// the largest Int, so that one is removed by itself.
fn remove_rows(edit state: State, edit tx: Tx, run: Str, range: Range, limit: Int) -> Bool {
  first: TimestepKey = (run, range.from)
  last: TimestepKey = (run, range.last())
  if state.chunks.remove_range(:between(first, last), limit).size >= limit { return false }
  if state.chunks.remove_range(:under(last), limit).size >= limit { return false }
  if state.slabs.remove_range(:between(first, last), limit).size >= limit { return false }
  if state.slabs.remove_range(:under(last), limit).size >= limit { return false }

  timesteps = state.timesteps.remove_range(:between(first, last), limit)
    + state.timesteps.remove_range(:exactly(last))
  for (_, timestep) in timesteps {
    assembly.discard_file(edit tx, run, timestep)
    assembly.discard_unfinished_file(edit tx, run, timestep)
  }

  timesteps.size < limit
}

data AttemptView { attempt: Int, from: Int, through: Int? }
data AttemptList is Json { attempts: List<AttemptView> }

fn list_attempts(_: Anyone, request: Request, run: RunName) -> AttemptList {
  database.read(request, state => {
    if state.is_purging(run) { fail error.not_found() }
    var views: List<AttemptView> = [AttemptView { attempt: 1, from: 0, through: none }]
    for range in error.found(state.runs.get(run)).rewinds {
      views.push(AttemptView { attempt: views.size + 1, from: range.from, through: range.through })
    }

    AttemptList { attempts: views }
  })
}

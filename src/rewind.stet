// Takes back a range of a run's timesteps, for a new attempt to send again. As in a purge, they're
// hidden at once, and removal.stet takes the steps.
import error
import json { Json }
import logging
import server/http { Anyone, Request, Response, SignedIn }
import server/saved_state { Tx }
import server/verbs { Verbs }
import ./attempts { Range }
import ./chunk_files { TakenBack }
import ./file_removals
import ./range_rows
import ./reserve
import ./slabs { Receipt, Refusal }
import ./state { ChunkKey, Run, RunName, SlabKey, State, TimestepKey, database, next_step_at }
import ./strict_routes

pub fn add_routes(edit router: http.Router<Text>) {
  router.write(strict_routes.rewind_route, rewind)
  router.read("GET /runs/:run/attempts", list_attempts)
}

fn rewind(operator: SignedIn<Text>, run: RunName, attempt: Int, range: Range) -> Response {
  receipt = reserve.spend_on(
    () => database.change(operator, (state, tx) => begin(edit state, edit tx, run, attempt, range))
  )

  if receipt is :recorded { log(run, attempt, range) }
  http.empty(receipt.status)
}

fn begin(edit state: State, edit tx: Tx, run: Str, attempt: Int, range: Range) -> Receipt {
  // It begins just the next attempt, and takes just an earlier rewind's number and range as a
  // repeat.
  claim (succeeds and result is :recorded)
    == ((old state).runs.row(run) is some(was)
      and was.purge_at is none
      and was.rewind_at is none
      and attempt == was.rewinds.size + 2)
  claim (succeeds and result is :repeated)
    == ((old state).runs.row(run) is some(was)
      and was.purge_at is none
      and 2 <= attempt <= was.rewinds.size + 1
      and was.rewinds[attempt - 2] == range)
  claim if fails or result is :repeated { identical(state, old state) }

  // Its range is hidden and belongs to the new attempt. Every other timestep is as it was.
  claim if succeeds and result is :recorded {
    every key: TimestepKey {
      if key.0 == run and range.has(key.1) {
        state.is_hidden(key) and state.attempt(key) == attempt
      } else {
        state.is_hidden(key) == (old state).is_hidden(key)
          and state.attempt(key) == (old state).attempt(key)
      }
    }
  }

  claim identical(state, State { ..old state, runs: state.runs })

  var found = error.found(state.runs.get(run))
  if state.is_purging(run) { fail Refusal.purging.error() }
  if attempts.range_of(found.rewinds, attempt) == range { return :repeated }

  latest = attempts.latest(found.rewinds)
  if attempt != latest + 1 {
    fail error.conflict("the run's latest attempt is {latest}", code: "wrong_attempt")
  }

  if found.rewind_at is not none { fail Refusal.rewinding.error() }

  tx.allow_when_full()
  found.rewinds.push(range)
  found.rewind_at = tx.now
  state.runs.put(run, found)
  file_removals.queue_chunks(edit tx, run, TakenBack { folder_id: found.folder_id, range, attempt })
  :recorded
}

fn log(run: Str, attempt: Int, range: Range) {
  var numbers: List<(LogLine, Int)> = [("attempt", attempt), ("from", range.from)]
  if range.through is some(last) { numbers.push(("through", last)) }
  logging.log(:info, "rewound a run", fields: [("run", "{run}")], numbers: numbers)
}

spec fn has_same_rows(key: TimestepKey, state: State, was: State) -> Bool {
  state.timesteps.row(key) == was.timesteps.row(key) and every rank: Int {
    state.slabs.row((key.0, key.1, rank)) == was.slabs.row((key.0, key.1, rank))
      and every number: Int {
        state.chunks.row((key.0, key.1, rank, number))
          == was.chunks.row((key.0, key.1, rank, number))
      }
  }
}

// One step of a rewind. The last opens its range to the new attempt.
pub fn remove_some(edit state: State, edit tx: Tx, run: Str, limit: Int) {
  // It takes nothing from any other run, or from outside its range.
  claim every key: TimestepKey {
    (key.0 == run and (old state).is_rewinding(key)) or has_same_rows(key, state, old state)
  }

  claim every name: Text {
    name == run or state.runs.row(name) == (old state).runs.row(name)
  }

  found = state.runs.get(run) else panic("a row that's due is there")
  due = found.rewind_at else panic("a run that's due is being rewound")
  range = found.rewinds.last() else panic("a run that's being rewound has a rewind")
  remove_rows(edit state, edit tx, run, range, limit)
  is_done = range_rows.is_empty(state, run, range)
  state.runs.put(run, Run { ..found, rewind_at: if is_done { none } else { next_step_at(due) } })
}

// Removes up to `limit` rows of each table, and stops at one that had that many.
fn remove_rows(edit state: State, edit tx: Tx, run: Str, range: Range, limit: Int) {
  chunk_keys = range_rows.chunks(state, run, range, limit)
  for key in chunk_keys { state.chunks.remove(key) }
  if chunk_keys.size >= limit { return }

  slab_keys = range_rows.slabs(state, run, range, limit)
  for key in slab_keys { state.slabs.remove(key) }
  if slab_keys.size >= limit { return }

  for key in range_rows.timesteps(state, run, range, limit) {
    timestep = state.timesteps.get(key) else panic("it was just found")
    if timestep.file is some(file) { file_removals.queue_assembled(edit tx, run, file.id) }

    // An unfinished file is removed by its own assembly's job, and a purge leaves it at that. But
    // on a full disk that job's next try may be a minute away, and the new attempt needs the room.
    if timestep.unfinished_file_id() is some(id) { file_removals.queue_assembled(edit tx, run, id) }
    state.timesteps.remove(key)
  }
}

data AttemptView { attempt: Int, from: Int, through: Int? }
data AttemptList is Json { attempts: List<AttemptView> }

fn list_attempts(_: Anyone, request: Request, run: RunName) -> AttemptList {
  database.read(request, state => {
    if state.is_purging(run) { fail error.not_found() }
    rewinds = error.found(state.runs.get(run)).rewinds
    var views = List<AttemptView>()
    for attempt in 1..=attempts.latest(rewinds) {
      // Attempt 1 took nothing back, and began with every timestep.
      range = attempts.range_of(rewinds, attempt) else Range { from: 0 }
      views.push(AttemptView { attempt, from: range.from, through: range.through })
    }

    AttemptList { attempts: views }
  })
}

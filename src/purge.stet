// Removes a run and all of its files. It's hidden at once, and removal.stet takes the steps.
import error
import server/http { Response, SignedIn }
import server/saved_state { Tx }
import server/verbs { Verbs }
import ./file_removals
import ./reserve
import ./state { ChunkKey, Run, RunName, SlabKey, State, TimestepKey, database, next_step_at }
import ./strict_routes

pub fn add_routes(edit router: http.Router<Text>) {
  router.write(strict_routes.purge_route, begin_purge)
}

fn begin_purge(operator: SignedIn<Text>, run: RunName) -> Response {
  reserve.spend_on(() => database.change(operator, (state, tx) => {
    found = error.found(state.runs.get(run))
    tx.allow_when_full()
    state.runs.put(run, Run { ..found, purge_at: tx.now })
    file_removals.queue_folder(edit tx, run, found.folder_id)
  }))

  http.empty(202)
}

spec fn differs_only_in(run: Str, state: State, was: State) -> Bool {
  (every name: Text { name == run or state.runs.row(name) == was.runs.row(name) })
    and (every name: Text {
      name == run or state.purged_names.row(name) == was.purged_names.row(name)
    })
    and (every key: TimestepKey {
      key.0 == run or state.timesteps.row(key) == was.timesteps.row(key)
    })
    and (every key: SlabKey { key.0 == run or state.slabs.row(key) == was.slabs.row(key) })
    and (every key: ChunkKey { key.0 == run or state.chunks.row(key) == was.chunks.row(key) })
}

spec fn has_no_rows(state: State, run: Str) -> Bool {
  (every key: TimestepKey { key.0 != run or state.timesteps.row(key) is none })
    and (every key: SlabKey { key.0 != run or state.slabs.row(key) is none })
    and (every key: ChunkKey { key.0 != run or state.chunks.row(key) is none })
}

// One step of a purge. The last removes the run itself.
pub fn remove_some(edit state: State, edit tx: Tx, run: Str, limit: Int) {
  // A run with any other name is left as it was.
  claim differs_only_in(run, state, old state)

  // It takes only from a run that's being purged, which stays hidden until it has no rows left.
  claim (old state).is_purging(run)
  claim state.is_purging(run) or has_no_rows(state, run)

  found = state.runs.get(run) else panic("a row that's due is there")
  due = found.purge_at else panic("a run that's due is being purged")
  if remove_rows(edit state, edit tx, run, limit) {
    state.runs.remove(run)
    state.purged_names.put(run, tx.now)
  } else {
    state.runs.put(run, Run { ..found, purge_at: next_step_at(due) })
  }
}

// Removes up to `limit` rows of each table. Returns true if the run has none left.
fn remove_rows(edit state: State, edit tx: Tx, run: Str, limit: Int) -> Bool {
  if state.chunks.remove_range(:under(run), limit).size >= limit { return false }
  if state.slabs.remove_range(:under(run), limit).size >= limit { return false }

  timesteps = state.timesteps.remove_range(:under(run), limit)
  for (_, timestep) in timesteps {
    if timestep.file is some(file) { file_removals.queue_assembled(edit tx, run, file.id) }
  }

  timesteps.size < limit
}

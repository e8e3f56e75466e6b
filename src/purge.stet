// Removes a run and all of its files. The run is hidden at once, and then removed in small changes,
// so that other runs' uploads don't wait for it.
import error
import server/http { Request, Response, SignedIn }
import server/jobs
import server/saved_state { Tx }
import server/verbs { Verbs }
import ./assembly
import ./state { Run, RunName, State, database }

const rows_per_step = 1000

pub fn add_routes(edit router: http.Router<Text>) {
  router.write("DELETE /runs/:run", begin_purge)
  router.background(
    () => jobs.when_due(
      database,
      state => state.runs.times(it => it.purges),
      (state, tx, run) => remove_some(edit state, edit tx, run, rows_per_step),
    )
  )
}

fn begin_purge(operator: SignedIn<Text>, request: Request, run: RunName) -> Response {
  database.write(request, operator, (state, tx) => {
    if not state.runs.has(run) { fail error.not_found() }
    tx.allow_when_full()
    state.runs.put(run, Run { purge_at: tx.now })
    http.empty(202)
  })
}

fn remove_some(edit state: State, edit tx: Tx, run: Str, limit: Int) {
  due = state.runs.get(run)?.purge_at else panic("a run that's due is being purged")
  tx.allow_when_full()
  if remove_rows(edit state, edit tx, run, limit) {
    state.runs.remove(run)
  } else {
    state.runs.put(run, Run { purge_at: due + 1ms })
  }
}

// Removes up to `limit` rows of each table. Returns true if the run has none left.
fn remove_rows(edit state: State, edit tx: Tx, run: Str, limit: Int) -> Bool {
  if state.chunks.remove_range(:under(run), limit).size >= limit { return false }
  if state.slabs.remove_range(:under(run), limit).size >= limit { return false }

  timesteps = state.timesteps.remove_range(:under(run), limit)
  for (_, timestep) in timesteps { assembly.discard_file(edit tx, run, timestep) }
  timesteps.size < limit
}

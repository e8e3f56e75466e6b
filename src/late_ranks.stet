// Logs the ranks that a timestep is still waiting for.
import system { LogField, LogRecord }
import server/http
import server/jobs
import server/saved_state { Tx }
import ./rank_list
import ./state { State, TimestepKey, database, late_after }
import ./status

// This names any choice of 5,000 ranks. A longer list is cut short, but its count is still right.
const max_list_bytes = 32_000

pub fn add_reports(edit router: http.Router<Text>) {
  router.background(
    () => jobs.when_due(database, state => state.timesteps.times(it => it.reports), report)
  )
}

fn report(edit state: State, edit tx: Tx, key: TimestepKey) {
  var timestep = state.timesteps.get(key) else panic("a row that's due is there")
  if not state.is_hidden(key) {
    log(key, status.awaited_ranks(state, key, timestep.rank_count))
  }

  // The waits double, so that an abandoned run soon stops filling the log.
  timestep.report_at = tx.now + max(tx.now - timestep.begun_at, late_after)
  state.timesteps.put(key, timestep)
}

fn log(key: TimestepKey, awaited: status.Awaited) {
  (missing, incomplete) = (rank_list.text(awaited.missing), rank_list.text(awaited.incomplete))
  fields = [
    LogField.text("run", key.0),
    LogField.number("timestep", key.1),
    LogField.number("missing_count", awaited.missing.size),
    LogField.text("missing_ranks", missing),
    LogField.number("incomplete_count", awaited.incomplete.size),
    LogField.text("incomplete_ranks", incomplete),
  ]

  Log.record(
    LogRecord("ranks are late", level: :warn, fields: fields, max_text_bytes: max_list_bytes)
  )
}

// Finds a run's latest timestep, which is the highest that has an assembled file.
import error
import ./state { State, TimestepKey }

pub fn find(state: State, run: Str) -> TimestepKey {
  if state.is_purging(run) { fail error.not_found() }
  found = error.found(state.runs.get(run))
  var highest = last_with_file(state, run, Int.max_value())

  // A rewind may have yet to remove the rows that it hides, and there may be many of them.
  if found.rewinding() is some(range) and highest is some(number) and range.has(number) {
    highest = last_with_file(state, run, range.from - 1)
  }

  timestep =
    highest else fail error.conflict("no timestep has been assembled yet", code: "not_assembled")
  (run, timestep)
}

// Whether another timestep, or another attempt or run, may ever have been the latest by this name.
pub fn may_have_moved(state: State, run: Str) -> Bool {
  state.timesteps.count_by(it => it.with_file, run) > 1
    or state.runs.get(run)?.rewinds.is_empty() == false
    or state.purged_names.has(run)
}

fn last_with_file(state: State, run: Str, through: Int) -> Int? {
  with_files = state.timesteps.all_with_key(it => it.with_file, run)
  with_files.through((run, through)).reversed().limit(1).keys().first()?.1
}

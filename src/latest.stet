// Finds a run's latest timestep, which is the highest that has an assembled file.
import error
import server/store
import ./state { State, TimestepKey }

// Whether the timestep's own address has a file to send.
pub spec fn is_served(state: State, key: TimestepKey) -> Bool {
  state.timestep(key)?.file is not none
}

spec fn has_file(state: State, run: Str, timestep: Int) -> Bool {
  state.timesteps.row((run, timestep))?.file is not none
}

pub fn find(state: State, run: Str) -> TimestepKey {
  claim if succeeds { result.0 == run and is_served(state, result) }

  // If any timestep of the run is served, it finds that one or a higher one.
  claim every key: TimestepKey {
    if key.0 == run and state.runs.row(run) is not none and is_served(state, key) {
      succeeds and key.1 <= result.1
    }
  }

  if state.is_purging(run) { fail error.not_found() }
  found = error.found(state.runs.get(run))
  var highest = last_with_file(state, run, Int.max_value())

  // A rewind may have yet to remove the rows that it hides, and there may be many of them.
  if found.rewinding() is some(range) and highest is some(number) and range.has(number) {
    highest = last_with_file(state, run, range.from - 1)
  }

  timestep =
    highest else fail error.conflict("no timestep has been assembled yet", code: "not_assembled")
  (run, timestep)
}

// Whether another timestep, or another attempt or run, may ever have been the latest by this name.
pub fn may_have_moved(state: State, run: Str) -> Bool {
  claim if not result {
    every a: TimestepKey {
      every b: TimestepKey {
        if a.0 == run and b.0 == run and is_served(state, a) and is_served(state, b) { a == b }
      }
    }
  }

  state.timesteps.all_by(it => it.with_file).under(run).limit(2).keys().size > 1
    or state.runs.get(run)?.rewinds.is_empty() == false
    or state.purged_names.has(run)
}

fn last_with_file(state: State, run: Str, through: Int) -> Int? {
  claim if result is some(number) { number <= through and has_file(state, run, number) }
  claim every other: Int {
    if other <= through and has_file(state, run, other) {
      result is some(number) and other <= number
    }
  }

  bound: store.Prefix<TimestepKey> = (run, through)
  walk = state.timesteps.all_by(it => it.with_file).under(run).through(copy bound)
  spec rows = walk.plan.rows
  prove every other: Int {
    if other <= through and has_file(state, run, other) { rows.get((run, other)) is not none }
  } by {
    prove bound.follows((run, other)) or bound.covers((run, other))
  }

  keys = walk.reversed().limit(1).keys()
  prove every other: Int {
    if rows.get((run, other)) is not none { keys.size > 0 and other <= keys[0].1 }
  }

  key = try keys.first()
  prove rows.get(key) is not none
  prove key.0 == run and has_file(state, run, key.1)
  prove bound.follows(key) or bound.covers(key)
  key.1
}

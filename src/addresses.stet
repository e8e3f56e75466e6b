// Says which assembled file a download's address leads to, and whether it may have led to another.
import error
import server/http
import ./attempts { Attempt }
import ./latest
import ./state { AssembledFile, State, TimestepKey }

pub type Address = timestep(key: TimestepKey) | latest(run: Text)

// Why an address may have had other bytes before. A re-run doesn't count, since it gives the same.
pub table Reuse | reason: Literal {
  replaced      | "a purge or a rewind may have replaced this file"
  moved         | "the latest may have been another file"
}

// The file that an address leads to.
pub data Published {
  key: TimestepKey,
  folder_id: Text,  // tells its run from a later one of the same name
  attempt: Attempt,
  file: AssembledFile,
  reuse: Reuse?,  // A range needs the file's etag unless this is none.
}

pub fn Published.version(self) -> http.Version { http.Version { tag: @file.id, size: @file.size } }

pub fn Address.look_up(self, state: State) -> Published {
  match self {
    :timestep(key) => published(state, key)
    :latest(run) => published_latest(state, run)
  }
}

fn published(state: State, key: TimestepKey) -> Published {
  claim if succeeds {
    result.key == key
      and state.timestep(key)?.file == result.file
      and state.attempt(key) == result.attempt
  }

  file = error.found(state.timestep(key)).file
    else fail error.conflict("the timestep hasn't been assembled yet", code: "not_assembled")
  (name, _) = key
  run = state.runs.get(name) else panic("a timestep has a run")
  attempt = state.attempt(key)
  reuse: Reuse? = if attempt > 1 or state.purged_names.has(name) { :replaced } else { none }
  Published { key, folder_id: run.folder_id, attempt, file, reuse }
}

fn published_latest(state: State, run: Str) -> Published {
  claim if succeeds {
    result.key == latest.find(state, run)
      and state.timestep(result.key)?.file == result.file
      and state.attempt(result.key) == result.attempt
  }

  var found = published(state, latest.find(state, run))
  if latest.may_have_moved(state, run) { found.reuse = :moved }
  found
}

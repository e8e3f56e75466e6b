// The rules that every change to the stored data has to pass, grouped by what they protect. All are
// tested at each change, and those with a `proved require` are also proved for every route and job.
import server/saved_state { Tx }
import ./keys { timestep_of, timestep_of_slab }
import ./range_rows
import ./state { ChunkKey, Position, State }

// A run keeps its folder, and lasts until an operator's purge has removed all of it.
pub inline fn check_runs(before: State, after: State, edit tx: Tx) {
  // Not even an operator may move a run, since its chunks' records would then lead nowhere.
  folders_are_fixed = after.runs.all_changes(before.runs, (_, old_run, run) => {
    old_run is none or run is none or run?.folder_id == old_run?.folder_id
  })

  kept_folders = tx.keeps_rule("a run's chunks stay in one folder", folders_are_fixed)
  proved require kept_folders

  operators_purge = after.runs.all_changes(before.runs, (name, _, run) => {
    before.is_purging(name) or tx.user_id != "" or (run is not none and run?.purge_at is none)
  })

  tx.guard_rule("only an operator can begin a purge", operators_purge)

  purges_are_final = after.runs.all_changes(before.runs, (name, _, run) => {
    if run is none {
      before.is_purging(name) and has_no_rows_of(after, name)
    } else {
      after.is_purging(name) or not before.is_purging(name)
    }
  })

  kept_runs = tx.keeps_rule("a run ends only by a whole purge", purges_are_final)
  proved require kept_runs

  purges_are_remembered = after.runs.all_changes(
    before.runs,
    (name, _, run) => run is not none or after.purged_names.has(name),
  )
    and after.purged_names.all_changes(
      before.purged_names,
      (_, _, purged_at) => purged_at is not none,
    )

  kept_names = tx.keeps_rule("a purged run's name is remembered", purges_are_remembered)
  proved require kept_names
}

fn has_no_rows_of(state: State, run: Str) -> Bool {
  state.timesteps.count_under(run) == 0
    and state.slabs.count_under(run) == 0
    and state.chunks.count_under(run) == 0
}

// A run gains attempts one at a time, each by an operator's rewind that empties its range.
pub inline fn check_rewinds(before: State, after: State, edit tx: Tx) {
  operators_rewind = after.runs.all_changes(before.runs, (_, old_run, run) => {
    tx.user_id != "" or run is none or run?.rewinds == (old_run?.rewinds else [])
  })

  tx.guard_rule("only an operator can begin a rewind", operators_rewind)

  // A range is hidden in the change that gives it to a new attempt, and never again for that one.
  attempts_are_added = after.runs.all_changes(before.runs, (_, old_run, new_run) => {
    run = new_run else return true
    was = old_run else return run.rewinds.is_empty() and run.rewind_at is none
    if was.rewind_at is none and run.rewind_at is not none {
      run.rewinds.size == was.rewinds.size + 1 and run.rewinds[..was.rewinds.size] == was.rewinds
    } else {
      run.rewinds == was.rewinds
    }
  })

  kept_attempts =
    tx.keeps_rule("a run's attempts only gain one, as its rewind begins", attempts_are_added)
  proved require kept_attempts

  rewinds_are_final = after.runs.all_changes(before.runs, (name, old_run, new_run) => {
    range = old_run?.rewinding() else return true
    run = new_run else return true
    run.rewind_at is not none or range_rows.is_empty(after, name, range)
  })

  kept_rewinds = tx.keeps_rule("a rewind ends only once its range has no rows", rewinds_are_final)
  proved require kept_rewinds
}

// A timestep that can be seen never passes to another attempt, and one that was hidden is next seen
// with nothing in it. So nothing that one attempt sent is ever seen as another's.
pub spec fn keeps_attempts_apart(before: State, after: State) -> Bool {
  every key: ChunkKey {
    step = (key.0, key.1)
    if not after.is_hidden(step) {
      if before.is_hidden(step) {
        after.timesteps.row(step) is none
          and after.slabs.row((key.0, key.1, key.2)) is none
          and after.chunks.row(key) is none
      } else {
        after.attempt(step) == before.attempt(step)
      }
    }
  }
}

// What a rank has sent stays as it is, until a purge or a rewind hides it.
pub inline fn check_uploads(before: State, after: State, edit tx: Tx) {
  counts_are_fixed = after.timesteps.all_changes(before.timesteps, (key, old_step, new_step) => {
    old_step is none or new_step?.rank_count == old_step?.rank_count or before.is_hidden(key)
  })

  kept_counts = tx.keeps_rule("a number of ranks lasts until a purge or a rewind", counts_are_fixed)
  proved require kept_counts

  sizes_are_fixed = after.slabs.all_changes(before.slabs, (key, old_slab, new_slab) => {
    old_slab is none or new_slab?.size == old_slab?.size or before.is_hidden(timestep_of_slab(key))
  })

  kept_sizes = tx.keeps_rule("a declared size lasts until a purge or a rewind", sizes_are_fixed)
  proved require kept_sizes

  chunks_are_fixed = after.chunks.all_changes(before.chunks, (key, old_chunk, _) => {
    old_chunk is none or before.is_hidden(timestep_of(key))
  })

  kept_chunks = tx.keeps_rule("a stored chunk lasts until a purge or a rewind", chunks_are_fixed)
  proved require kept_chunks
}

// An assembly begins at the first byte, and ends with a whole file or on a damaged chunk.
pub inline fn check_assemblies(before: State, after: State, edit tx: Tx) {
  files_are_whole = after.timesteps.all_changes(before.timesteps, (key, old_step, new_step) => {
    step = new_step else return true
    file = step.file else return true
    old_step?.file == file
      or (after.complete_slab_count(key) == step.rank_count
        and file.size == after.declared_bytes(key))
  })

  tx.guard_rule("a file is as long as the declared sizes of its complete slabs", files_are_whole)

  files_begin_empty = after.timesteps.all_changes(before.timesteps, (_, old_step, new_step) => {
    some(:running(file_id, position)) = new_step?.assembly else return true
    position == Position {} or old_step?.unfinished_file_id() == file_id
  })

  kept_beginnings = tx.keeps_rule("a new file is assembled from its first byte", files_begin_empty)
  proved require kept_beginnings

  files_were_assembled = after.timesteps.all_changes(before.timesteps, (_, old_step, new_step) => {
    step = new_step else return true
    if step.file == old_step?.file { return true }
    step.file is some(file)
      and step.assembly is :finished
      and old_step?.unfinished_file_id() == file.id
  })

  kept_files = tx.keeps_rule("only an assembly that finishes changes a file", files_were_assembled)
  proved require kept_files

  failures_were_suspected = after.timesteps.all_changes(
    before.timesteps,
    (_, old_step, new_step) => {
      some(:failed(chunk)) = new_step?.assembly else return true
      old_step?.blames(chunk) == true
    },
  )

  kept_failures =
    tx.keeps_rule("an assembly fails only on a chunk that it suspected", failures_were_suspected)
  proved require kept_failures
}

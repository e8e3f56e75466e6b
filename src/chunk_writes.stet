// Saves a chunk's file in such a way that a purge or a rewind which races it leaves nothing behind.
import ./chunk_files { ChunkFile }
import ./keys { run_of, timestep_of }
import ./reserve
import ./saves
import ./slabs { Refusal }
import ./state { State, database }

// The run is checked once its folder is there. A later purge then removes the folder, with this
// file or before it can be saved, so that not even a crash leaves the file behind. A later
// rewind finds this save on the list, and waits for it to end before it removes any file.
pub fn save_if_wanted(file: ChunkFile, bytes: [u8]) {
  claim before check_wanted(_, _) { saves.begin(file) returned _ }

  _writer = reserve.begin_writing()
  chunk_files.make_folder(file.folder_id)
  _save = saves.begin(file)
  check_wanted(database.state(), file)
  file.save(bytes)
}

// Fails once a purge of the file's run, or a rewind of its timestep, has begun.
pub fn check_wanted(state: State, file: ChunkFile) {
  if not has_live_run(state, file) { fail Refusal.purging }
  slabs.admit(state, timestep_of(file.key), file.attempt)
}

// It's false once a purge of the file's run has begun, even if a later run has the same name.
pub fn has_live_run(state: State, file: ChunkFile) -> Bool {
  state.runs.get(run_of(file.key))?.folder_id == file.folder_id
    and not state.is_purging(run_of(file.key))
}

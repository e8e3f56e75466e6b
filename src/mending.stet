// Uses a repeat of a chunk to mend its file, if that's lost or damaged, and to free its assembly.
import server/rules
import server/saved_state
import ./assembly
import ./chunk_files { ChunkFile }
import ./chunk_writes
import ./state { State, database }
import ./upload_log

// Leaves the file synced, with just these bytes. It's only written if it hasn't got them.
pub fn make_sound(file: ChunkFile, bytes: [u8]) {
  if file.holds(bytes) {
    file.sync()
  } else {
    chunk_writes.save_if_wanted(file, bytes)
    upload_log.mended(file.key)
  }
}

// If the timestep has failed on this chunk, its assembly begins again from the first byte. One that
// only suspects the chunk goes on where it was. A file that needed no mending may be blamed too, as
// after a restore, or a crash that followed its mending.
pub fn clear_any_blame(file: ChunkFile) {
  claim if succeeds {
    (last saved_state.Database<State>.state returned current
        and not assembly.blames(current, file.key))
      or saved_state.Database.change returned _
  }

  if not assembly.blames(database.state(), file.key) { return }
  database.change(rules.no_caller(), (state, tx) => {
    claim if succeeds { assembly.clear_blame(_, _, file.key) called }

    chunk_writes.check_wanted(state, file)
    assembly.clear_blame(edit state, edit tx, file.key)
  })
}

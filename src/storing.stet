// Stores an uploaded chunk. A new one has its file saved, and is then recorded. A repeat is already
// recorded, so it only has its file checked or mended.
import server/rules
import server/saved_state
import ./assembly
import ./chunk_files { ChunkFile }
import ./chunk_writes
import ./keys { run_of, timestep_of }
import ./mending
import ./slabs { Receipt, Refusal, Upload, Verdict }
import ./state { ChunkKey, State, database }

pub fn store_chunk(key: ChunkKey, upload: Upload, bytes: [u8]) -> Receipt {
  // A chunk is recorded only once its bytes are saved, where its record will lead an assembly.
  claim before slabs.add_chunk(current, added, described) {
    any ChunkFile.save(saved, contents) returned _ {
      contents == bytes
        and added == key
        and described == upload
        and saved.key == key
        and saved.offset == upload.offset
        and saved.sha256 == upload.sha256
        and saved.attempt == upload.attempt
        and current.runs.row(run_of(key))?.folder_id == saved.folder_id
    }
  }

  // It succeeds only for a repeat, or once the store has saved the chunk's record.
  claim if succeeds {
    (last plan_for(_, key, upload) returned plan and plan.verdict is :repeat)
      or record_chunk returned _
  }

  // New or repeated, it succeeds only if its file was saved, or was found to be right and synced.
  claim if succeeds {
    last plan_for(_, key, upload) returned plan
      and (ChunkFile.save(plan.file, bytes) returned _
        or (ChunkFile.holds(plan.file, bytes) returned true
          and ChunkFile.sync(plan.file) returned _))
  }

  // It writes only its own bytes, to its own file, while its run and its attempt are live. A repeat
  // writes only if that file is wrong.
  claim before ChunkFile.save(saved, contents) {
    contents == bytes
      and last saved_state.Database<State>.state returned current
      and slabs.is_open_to(current, timestep_of(key), upload.attempt)
      and current.runs.row(run_of(key))?.folder_id == saved.folder_id
      and last plan_for(_, key, upload) returned plan
      and plan.file == saved
      and (plan.verdict is not :repeat or ChunkFile.holds(saved, bytes) returned false)
  }

  // Only a new chunk that's refused removes its own file. A folder goes only if its run is purged.
  claim before ChunkFile.remove(removed) {
    last plan_for returned plan
      and plan.file == removed
      and plan.verdict is not :repeat
      and ChunkFile.save(removed, _) returned _
      and record_chunk failed Refusal
  }

  claim before chunk_files.remove_folder(id) {
    last saved_state.Database<State>.state returned current
      and last plan_for returned plan
      and plan.file.folder_id == id
      and (current.is_purging(run_of(key)) or current.runs.row(run_of(key))?.folder_id != id)
  }

  // A chunk that's acknowledged removes no file.
  claim if succeeds {
    ChunkFile.remove never called and chunk_files.remove_folder never called
  }

  planned = plan_for(database.state(), key, upload)
  carry_out(planned, upload, bytes) catch failure {
    if chunk_writes.has_live_run(database.state(), planned.file) { fail failure }

    // It may have made a purged run's folder again.
    chunk_files.remove_folder(planned.file.folder_id)
    fail Refusal.purging
  }
}

// Whether an upload is new or a repeat, and which file its bytes belong in.
data Plan { verdict: Verdict, file: ChunkFile }

// Fails if the upload is refused.
fn plan_for(state: State, key: ChunkKey, upload: Upload) -> Plan {
  claim if succeeds {
    result.file.key == key
      and result.file.offset == upload.offset
      and result.file.sha256 == upload.sha256
      and result.file.attempt == upload.attempt
      and state.runs.row(run_of(key))?.folder_id == result.file.folder_id
  }

  claim if succeeds and result.verdict is :repeat {
    state.chunks.row(key) is some(first) and upload.is_same_as(first)
  }

  verdict = slabs.judge(state, key, upload)
  run = state.runs.get(run_of(key)) else panic("a slab has a run")
  file = ChunkFile {
    folder_id: run.folder_id,
    key,
    offset: upload.offset,
    sha256: upload.sha256,
    attempt: upload.attempt,
  }

  Plan { verdict, file }
}

fn carry_out(plan: Plan, upload: Upload, bytes: [u8]) -> Receipt {
  // The assembly is looked at once the file is sound, so any later read of it finds it so.
  claim before mending.clear_any_blame(_) {
    mending.make_sound returned _ or save_and_record returned _
  }

  claim if succeeds and (plan.verdict is :repeat or result is :repeated) {
    mending.clear_any_blame(plan.file) returned _
  }

  receipt: Receipt = match plan.verdict {
    :new(_, _) => save_and_record(plan.file, upload, bytes)
    :repeat => {
      mending.make_sound(plan.file, bytes)
      :repeated
    }
  }

  // A new chunk ends as a repeat too, if the same one was recorded while its file was being saved.
  if receipt is :repeated { mending.clear_any_blame(plan.file) }
  receipt
}

fn save_and_record(file: ChunkFile, upload: Upload, bytes: [u8]) -> Receipt {
  chunk_writes.save_if_wanted(file, bytes)
  record_chunk(file, upload) catch Refusal(refusal) {
    if refusal is not :purging { file.remove() }
    fail refusal
  }
}

// Another chunk, a purge or a rewind may have come while the file was written, so this judges it
// again.
fn record_chunk(file: ChunkFile, upload: Upload) -> Receipt {
  claim if succeeds { saved_state.Database.change returned _ }

  key = file.key
  database.change(rules.no_caller(), (state, tx) => {
    // This refusal leaves the file for a purge to remove, so it mustn't be given in a live run.
    claim if fails Refusal.purging {
      (old state).is_purging(run_of(key))
        or (old state).runs.row(run_of(key))?.folder_id != file.folder_id
    }

    claim if succeeds {
      state.chunks.row(key) is some(kept) and upload.is_same_as(kept)
    }

    if state.runs.get(run_of(key))?.folder_id != file.folder_id { fail Refusal.purging }
    receipt = slabs.add_chunk(edit state, key, upload)
    assembly.start_if_ready(edit state, edit tx, timestep_of(key))
    receipt
  })
}

// The routes that ranks call.
import error
import io
import json { Json }
import logging
import server/http { Anyone, NoLimit, Request, Response }
import server/rules
import server/saved_state
import server/verbs { Verbs }
import ./assembly
import ./attempts { Attempt, TimestepNumber }
import ./chunk_files { ChunkFile }
import ./disk_errors
import ./reserve
import ./saves
import ./slabs { Receipt, Refusal, Upload, Verdict, WrongAttempt }
import ./state { ChunkKey, Rank, RankCount, RunName, SlabSize, State, database }

const max_chunk_bytes = 64 << 20

pub fn add_routes(edit router: http.Router<Text>) {
  // A rank that half-closes looks like a client that has left, whose write a busy server would
  // skip.
  router.with(http.Options { slow: :finish }, group => {
    group.write("PUT /runs/:run/timesteps/:timestep/slabs/:rank", declare_slab)

    // A chunk is read whole and not streamed, since the server may skip the requests that follow a
    // streamed one. A rank can then send all of its chunks, half-close, and read all of the
    // replies.
    chunk_limits = http.Options { max_body: max_chunk_bytes, cpu: 5s }
    group.with(
      chunk_limits,
      large => large.write(
        "PUT /runs/:run/timesteps/:timestep/slabs/:rank/chunks/:number",
        receive_chunk,
      ),
    )
  })
}

data Sender is http.Query { attempt: Attempt = 1 }

data Declaration is Json { ranks: RankCount, size: SlabSize }

fn declare_slab(
  _: Anyone<NoLimit>,
  request: Request,
  run: RunName,
  timestep: TimestepNumber,
  rank: Rank,
  sender: Sender,
  declared: Declaration,
) -> Response {
  has_room = reserve.can_be_filled()
  database.write(request, rules.no_caller(), (state, tx) => {
    receipt = slabs.declare(
      edit state,
      (run, timestep, rank),
      declared.ranks,
      declared.size,
      tx.now,
      tx.new_id(),
      sender.attempt,
    ) catch failure {
      match failure {
        Refusal(refusal) => fail refusal.error()
        WrongAttempt(wrong) => fail wrong.error()
      }
    }

    if receipt is :recorded and not has_room { fail disk_errors.full() }
    assembly.start_if_ready(edit state, edit tx, (run, timestep))
    http.empty(receipt.status)
  })
}

type ChunkNumber = Int where 0 <= it

data Placement is http.Query { offset: SlabSize, attempt: Attempt = 1 }

fn receive_chunk(
  _: Anyone<NoLimit>,
  request: Request,
  run: RunName,
  timestep: TimestepNumber,
  rank: Rank,
  number: ChunkNumber,
  placement: Placement,
  body: http.Body,
) -> Response {
  // A chunk is acknowledged only if it's stored as it was sent, and under its own name.
  claim if succeeds {
    last store_chunk(key, stored, bytes) returned receipt
      and result.status == receipt.status
      and key == (run, timestep, rank, number)
      and bytes == body.bytes
      and stored.offset == placement.offset
      and stored.attempt == placement.attempt
      and stored.size == bytes.size
      and last chunk_files.hash(hashed) returned hash
      and hashed == bytes
      and stored.sha256 == hash
  }

  // Nothing that's stored is looked at or changed for a chunk that's encoded, or is only a part.
  claim before store_chunk(_, _, _) { is_encoded returned false and is_partial returned false }

  if is_encoded(request) { fail Refusal.encoded_chunk.error() }
  if is_partial(request) { fail Refusal.partial_chunk.error() }
  upload = Upload {
    offset: placement.offset,
    size: body.bytes.size,
    sha256: chunk_files.hash(body.bytes),
    attempt: placement.attempt,
  }

  receipt = store_chunk((run, timestep, rank, number), upload, body.bytes) catch failure {
    match failure {
      Refusal(refusal) => fail refusal.error()
      WrongAttempt(wrong) => fail wrong.error()
      io.Error(e) => fail disk_errors.of(e)
      error.Error(e) => fail e
    }
  }

  http.empty(receipt.status)
}

// The header is a list, whose empty items name nothing.
fn is_encoded(request: Request) -> Bool {
  codings = request.header_bytes("content-encoding") else return false
  codings.split(',')
    .any(coding => not (coding.trim().is_empty() or coding.trim().equals_no_case_ascii("identity")))
}

// A client that resumes an upload sends only its end, but to the whole chunk's address.
fn is_partial(request: Request) -> Bool { request.header_bytes("content-range") is not none }

fn store_chunk(key: ChunkKey, upload: Upload, bytes: [u8]) -> Receipt {
  // A chunk is recorded only once its bytes are saved, where its record will lead an assembly.
  claim before slabs.add_chunk(current, added, described) {
    any ChunkFile.save(saved, contents) returned _ {
      contents == bytes
        and added == key
        and described == upload
        and saved.key == key
        and saved.offset == upload.offset
        and saved.sha256 == upload.sha256
        and saved.attempt == upload.attempt
        and current.runs.row(key.0)?.folder_id == saved.folder_id
    }
  }

  // It succeeds only for a repeat, or once the store has saved the chunk's record.
  claim if succeeds {
    (last plan_for(_, key, upload) returned plan and plan.verdict is :repeat)
      or record_chunk returned _
  }

  // New or repeated, it succeeds only if its file was saved, or was found to be right and synced.
  claim if succeeds {
    last plan_for(_, key, upload) returned plan
      and (ChunkFile.save(plan.file, bytes) returned _
        or (ChunkFile.holds(plan.file, bytes) returned true
          and ChunkFile.sync(plan.file) returned _))
  }

  // It writes only its own bytes, to its own file, while its run and its attempt are live. A repeat
  // writes only if that file is wrong.
  claim before ChunkFile.save(saved, contents) {
    contents == bytes
      and last saved_state.Database<State>.state returned current
      and slabs.is_open_to(current, (key.0, key.1), upload.attempt)
      and current.runs.row(key.0)?.folder_id == saved.folder_id
      and last plan_for(_, key, upload) returned plan
      and plan.file == saved
      and (plan.verdict is not :repeat or ChunkFile.holds(saved, bytes) returned false)
  }

  // Only a new chunk that's refused removes its own file. A folder goes only if its run is purged.
  claim before ChunkFile.remove(removed) {
    last plan_for returned plan
      and plan.file == removed
      and plan.verdict is not :repeat
      and ChunkFile.save(removed, _) returned _
      and record_chunk failed Refusal
  }

  claim before chunk_files.remove_folder(id) {
    last saved_state.Database<State>.state returned current
      and last plan_for returned plan
      and plan.file.folder_id == id
      and (current.is_purging(key.0) or current.runs.row(key.0)?.folder_id != id)
  }

  // A chunk that's acknowledged removes no file.
  claim if succeeds {
    ChunkFile.remove never called and chunk_files.remove_folder never called
  }

  planned = plan_for(database.state(), key, upload)
  carry_out(planned, upload, bytes) catch failure {
    if is_live(database.state(), planned.file) { fail failure }

    // It may have made a purged run's folder again.
    chunk_files.remove_folder(planned.file.folder_id)
    fail Refusal.purging
  }
}

// Whether an upload is new or a repeat, and which file its bytes belong in.
data Plan { verdict: Verdict, file: ChunkFile }

// Fails if the upload is refused.
fn plan_for(state: State, key: ChunkKey, upload: Upload) -> Plan {
  claim if succeeds {
    result.file.key == key
      and result.file.offset == upload.offset
      and result.file.sha256 == upload.sha256
      and result.file.attempt == upload.attempt
      and state.runs.row(key.0)?.folder_id == result.file.folder_id
  }

  claim if succeeds and result.verdict is :repeat {
    state.chunks.row(key) is some(first) and upload.is_same_as(first)
  }

  verdict = slabs.judge(state, key, upload)
  run = state.runs.get(key.0) else panic("a slab has a run")
  file = ChunkFile {
    folder_id: run.folder_id,
    key,
    offset: upload.offset,
    sha256: upload.sha256,
    attempt: upload.attempt,
  }

  Plan { verdict, file }
}

fn carry_out(plan: Plan, upload: Upload, bytes: [u8]) -> Receipt {
  // The assembly is looked at once the file is sound, so any later read of it finds it so.
  claim before clear_any_blame(_) { make_sound returned _ or save_and_record returned _ }
  claim if succeeds and (plan.verdict is :repeat or result is :repeated) {
    clear_any_blame(plan.file) returned _
  }

  receipt: Receipt = match plan.verdict {
    :new(_, _) => save_and_record(plan.file, upload, bytes)
    :repeat => {
      make_sound(plan.file, bytes)
      :repeated
    }
  }

  // A new chunk ends as a repeat too, if the same one was recorded while its file was being saved.
  if receipt is :repeated { clear_any_blame(plan.file) }
  receipt
}

fn save_and_record(file: ChunkFile, upload: Upload, bytes: [u8]) -> Receipt {
  save_if_wanted(file, bytes)
  record_chunk(file, upload) catch Refusal(refusal) {
    if refusal is not :purging { file.remove() }
    fail refusal
  }
}

// Leaves the file synced, with just these bytes. It's only written if it hasn't got them.
fn make_sound(file: ChunkFile, bytes: [u8]) {
  if file.holds(bytes) {
    file.sync()
  } else {
    save_if_wanted(file, bytes)
    (run, timestep, rank, number) = file.key
    logging.log(:warn, "mended a chunk", fields: [("run", "{run}")], numbers: [
      ("timestep", timestep),
      ("rank", rank),
      ("chunk", number),
    ])
  }
}

// If the timestep has failed on this chunk, its assembly begins again from the first byte. One that
// only suspects the chunk goes on where it was. A file that needed no mending may be blamed too, as
// after a restore, or a crash that followed its mending.
fn clear_any_blame(file: ChunkFile) {
  claim if succeeds {
    (last saved_state.Database<State>.state returned current
        and not assembly.blames(current, file.key))
      or saved_state.Database.change returned _
  }

  if not assembly.blames(database.state(), file.key) { return }
  database.change(rules.no_caller(), (state, tx) => {
    claim if succeeds { assembly.clear_blame(_, _, file.key) called }

    check_wanted(state, file)
    assembly.clear_blame(edit state, edit tx, file.key)
  })
}

// The run is checked once its folder is there. A later purge then removes the folder, with this
// file or before it can be saved, so that not even a crash leaves the file behind. A later
// rewind finds this save on the list, and waits for it to end before it removes any file.
fn save_if_wanted(file: ChunkFile, bytes: [u8]) {
  claim before check_wanted(_, _) { saves.begin(file) returned _ }

  _writer = reserve.begin_writing()
  chunk_files.make_folder(file.folder_id)
  _save = saves.begin(file)
  check_wanted(database.state(), file)
  file.save(bytes)
}

// Fails once a purge of the file's run, or a rewind of its timestep, has begun.
fn check_wanted(state: State, file: ChunkFile) {
  if not is_live(state, file) { fail Refusal.purging }
  slabs.admit(state, (file.key.0, file.key.1), file.attempt)
}

// It's false once a purge of the file's run has begun, even if a later run has the same name.
fn is_live(state: State, file: ChunkFile) -> Bool {
  state.runs.get(file.key.0)?.folder_id == file.folder_id and not state.is_purging(file.key.0)
}

// Another chunk, a purge or a rewind may have come while the file was written, so this judges it
// again.
fn record_chunk(file: ChunkFile, upload: Upload) -> Receipt {
  claim if succeeds { saved_state.Database.change returned _ }

  key = file.key
  database.change(rules.no_caller(), (state, tx) => {
    // This refusal leaves the file for a purge to remove, so it mustn't be given in a live run.
    claim if fails Refusal.purging {
      (old state).is_purging(key.0) or (old state).runs.row(key.0)?.folder_id != file.folder_id
    }

    claim if succeeds {
      state.chunks.row(key) is some(kept) and upload.is_same_as(kept)
    }

    if state.runs.get(key.0)?.folder_id != file.folder_id { fail Refusal.purging }
    receipt = slabs.add_chunk(edit state, key, upload)
    assembly.start_if_ready(edit state, edit tx, (key.0, key.1))
    receipt
  })
}

// This is given every failed request, so it also sees the chunks that never reach `receive_chunk`,
// such as one that's too large, or that its rank half-closed before the end.
pub fn log_if_refused_chunk(request: Request, failure: error.Error) {
  ["", "runs", run, "timesteps", timestep, "slabs", rank, "chunks", number] =
    request.path.split('/').list() else return
  if request.method != "PUT" { return }

  logging.log(
    :warn,
    "refused a chunk",
    fields: [
      ("run", "{run}"),
      ("timestep", "{timestep}"),
      ("rank", "{rank}"),
      ("chunk", "{number}"),
      ("reason", failure.log_tag()),
      ("detail", failure.detail()),
    ],
    numbers: [("status", failure.status)],
  )
}

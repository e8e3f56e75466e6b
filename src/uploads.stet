// The routes that ranks call.
import error
import io
import json { Json }
import logging
import server/http { Anyone, NoLimit, Request, Response }
import server/rules
import server/saved_state
import server/verbs { Verbs }
import ./assembly
import ./chunk_files { ChunkFile }
import ./slabs { Receipt, Refusal, Upload }
import ./state { ChunkKey, Rank, RankCount, RunName, SlabSize, State, TimestepNumber, database }

const max_chunk_bytes = 64 << 20

pub fn add_routes(edit router: http.Router<Text>) {
  // A rank that half-closes looks like a client that has left, whose write a busy server would
  // skip.
  router.with(http.Options { slow: :finish }, group => {
    group.write("PUT /runs/:run/timesteps/:timestep/slabs/:rank", declare_slab)

    // A chunk is read whole and not streamed, since the server may skip the requests that follow a
    // streamed one. A rank can then send all of its chunks, half-close, and read all of the
    // replies.
    chunk_limits = http.Options { max_body: max_chunk_bytes, cpu: 5s }
    group.with(
      chunk_limits,
      large => large.write(
        "PUT /runs/:run/timesteps/:timestep/slabs/:rank/chunks/:number",
        receive_chunk,
      ),
    )
  })
}

data Declaration is Json { ranks: RankCount, size: SlabSize }

fn declare_slab(
  _: Anyone<NoLimit>,
  request: Request,
  run: RunName,
  timestep: TimestepNumber,
  rank: Rank,
  declared: Declaration,
) -> Response {
  database.write(request, rules.no_caller(), (state, tx) => {
    receipt = slabs.declare(
      edit state,
      (run, timestep, rank),
      declared.ranks,
      declared.size,
      tx.now,
      tx.new_id(),
    ) catch refusal {
      fail refusal.error()
    }

    assembly.start_if_ready(edit state, edit tx, (run, timestep))
    http.empty(receipt.status)
  })
}

type ChunkNumber = Int where 0 <= it

data Placement is http.Query { offset: SlabSize }

fn receive_chunk(
  _: Anyone<NoLimit>,
  run: RunName,
  timestep: TimestepNumber,
  rank: Rank,
  number: ChunkNumber,
  placement: Placement,
  body: http.Body,
) -> Response {
  // A chunk is acknowledged only if it's stored as it was sent, and under its own name.
  claim if succeeds {
    last store_chunk(key, stored, bytes) returned receipt
      and result.status == receipt.status
      and key == (run, timestep, rank, number)
      and bytes == body.bytes
      and stored.offset == placement.offset
      and stored.size == bytes.size
      and last chunk_files.hash(hashed) returned hash
      and hashed == bytes
      and stored.sha256 == hash
  }

  upload = Upload {
    offset: placement.offset,
    size: body.bytes.size,
    sha256: chunk_files.hash(body.bytes),
  }

  receipt = store_chunk((run, timestep, rank, number), upload, body.bytes) catch failure {
    match failure {
      Refusal(refusal) => fail refusal.error()
      io.Error(e) if e.reason is :full => fail error.new(507, "the disk is full", code: "full")
      io.Error(e) => fail e.no_effect_error()
      error.Error(e) => fail e
    }
  }

  http.empty(receipt.status)
}

fn store_chunk(key: ChunkKey, upload: Upload, bytes: [u8]) -> Receipt {
  // A chunk is recorded only once its bytes are saved, where its record will lead an assembly.
  claim before slabs.add_chunk(current, added, described) {
    any ChunkFile.save(saved, contents) returned _ {
      contents == bytes
        and added == key
        and described == upload
        and saved.key == key
        and saved.offset == upload.offset
        and saved.sha256 == upload.sha256
        and current.runs.row(key.0)?.folder_id == saved.folder_id
    }
  }

  // It succeeds only for a repeat, or once the store has saved the chunk's record.
  claim if succeeds {
    file_to_write(_, key, upload) returned none or record_chunk returned _
  }

  // A refused chunk removes only its own file, or the folder of its run if that's being purged.
  claim before ChunkFile.remove(removed) {
    ChunkFile.save(removed, _) returned _ and record_chunk failed Refusal
  }

  claim before chunk_files.remove_folder(id) {
    last ChunkFile.save(saved, _) returned _
      and saved.folder_id == id
      and record_chunk failed Refusal.purging
  }

  // A chunk that's acknowledged removes no file.
  claim if succeeds {
    ChunkFile.remove never called and chunk_files.remove_folder never called
  }

  file = file_to_write(database.state(), key, upload) else return :repeated
  file.save(bytes)
  record_chunk(file, upload) catch Refusal(refusal) {
    // Saving the file may have made a purged run's folder again.
    if refusal is :purging { chunk_files.remove_folder(file.folder_id) } else { file.remove() }
    fail refusal
  }
}

// Another chunk or a purge may have come while the file was written, so this judges it again.
fn record_chunk(file: ChunkFile, upload: Upload) -> Receipt {
  claim if succeeds { saved_state.Database.change returned _ }

  key = file.key
  database.change(rules.no_caller(), (state, tx) => {
    // This refusal has the folder removed, so it mustn't be given while a live run uses that.
    claim if fails Refusal.purging {
      (old state).is_purging(key.0) or (old state).runs.row(key.0)?.folder_id != file.folder_id
    }

    claim if succeeds {
      state.chunks.row(key) is some(kept) and upload.is_same_as(kept)
    }

    if state.runs.get(key.0)?.folder_id != file.folder_id { fail Refusal.purging }
    receipt = slabs.add_chunk(edit state, key, upload)
    assembly.start_if_ready(edit state, edit tx, (key.0, key.1))
    receipt
  })
}

// Returns none for a repeat, which needs no file.
fn file_to_write(state: State, key: ChunkKey, upload: Upload) -> ChunkFile? {
  claim if succeeds and result is none {
    state.chunks.row(key) is some(first) and upload.is_same_as(first)
  }

  _ = try slabs.judge(state, key, upload)
  run = state.runs.get(key.0) else panic("a slab has a run")
  ChunkFile { folder_id: run.folder_id, key, offset: upload.offset, sha256: upload.sha256 }
}

// This is given every failed request, so it also sees the chunks that never reach `receive_chunk`,
// such as one that's too large, or that its rank half-closed before the end.
pub fn log_if_refused_chunk(request: Request, failure: error.Error) {
  ["", "runs", run, "timesteps", timestep, "slabs", rank, "chunks", number] =
    request.path.split('/').list() else return
  if request.method != "PUT" { return }

  logging.log(
    :warn,
    "refused a chunk",
    fields: [
      ("run", "{run}"),
      ("timestep", "{timestep}"),
      ("rank", "{rank}"),
      ("chunk", "{number}"),
      ("reason", failure.log_tag()),
      ("detail", failure.detail()),
    ],
    numbers: [("status", failure.status)],
  )
}

// The routes that ranks call. slabs.stet decides what to accept, and storing.stet stores a chunk.
import error
import io
import json { Json }
import server/http { Anyone, NoLimit, Request, Response }
import server/rules
import server/verbs { Verbs }
import ./assembly
import ./attempts { Attempt, TimestepNumber }
import ./chunk_files
import ./disk_errors
import ./reserve
import ./slabs { Refusal, Upload, WrongAttempt }
import ./state { Rank, RankCount, RunName, SlabSize, database }
import ./storing

const max_chunk_bytes = 64 << 20

pub fn add_routes(edit router: http.Router<Text>) {
  // A rank that half-closes looks like a client that has left, whose write a busy server would
  // skip.
  router.with(http.Options { slow: :finish }, group => {
    group.write("PUT /runs/:run/timesteps/:timestep/slabs/:rank", declare_slab)

    // A chunk is read whole and not streamed, since the server may skip the requests that follow a
    // streamed one. A rank can then send all of its chunks, half-close, and read all of the
    // replies.
    chunk_limits = http.Options { max_body: max_chunk_bytes, cpu: 5s }
    group.with(
      chunk_limits,
      large => large.write(
        "PUT /runs/:run/timesteps/:timestep/slabs/:rank/chunks/:number",
        receive_chunk,
      ),
    )
  })
}

data Sender is http.Query { attempt: Attempt = 1 }

data Declaration is Json { ranks: RankCount, size: SlabSize }

fn declare_slab(
  _: Anyone<NoLimit>,
  request: Request,
  run: RunName,
  timestep: TimestepNumber,
  rank: Rank,
  sender: Sender,
  declared: Declaration,
) -> Response {
  has_room = reserve.can_be_filled()
  database.write(request, rules.no_caller(), (state, tx) => {
    receipt = slabs.declare(
      edit state,
      (run, timestep, rank),
      declared.ranks,
      declared.size,
      tx.now,
      tx.new_id(),
      sender.attempt,
    ) catch failure {
      match failure {
        Refusal(refusal) => fail refusal.error()
        WrongAttempt(wrong) => fail wrong.error()
      }
    }

    if receipt is :recorded and not has_room { fail disk_errors.full() }
    assembly.start_if_ready(edit state, edit tx, (run, timestep))
    http.empty(receipt.status)
  })
}

type ChunkNumber = Int where 0 <= it

data Placement is http.Query { offset: SlabSize, attempt: Attempt = 1 }

fn receive_chunk(
  _: Anyone<NoLimit>,
  request: Request,
  run: RunName,
  timestep: TimestepNumber,
  rank: Rank,
  number: ChunkNumber,
  placement: Placement,
  body: http.Body,
) -> Response {
  // A chunk is acknowledged only if it's stored as it was sent, and under its own name.
  claim if succeeds {
    last storing.store_chunk(key, stored, bytes) returned receipt
      and result.status == receipt.status
      and key == (run, timestep, rank, number)
      and bytes == body.bytes
      and stored.offset == placement.offset
      and stored.attempt == placement.attempt
      and stored.size == bytes.size
      and last chunk_files.hash(hashed) returned hash
      and hashed == bytes
      and stored.sha256 == hash
  }

  // Nothing that's stored is looked at or changed for a chunk that's encoded, or is only a part.
  claim before storing.store_chunk(_, _, _) {
    is_encoded returned false and is_partial returned false
  }

  if is_encoded(request) { fail Refusal.encoded_chunk.error() }
  if is_partial(request) { fail Refusal.partial_chunk.error() }
  upload = Upload {
    offset: placement.offset,
    size: body.bytes.size,
    sha256: chunk_files.hash(body.bytes),
    attempt: placement.attempt,
  }

  receipt = storing.store_chunk((run, timestep, rank, number), upload, body.bytes) catch failure {
    match failure {
      Refusal(refusal) => fail refusal.error()
      WrongAttempt(wrong) => fail wrong.error()
      io.Error(e) => fail disk_errors.of(e)
      error.Error(e) => fail e
    }
  }

  http.empty(receipt.status)
}

// The header is a list, whose empty items name nothing.
fn is_encoded(request: Request) -> Bool {
  codings = request.header_bytes("content-encoding") else return false
  codings.split(',')
    .any(coding => not (coding.trim().is_empty() or coding.trim().equals_no_case_ascii("identity")))
}

// A client that resumes an upload sends only its end, but to the whole chunk's address.
fn is_partial(request: Request) -> Bool { request.header_bytes("content-range") is not none }

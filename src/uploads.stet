// The routes that ranks call.
import error
import json { Json }
import logging
import server/attachments
import server/http { Anyone, NoLimit, Request, Response }
import server/rules
import server/verbs { Verbs }
import ./assembly
import ./slabs
import ./state { Rank, RankCount, RunName, SlabSize, TimestepNumber, database }

const max_chunk_bytes = 64 << 20

pub fn add_routes(edit router: http.Router<Text>) {
  // A rank that half-closes looks like a client that has left, whose write a busy server would
  // skip.
  router.with(http.Options { slow: :finish }, group => {
    group.write("PUT /runs/:run/timesteps/:timestep/slabs/:rank", declare_slab)

    // A chunk is read whole and not streamed, since the server may skip the requests that follow a
    // streamed one. A rank can then send all of its chunks, half-close, and read all of the
    // replies.
    chunk_limits = http.Options { max_body: max_chunk_bytes, cpu: 5s }
    group.with(
      chunk_limits,
      large => large.write(
        "PUT /runs/:run/timesteps/:timestep/slabs/:rank/chunks/:number",
        receive_chunk,
      ),
    )
  })
}

data Declaration is Json { ranks: RankCount, size: SlabSize }

fn declare_slab(
  _: Anyone<NoLimit>,
  request: Request,
  run: RunName,
  timestep: TimestepNumber,
  rank: Rank,
  declared: Declaration,
) -> Response {
  database.write(request, rules.no_caller(), (state, tx) => {
    receipt = slabs.declare(
      edit state,
      (run, timestep, rank),
      declared.ranks,
      declared.size,
      tx.now,
    ) catch refusal {
      fail refusal.error()
    }

    assembly.start_if_ready(edit state, edit tx, (run, timestep))
    http.empty(receipt.status)
  })
}

type ChunkNumber = Int where 0 <= it

data Placement is http.Query { offset: SlabSize }

fn receive_chunk(
  _: Anyone<NoLimit>,
  run: RunName,
  timestep: TimestepNumber,
  rank: Rank,
  number: ChunkNumber,
  placement: Placement,
  body: http.Body,
) -> Response {
  // The file is synced before the change runs, and is deleted unless the change puts it in a row.
  attachments.create_many(
    rules.no_caller(),
    run,
    database.upload_folder(),
    [body.bytes],
    database,
    (state, tx, files) => {
      receipt = slabs.add_chunk(
        edit state,
        (run, timestep, rank, number),
        placement.offset,
        files[0],
      ) catch refusal {
        fail refusal.error()
      }

      assembly.start_if_ready(edit state, edit tx, (run, timestep))
      http.empty(receipt.status)
    },
  )
}

// This is given every failed request, so it also sees the chunks that never reach `receive_chunk`,
// such as one that's too large, or that its rank half-closed before the end.
pub fn log_if_refused_chunk(request: Request, failure: error.Error) {
  ["", "runs", run, "timesteps", timestep, "slabs", rank, "chunks", number] =
    request.path.split('/').list() else return
  if request.method != "PUT" { return }

  logging.log(
    :warn,
    "refused a chunk",
    fields: [
      ("run", "{run}"),
      ("timestep", "{timestep}"),
      ("rank", "{rank}"),
      ("chunk", "{number}"),
      ("reason", failure.log_tag()),
      ("detail", failure.detail()),
    ],
    numbers: [("status", failure.status)],
  )
}

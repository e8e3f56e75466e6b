// What the log says about chunks that are mended or refused.
import error
import logging
import server/http { Request }
import ./state { ChunkKey }

pub fn mended(key: ChunkKey) {
  (run, timestep, rank, number) = key
  logging.log(:warn, "mended a chunk", fields: [("run", "{run}")], numbers: [
    ("timestep", timestep),
    ("rank", rank),
    ("chunk", number),
  ])
}

// This is given every failed request, so it also sees the chunks that never reach `receive_chunk`,
// such as one that's too large, or that its rank half-closed before the end.
pub fn if_refused(request: Request, failure: error.Error) {
  ["", "runs", run, "timesteps", timestep, "slabs", rank, "chunks", number] =
    request.path.split('/').list() else return
  if request.method != "PUT" { return }

  logging.log(
    :warn,
    "refused a chunk",
    fields: [
      ("run", "{run}"),
      ("timestep", "{timestep}"),
      ("rank", "{rank}"),
      ("chunk", "{number}"),
      ("reason", failure.log_tag()),
      ("detail", failure.detail()),
    ],
    numbers: [("status", failure.status)],
  )
}

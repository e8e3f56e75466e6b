// The assembled files, in DATA/assembled. They aren't attachments, as chunks are, because an
// attachment is written in one go, and an assembly has to go on where a restart stopped it.
import error
import io
import settings
import server/blobs
import server/http { Anyone, Request }
import server/verbs { Verbs }
import ./batches { Batch }
import ./state { ChunkName, RunName, TimestepNumber, database }

pub data Settings { folder: Path, batch_bytes: Int }

pub fn read_settings() -> Settings {
  data_folder = settings.path("DATA") else "data"
  Settings {
    folder: "{data_folder}/assembled",
    batch_bytes: settings.int("BATCH_BYTES", min: 1) else (64 << 20),
  }
}

pub fn batch_bytes() -> Int { settings.Given<Settings>.get().batch_bytes }

fn folder() -> Path { settings.Given<Settings>.get().folder }

fn path_of(file_id: Str) -> Path { "{folder()}/{file_id}" }

// The chunk's file is gone, or no longer has the bytes that were acknowledged.
pub data DamagedChunk { chunk: ChunkName }

// The file is shorter than what was synced, as after a restore from a backup that lacks it.
pub data LostProgress {}

// Adds the batch to the file, and syncs it. It's safe to repeat after a crash or a failure.
pub fn write_batch(file_id: Str, batch: Batch) {
  io.make_folders(folder())
  file = io.open_to_write(path_of(file_id))
  if file.size() < batch.start.written { fail LostProgress {} }
  file.resize(batch.start.written)  // An earlier try may have left part of this batch.

  var at = batch.start.written
  for piece in batch.pieces {
    blobs.read(database.upload_folder(), piece.file.blob, 0, piece.file.blob.size, bytes => {
      file.write_at_yielding(at, bytes)
      at += bytes.size
    }) catch error.Error { cause: :damaged | :missing, .. } {
      fail DamagedChunk { chunk: piece.name }
    }
  }

  file.sync()
}

pub fn remove(file_id: Str) { io.remove(path_of(file_id)) }

pub fn add_routes(edit router: http.Router<Text>) {
  router.stream("GET /runs/:run/timesteps/:timestep/file", download)
}

fn download(
  _: Anyone,
  edit out: http.Stream,
  request: Request,
  run: RunName,
  timestep: TimestepNumber,
) {
  found = error.found(database.state().timestep((run, timestep)))
  file = found.file
    else fail error.conflict("the timestep hasn't been assembled yet", code: "not_assembled")
  head = http.download("{run}-{timestep}.bin", []).header("etag", "\"{file.id}\"")
  opened = io.open(path_of(file.id)) catch io.Error { reason: :missing, .. } {
    fail error.unavailable(
      "the assembled file was just replaced, or is lost and needs a re-run",
      code: "file_missing",
    )
  }

  out.send_file(request, opened, head)
}

// The assembled files, in DATA/assembled.
import error
import io
import server/http { Anyone, Request }
import server/verbs { Verbs }
import ./batches { Batch }
import ./chunk_files { ChunkFile }
import ./file_settings
import ./state { AssembledFile, RunName, State, TimestepNumber, database }

fn folder() -> Path { file_settings.get().assembled_folder }

fn path_of(file_id: Str) -> Path { "{folder()}/{file_id}" }

// The file is shorter than what was synced, as after a restore from a backup that lacks it.
pub data LostProgress {}

// Adds the batch to the file, and syncs it. It's safe to repeat after a crash or a failure.
pub fn write_batch(file_id: Str, batch: Batch) {
  // It reads the batch's chunks in order, and doesn't succeed unless it has read them all.
  claim before ChunkFile.read(chunk, _) { batch.chunks.get(ChunkFile.read.calls.size) == chunk }
  claim if succeeds {
    ChunkFile.read.calls.size == batch.chunks.size and ChunkFile.read never failed
  }

  // It keeps what earlier batches wrote, and never pads a file that has lost some of that.
  claim before io.File.resize(_, size) {
    size == batch.start.written and last io.File.size returned found and found >= size
  }

  // It doesn't succeed until all that it wrote is synced.
  claim before io.File.write_at_yielding(_, _, _) {
    io.File.resize returned _ and not io.File.sync called
  }

  claim if succeeds { io.File.sync returned _ }

  io.make_folders(folder())
  file = io.open_to_write(path_of(file_id))
  if file.size() < batch.start.written { fail LostProgress {} }
  file.resize(batch.start.written)  // An earlier try may have left part of this batch.

  var at = batch.start.written
  for chunk in batch.chunks {
    chunk.read(bytes => {
      file.write_at_yielding(at, bytes)
      at += bytes.size
    })
  }

  file.sync()
}

pub fn remove(file_id: Str) { io.remove(path_of(file_id)) }

pub fn add_routes(edit router: http.Router<Text>) {
  router.stream("GET /runs/:run/timesteps/:timestep/file", download)
}

fn download(
  _: Anyone,
  edit out: http.Stream,
  request: Request,
  run: RunName,
  timestep: TimestepNumber,
) {
  // Nothing is sent until the file on disk is found to be as long as the one that was published.
  claim before http.Stream.send_file(_, _, _, _) {
    last State.timestep(_, key) returned some(step)
      and key == (run, timestep)
      and step.file is some(published)
      and last io.File.size returned size
      and size == published.size
  }

  found = error.found(database.state().timestep((run, timestep)))
  file = found.file
    else fail error.conflict("the timestep hasn't been assembled yet", code: "not_assembled")
  head = http.download("{run}-{timestep}.bin", []).header("etag", "\"{file.id}\"")
  out.send_file(request, open_whole(file), head)
}

fn open_whole(file: AssembledFile) -> io.File {
  opened = io.open(path_of(file.id)) catch io.Error { reason: :missing, .. } {
    fail error.unavailable(
      "the assembled file was just replaced, or is lost and needs a re-run",
      code: "file_missing",
    )
  }

  // An interrupted copy of DATA leaves a file short.
  if opened.size() != file.size {
    fail error.unavailable(
      "the assembled file has the wrong length, and needs a re-run",
      code: "file_damaged",
    )
  }

  opened
}

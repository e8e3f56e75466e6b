// The assembled files, in DATA/assembled.
import io
import ./batches { Batch }
import ./chunk_files { ChunkFile }
import ./file_settings

fn folder() -> Path { file_settings.get().assembled_folder }

fn path_of(file_id: Str) -> Path { "{folder()}/{file_id}" }

// The file is shorter than what was synced, as after a restore from a backup that lacks it.
pub data LostProgress {}

// Adds the batch to the file, and syncs it. It's safe to repeat after a crash or a failure.
pub fn write_batch(file_id: Str, batch: Batch) {
  // It reads the batch's chunks in order, and doesn't succeed unless it has read them all.
  claim before ChunkFile.read(chunk, _) { batch.chunks.get(ChunkFile.read.calls.size) == chunk }
  claim if succeeds {
    ChunkFile.read.calls.size == batch.chunks.size and ChunkFile.read never failed
  }

  // It keeps what earlier batches wrote, and never pads a file that has lost some of that.
  claim before io.File.resize(_, size) {
    size == batch.start.written and last io.File.size returned found and found >= size
  }

  // It doesn't succeed until all that it wrote is synced.
  claim before io.File.write_at_yielding(_, _, _) {
    io.File.resize returned _ and not io.File.sync called
  }

  claim if succeeds { io.File.sync returned _ }

  io.make_folders(folder())
  file = io.open_to_write(path_of(file_id))
  if file.size() < batch.start.written { fail LostProgress {} }
  file.resize(batch.start.written)  // An earlier try may have left part of this batch.

  var at = batch.start.written
  for chunk in batch.chunks {
    chunk.read(bytes => {
      file.write_at_yielding(at, bytes)
      at += bytes.size
    })
  }

  file.sync()
}

pub fn remove(file_id: Str) { io.remove(path_of(file_id)) }

// Returns none if there's no such file.
pub fn open(file_id: Str) -> io.File? {
  io.open(path_of(file_id)) catch io.Error { reason: :missing, .. } { return none }
}

// The chunks' bytes, in a folder of DATA/chunks for each run. A file is synced before its row is
// saved, so a crash can leave a file with no row, but never the reverse.
import codec
import error
import file_changes
import io
import json { Json }
import sha256
import tasks
import ./attempts { Attempt, Range }
import ./file_settings
import ./keys { name_of }
import ./state { ChunkKey, ChunkName }

// All of this is in the file's name, so two uploads share a file only if they're the same chunk
// of the same attempt, with the same bytes. A refused one then can't overwrite or remove one that
// was accepted, and nor can a rewind that came before it.
pub data ChunkFile { folder_id: Text, key: ChunkKey, offset: Int, sha256: Text, attempt: Attempt }

// The chunk's file is gone, or no longer has the bytes that were acknowledged.
pub data Damaged { chunk: ChunkName }

// The disk failed to open or read the chunk's file, which may work at another try.
pub data Unreadable { chunk: ChunkName, cause: io.Error }

pub fn hash(bytes: [u8]) -> Text { codec.hex(sha256.sha256(bytes)) }

fn folder(id: Str) -> Path { "{file_settings.get().chunks_folder}/{id}" }

// Attempt 1 isn't named, since its files may be from before there were attempts.
fn ChunkFile.name(self) -> Text {
  (_, timestep, rank, number) = @key
  name = "{timestep}-{rank}-{number}-{@offset}-{@sha256}"
  if @attempt == 1 { name } else { "{name}-{@attempt}" }
}

// Returns the timestep and the attempt of the chunk's file with this name, or none if it isn't one.
// While it's being saved, the name is between two dots.
fn origin_of(name: Str) -> (Int, Int)? {
  match name.trim_prefix(".").cut('.').0.split('-').list() {
    [timestep, _, _, _, _] => (try timestep.to_int(), 1)
    [timestep, _, _, _, _, attempt] => (try timestep.to_int(), try attempt.to_int())
    else => none
  }
}

fn ChunkFile.path(self) -> Path { "{folder(@folder_id)}/{@name()}" }

// `make_folder` only makes sure that the run's own folder is durable, so call this first.
pub fn prepare() { io.make_folders(file_settings.get().chunks_folder) }

pub fn make_folder(id: Str) { io.make_folders(folder(id)) }

// It fails if the folder is gone. Whatever fails, a file that was sound stays so.
pub fn ChunkFile.save(self, bytes: [u8]) {
  claim if succeeds {
    last io.save(path, contents, durable) returned _
      and contents == bytes
      and durable
      and last ChunkFile.path(named) returned own
      and named == self
      and path == own
  }

  io.save(@path(), bytes)
}

// Whether the file has just these bytes. It hasn't if it's gone, or the disk fails to read it.
pub fn ChunkFile.holds(self, bytes: [u8]) -> Bool {
  claim if succeeds {
    last ChunkFile.path(named) returned own
      and named == self
      and has_contents(own, bytes) called
      and result == (has_contents(own, bytes) returned true)
  }

  has_contents(@path(), bytes) catch io.Error { reason: :missing | :other, .. } { false }
}

fn has_contents(path: Path, bytes: [u8]) -> Bool {
  claim never uses files except [files.read]
  claim every contents: List<u8> {
    if succeeds and io.holds(path.display(), contents) { result == (contents == bytes) }
  }

  var input = io.reader(path)
  while input.fill(1) > 0 {
    invariant every contents: List<u8> {
      if io.holds(path.display(), contents) {
        input.position() <= contents.size
          and contents[..input.position()] == bytes[..input.position()]
      }
    }

    if not bytes[input.position()..].starts_with(input.buffered()) { return false }
    input.skip(input.buffered().size)
  }

  input.position() == bytes.size
}

// A file can be read before it's durable, as when its `save` is under way or was cut off.
pub fn ChunkFile.sync(self) {
  claim if succeeds {
    last ChunkFile.path(named) returned own
      and named == self
      and io.sync(own) returned _
      and io.sync_parent(own) returned _
  }

  path = @path()
  io.sync(path)
  io.sync_parent(path)
}

// Keeps a failure of `read`'s caller apart from a failure to read the chunk.
data NotAdded { cause: io.Error }

// Damage is found only at the end, so don't rely on what `add` was given until this has returned.
pub fn ChunkFile.read(self, add: fn([u8]) fails io.Error) {
  chunk = name_of(@key)
  var seen = sha256.Sha256.new()
  io.open(@path()).read_with(bytes => {
    seen.add(bytes)
    add(bytes) catch cause { fail NotAdded { cause } }
  }) catch failure {
    match failure {
      NotAdded(not_added) => fail not_added.cause
      io.Error { reason: :missing, .. } => fail Damaged { chunk }
      io.Error(cause) if cause.reason is :canceled => fail cause
      io.Error(cause) => fail Unreadable { chunk, cause }
    }
  }

  if codec.hex(seen.digest()) != @sha256 { fail Damaged { chunk } }
}

pub fn ChunkFile.remove(self) { io.remove(@path()) }

pub fn remove_folder(id: Str) { io.remove_tree(folder(id)) }

// The files that the rewind which began `attempt` takes back.
pub data TakenBack { folder_id: Text, range: Range, attempt: Attempt }
pub TakenBack is Json { is_saved = true }

fn TakenBack.has(self, timestep: Int, attempt: Int) -> Bool {
  @range.has(timestep) and attempt < @attempt
}

pub fn TakenBack.has_file(self, file: ChunkFile) -> Bool {
  (_, timestep, _, _) = file.key
  file.folder_id == @folder_id and @has(timestep, file.attempt)
}

// It goes by the files' names, so that it also finds those that a crash left with no row.
pub fn TakenBack.remove(self) {
  // It removes only a file whose name gives a timestep in its range, and an earlier attempt.
  claim before io.remove(_, _) {
    last origin_of returned some((timestep, attempt))
      and @range.has(timestep)
      and attempt < @attempt
  }

  run_folder = folder(@folder_id)
  {
    for name in io.list_names(run_folder) {
      if not tasks.yield_now() { fail error.unavailable("the removal was stopped") }
      (timestep, attempt) = origin_of(name) else continue
      if @has(timestep, attempt) { io.remove("{run_folder}/{name}", durable: false) }
    }

    _ = file_changes.remove_temps(run_folder)  // what's left of other saves that a crash cut off
  } catch io.Error { reason: :missing, .. } {
    return  // The run has no chunks yet, or has been purged.
  }

  io.sync(run_folder)
}

// The chunks' bytes, in a folder of DATA/chunks for each run. A file is synced before its row is
// saved, so a crash can leave a file with no row, but never the reverse.
import codec
import io
import sha256
import ./file_settings
import ./state { ChunkKey, ChunkName }

// All of this is in the file's name, so two uploads share a file only if they're the same chunk
// with the same bytes. A refused one then can't overwrite or remove one that was accepted.
pub data ChunkFile { folder_id: Text, key: ChunkKey, offset: Int, sha256: Text }

// The chunk's file is gone, or no longer has the bytes that were acknowledged.
pub data Damaged { chunk: ChunkName }

pub fn hash(bytes: [u8]) -> Text { codec.hex(sha256.sha256(bytes)) }

fn folder(id: Str) -> Path { "{file_settings.get().chunks_folder}/{id}" }

fn ChunkFile.path(self) -> Path {
  (_, timestep, rank, number) = @key
  "{folder(@folder_id)}/{timestep}-{rank}-{number}-{@offset}-{@sha256}"
}

// `make_folder` only makes sure that the run's own folder is durable, so call this first.
pub fn prepare() { io.make_folders(file_settings.get().chunks_folder) }

pub fn make_folder(id: Str) { io.make_folders(folder(id)) }

// It fails if the folder is gone. Whatever fails, a file that was sound stays so.
pub fn ChunkFile.save(self, bytes: [u8]) {
  claim if succeeds {
    last io.save(path, contents, durable) returned _
      and contents == bytes
      and durable
      and last ChunkFile.path(named) returned own
      and named == self
      and path == own
  }

  io.save(@path(), bytes)
}

// Whether the file has just these bytes. It hasn't if it's gone, or the disk fails to read it.
pub fn ChunkFile.holds(self, bytes: [u8]) -> Bool {
  claim if succeeds {
    last ChunkFile.path(named) returned own
      and named == self
      and has_contents(own, bytes) called
      and result == (has_contents(own, bytes) returned true)
  }

  has_contents(@path(), bytes) catch io.Error { reason: :missing | :other, .. } { false }
}

fn has_contents(path: Path, bytes: [u8]) -> Bool {
  claim never uses files except [files.read]
  claim every contents: List<u8> {
    if succeeds and io.holds(path.display(), contents) { result == (contents == bytes) }
  }

  var input = io.reader(path)
  while input.fill(1) > 0 {
    invariant every contents: List<u8> {
      if io.holds(path.display(), contents) {
        input.position() <= contents.size
          and contents[..input.position()] == bytes[..input.position()]
      }
    }

    if not bytes[input.position()..].starts_with(input.buffered()) { return false }
    input.skip(input.buffered().size)
  }

  input.position() == bytes.size
}

// A file can be read before it's durable, as when its `save` is under way or was cut off.
pub fn ChunkFile.sync(self) {
  claim if succeeds {
    last ChunkFile.path(named) returned own
      and named == self
      and io.sync(own) returned _
      and io.sync_parent(own) returned _
  }

  path = @path()
  io.sync(path)
  io.sync_parent(path)
}

// Damage is found only at the end, so don't rely on what `add` was given until this has returned.
pub fn ChunkFile.read(self, add: fn([u8]) fails io.Error) {
  damaged = Damaged { chunk: ChunkName { rank: @key.2, number: @key.3 } }
  file = io.open(@path()) catch io.Error { reason: :missing, .. } { fail damaged }
  var seen = sha256.Sha256.new()
  file.read_with(bytes => {
    seen.add(bytes)
    add(bytes)
  })

  if codec.hex(seen.digest()) != @sha256 { fail damaged }
}

pub fn ChunkFile.remove(self) { io.remove(@path()) }

pub fn remove_folder(id: Str) { io.remove_tree(folder(id)) }

// Says what an assembled file should hold, for the claims in batches.stet. None of this runs.
import ./chunk_files { ChunkFile }
import ./readiness
import ./state { Position, State, TimestepKey }
import ./tiling

// A byte of a timestep is named by its rank, and its offset in that rank's slab.
pub spec data Byte { rank: Int, offset: Int }

pub spec fn slab_bytes(rank: Int, start: Int, end: Int) -> [Byte] {
  claim result.size == max(end - start, 0)
  decreases max(end - start, 0)

  if end <= start {
    []
  } else {
    slab_bytes(rank, start, end - 1) + [Byte { rank, offset: end - 1 }]
  }
}

pub spec fn declared_size(state: State, key: TimestepKey, rank: Size) -> Int {
  state.slabs.row((key.0, key.1, rank))?.size else 0
}

// The whole slabs of the first ranks, joined in rank order.
pub spec fn joined(state: State, key: TimestepKey, rank_count: Size) -> [Byte] {
  claim result.size == range_list(0, rank_count).sum(rank => declared_size(state, key, rank))

  if rank_count == 0 { return [] }
  rank = rank_count - 1
  joined(state, key, rank) + slab_bytes(rank, 0, declared_size(state, key, rank))
}

// What the file should hold once its assembly has reached `position`.
pub spec fn up_to(state: State, key: TimestepKey, position: Position) -> [Byte] {
  joined(state, key, position.rank) + slab_bytes(position.rank, 0, position.offset)
}

// The position is at the start of a slab, or at the end of one of its chunks.
pub spec fn is_between_chunks(state: State, key: TimestepKey, position: Position) -> Bool {
  position.offset == 0 or any number: Int {
    state.chunks.row((key.0, key.1, position.rank, number))?.span.end == position.offset
  }
}

// So `batches.next` always finds a chunk to go on with, in a complete slab that it hasn't finished.
pub proof fn some_chunk_is_next(state: State, key: TimestepKey, position: Position) {
  require tiling.is_valid(state) and not state.is_hidden(key)
  require readiness.is_complete(state, key, position.rank)
  require is_between_chunks(state, key, position)
  claim position.offset == declared_size(state, key, position.rank) or any number: Int {
    state.chunks.row((key.0, key.1, position.rank, number))?.span.start == position.offset
  }

  spec slab = (key.0, key.1, position.rank)
  prove position.offset == 0 or tiling.is_stored(state.chunks, slab, position.offset - 1)
  prove position.offset == declared_size(state, key, position.rank)
    or tiling.is_stored(state.chunks, slab, position.offset)
}

// The file is the one that was saved for a chunk of this timestep.
pub spec fn is_stored(state: State, key: TimestepKey, file: ChunkFile) -> Bool {
  (file.key.0, file.key.1) == key
    and state.runs.row(key.0)?.folder_id == file.folder_id
    and state.attempt(key) == file.attempt
    and state.chunks.row(file.key) is some(chunk)
    and chunk.span.start == file.offset
    and chunk.sha256 == file.sha256
}

// What these chunks hold, one after another.
pub spec fn held_by(state: State, files: [ChunkFile]) -> [Byte] {
  files.flat_map(file => chunk_bytes(state, file))
}

pub spec fn chunk_bytes(state: State, file: ChunkFile) -> [Byte] {
  chunk = state.chunks.row(file.key) else return []
  slab_bytes(file.key.2, chunk.span.start, chunk.span.end)
}

pub proof fn spans_join(rank: Int, start: Int, middle: Int, end: Int) {
  require start <= middle <= end
  claim slab_bytes(rank, start, middle) + slab_bytes(rank, middle, end)
    == slab_bytes(rank, start, end)
  decreases end - middle

  if middle < end { spans_join(rank, start, middle, end - 1) }
}

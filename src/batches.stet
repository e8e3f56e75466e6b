// Splits the assembly of a timestep into batches of chunks, so that it can be resumed after any
// one.
import ./chunk_files { ChunkFile }
import ./keys { chunk_starting_at, slab_in }
import ./layout
import ./state { Position, RankCount, State, TimestepKey }

// Opening a small chunk takes longer than copying it, so a batch's bytes don't bound its time.
const max_batch_chunks = 1000

// The chunks go in the file one after another, from `start` to `end`.
pub data Batch { start: Position, chunks: List<ChunkFile>, end: Position }

// Returns the chunks that follow `start`, until they come to `wanted_bytes` or the timestep ends.
// Every slab has to be complete.
pub fn next(
  state: State,
  key: TimestepKey,
  rank_count: RankCount,
  start: Position,
  wanted_bytes: Int,
) -> Batch {
  claim result.start == start
  claim every file in result.chunks { layout.is_stored(state, key, file) }

  // Its chunks hold just the next bytes of the slabs in rank order, and `written` counts them.
  claim layout.up_to(state, key, start) + layout.held_by(state, result.chunks)
    == layout.up_to(state, key, result.end)
  claim result.end.written == start.written + layout.held_by(state, result.chunks).size

  // It gets further, and the last batch ends with the last slab.
  claim if wanted_bytes > 0 { result.chunks.size > 0 or result.end.rank >= rank_count }
  claim if start.rank < rank_count and result.end.rank >= rank_count {
    layout.up_to(state, key, result.end) == layout.joined(state, key, rank_count)
  }

  // It stops between two chunks, where the next batch can begin.
  claim if layout.is_between_chunks(state, key, start) {
    layout.is_between_chunks(state, key, result.end)
  }

  run = state.runs.get(key.0) else panic("a timestep has a run")
  attempt = state.attempt(key)
  var chunks = List<ChunkFile>(), end = start
  while end.rank < rank_count {
    invariant every file in chunks { layout.is_stored(state, key, file) }
    invariant layout.up_to(state, key, start) + layout.held_by(state, chunks)
      == layout.up_to(state, key, end)
    invariant end.written == start.written + layout.held_by(state, chunks).size
    invariant end == start or layout.is_between_chunks(state, key, end)
    invariant end == start or end.rank < rank_count or (end.rank == rank_count and end.offset == 0)

    slab_key = slab_in(key, end.rank)
    slab = state.slabs.get(slab_key) else panic("every rank has declared its slab")
    if end.offset == slab.size {
      end = Position { rank: end.rank + 1, offset: 0, written: end.written }
      continue
    }

    if end.written - start.written >= wanted_bytes or chunks.size == max_batch_chunks { break }
    (chunk_key, chunk) = state.chunks.find(it => it.start, chunk_starting_at(slab_key, end.offset))
      else panic("a complete slab has no gap")
    proof layout.spans_join(end.rank, 0, end.offset, chunk.span.end)
    chunks.push(ChunkFile {
      folder_id: run.folder_id,
      key: chunk_key,
      offset: chunk.span.start,
      sha256: chunk.sha256,
      attempt,
    })

    end.offset = chunk.span.end
    end.written += chunk.span.end - chunk.span.start
  }

  Batch { start, chunks, end }
}

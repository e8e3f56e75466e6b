// Splits the assembly of a timestep into batches of chunks, so that it can be resumed after any
// one.
import server/attachments
import ./state { ChunkName, Position, RankCount, State, TimestepKey }

// Opening a small chunk takes longer than copying it, so a batch's bytes don't bound its time.
const max_batch_chunks = 1000

pub data Piece { name: ChunkName, file: attachments.File }

// The pieces go in the file one after another, from `start` to `end`.
pub data Batch { start: Position, pieces: List<Piece>, end: Position }

// Returns the chunks that follow `start`, until they come to `wanted_bytes` or the timestep ends.
// Every slab has to be complete.
pub fn next(
  state: State,
  key: TimestepKey,
  rank_count: RankCount,
  start: Position,
  wanted_bytes: Int,
) -> Batch {
  var pieces = List<Piece>(), end = start
  while end.rank < rank_count {
    slab = state.slabs.get((key.0, key.1, end.rank)) else panic("every rank has declared its slab")
    if end.offset == slab.size {
      end = Position { rank: end.rank + 1, offset: 0, written: end.written }
      continue
    }

    if end.written - start.written >= wanted_bytes or pieces.size == max_batch_chunks { break }
    (chunk_key, chunk) = state.chunks.find(it => it.start, (key.0, key.1, end.rank, end.offset))
      else panic("a complete slab has no gap")
    pieces.push(Piece { name: ChunkName { rank: end.rank, number: chunk_key.3 }, file: chunk.file })
    end.offset = chunk.span.end
    end.written += chunk.file.blob.size
  }

  Batch { start, pieces, end }
}

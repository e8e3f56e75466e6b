// Finds the chunks that a part of an assembled file was made from. Every slab has to be complete.
import ./batches
import ./coverage { Span }
import ./spans
import ./state { Position, RankCount, State, TimestepKey }

// Where a chunk is in the file, and the hash that it was acknowledged with.
pub data Piece { span: Span, sha256: Text }

// Pieces that follow one another, and where the next batch begins.
pub data PieceBatch { pieces: List<Piece>, end: Position }

// Returns the start of the chunk that has this byte of the file.
pub fn position_of(state: State, key: TimestepKey, byte: Size) -> Position {
  var slab_start = 0
  for row in state.slabs.all().under(key) {
    (rank, size) = (row.key().2, row.value().size)
    if byte - slab_start < size {
      span = spans.last_before(state.chunks, row.key(), byte - slab_start + 1)
        else panic("a complete slab has no gap")
      return Position { rank, offset: span.start, written: slab_start + span.start }
    }

    slab_start += size
  }

  panic("a file is as long as its slabs")
}

// Returns one batch of the pieces from `start` to the byte at `end`.
pub fn next(
  state: State,
  key: TimestepKey,
  rank_count: RankCount,
  start: Position,
  end: Size,
) -> PieceBatch {
  batch = batches.next(state, key, rank_count, start, wanted_bytes: end - start.written)
  var pieces = List<Piece>(), at = start.written
  for file in batch.chunks {
    chunk = state.chunks.get(file.key) else panic("a batch has only stored chunks")
    span = Span { start: at, end: at + chunk.span.end - chunk.span.start }
    pieces.push(Piece { span, sha256: chunk.sha256 })
    at = span.end
  }

  PieceBatch { pieces, end: batch.end }
}

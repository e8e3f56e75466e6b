// Decides what to accept from a rank, and records it.
import error
import server/attachments
import ./coverage { Coverage, Span }
import ./state { Chunk, ChunkKey, RankCount, Run, SlabKey, SlabSize, State, Timestep, late_after }

// The two ways to acknowledge what a rank sent.
pub table Receipt | status: u16 {
  recorded        | 201
  repeated        | 200
}

// A case's name is the code that the rank is sent.
pub table Refusal   | status: u16 | reason: Literal {
  rank_out_of_range | 400         | "the rank has to be less than the number of ranks"
  different_ranks   | 409         | "the timestep was declared with another number of ranks"
  different_size    | 409         | "the slab was declared with another size"
  undeclared        | 404         | "the slab has to be declared before its chunks are sent"
  empty_chunk       | 400         | "a chunk needs at least one byte"
  different_offset  | 409         | "a chunk with this number was received at another offset"
  different_bytes   | 409         | "a chunk with this number was received with other bytes"
  past_the_end      | 409         | "the chunk goes past the slab's declared size"
  overlap           | 409         | "the chunk overlaps one that was already received"
  purging           | 409         | "the run is being purged"
}

pub fn Refusal.error(self) -> error.Error { error.new(@status, "{@reason}", code: "{self}") }

// Records a slab's size. The first slab of a timestep also fixes how many ranks that has.
pub fn declare(
  edit state: State,
  key: SlabKey,
  rank_count: RankCount,
  size: SlabSize,
  now: Moment,
) -> Receipt {
  (run, number, rank) = key
  if state.is_purging(run) { fail Refusal.purging }
  if rank >= rank_count { fail Refusal.rank_out_of_range }

  timestep = state.timesteps.get((run, number))
  if timestep is some(known) and known.rank_count != rank_count { fail Refusal.different_ranks }
  if state.slabs.get(key) is some(slab) {
    if slab.size != size { fail Refusal.different_size }
    return :repeated
  }

  if not state.runs.has(run) { state.runs.insert(run, Run {}) }
  if timestep is none {
    state.timesteps.insert((run, number), Timestep {
      rank_count,
      begun_at: now,
      report_at: now + late_after,
    })
  }

  state.slabs.insert(key, Coverage(size))
  :recorded
}

// Records that `file` has a slab's bytes from `offset` on.
pub fn add_chunk(
  edit state: State,
  key: ChunkKey,
  offset: SlabSize,
  file: attachments.File,
) -> Receipt {
  // A chunk that arrives again changes nothing, and is acknowledged only if it's the same.
  claim if (old state).chunks.row(key) is some(first) {
    identical(state, old state)
      and succeeds
        == (not state.is_purging(key.0)
          and first.span.start == offset
          and first.file.blob.size == file.blob.size
          and first.file.sha256 == file.sha256)
  }

  // A new chunk is accepted whenever all of its bytes are still missing.
  claim if (old state).chunks.row(key) is none
      and (old state).slabs.row((key.0, key.1, key.2)) is some(was) {
    succeeds
      == (not state.is_purging(key.0)
        and file.blob.size > 0
        and every byte in offset..offset + file.blob.size { was.is_missing(byte) })
  }

  // What's acknowledged is stored, and what's refused leaves no trace.
  claim if succeeds {
    state.chunks.row(key) is some(kept)
      and kept.span.start == offset
      and kept.file.sha256 == file.sha256
  }

  claim if fails { identical(state, old state) }

  if state.is_purging(key.0) { fail Refusal.purging }
  if state.chunks.get(key) is some(first) {
    if first.span.start != offset { fail Refusal.different_offset }
    if first.file.blob.size != file.blob.size or first.file.sha256 != file.sha256 {
      fail Refusal.different_bytes
    }

    return :repeated
  }

  slab_key = (key.0, key.1, key.2)
  var slab = state.slabs.get(slab_key) else fail Refusal.undeclared
  if file.blob.size == 0 { fail Refusal.empty_chunk }
  if file.blob.size > slab.size - offset { fail Refusal.past_the_end }

  span = Span { start: offset, end: offset + file.blob.size }
  if not slab.fill(span) { fail Refusal.overlap }
  state.slabs.put(slab_key, slab)
  state.chunks.insert(key, Chunk { span, file })
  :recorded
}

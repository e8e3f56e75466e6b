// Decides what to accept from a rank, and records it.
import error
import ./attempts { Attempt }
import ./coverage { Coverage, Span }
import ./keys { run_of, slab_of, timestep_of, timestep_of_slab }
import ./spans
import ./state {
  Chunk, ChunkKey, RankCount, Run, SlabKey, SlabSize, State, Timestep, TimestepKey, late_after,
}
import ./tiling

// The two ways to acknowledge a rank's upload, or an operator's rewind.
pub table Receipt | status: u16 {
  recorded        | 201
  repeated        | 200
}

// A case's name is the code that the caller is sent. An operator's rewind can get the last two.
pub table Refusal   | status: u16 | reason: Literal {
  rank_out_of_range | 400         | "the rank has to be less than the number of ranks"
  different_ranks   | 409         | "the timestep was declared with another number of ranks"
  different_size    | 409         | "the slab was declared with another size"
  undeclared        | 404         | "the slab has to be declared before its chunks are sent"
  empty_chunk       | 400         | "a chunk needs at least one byte"
  encoded_chunk     | 415         | "a chunk has to be sent as it is, with no content-encoding"
  partial_chunk     | 400         | "a chunk has to be sent whole, with no content-range"
  different_offset  | 409         | "a chunk with this number was received at another offset"
  different_bytes   | 409         | "a chunk with this number was received with other bytes"
  past_the_end      | 409         | "the chunk goes past the slab's declared size"
  overlap           | 409         | "the chunk overlaps one that was already received"
  purging           | 409         | "the run is being purged"
  rewinding         | 503         | "a rewind is still removing what it took back"
}

pub fn Refusal.error(self) -> error.Error {
  error.with_client_message(error.new(@status, "{@reason}", code: "{self}"), @reason)
}

// The upload isn't from the attempt that its timestep belongs to.
pub data WrongAttempt { current: Attempt }

pub fn WrongAttempt.error(self) -> error.Error {
  error.conflict("the timestep belongs to attempt {@current}", code: "wrong_attempt")
}

pub spec fn is_open_to(state: State, key: TimestepKey, attempt: Attempt) -> Bool {
  not state.is_hidden(key) and state.attempt(key) == attempt
}

// Fails unless the timestep takes uploads from this attempt.
pub fn admit(state: State, key: TimestepKey, attempt: Attempt) {
  claim succeeds == is_open_to(state, key, attempt)

  (run, _) = key
  if state.is_purging(run) { fail Refusal.purging }
  current = state.attempt(key)
  if attempt != current { fail WrongAttempt { current } }
  if state.is_rewinding(key) { fail Refusal.rewinding }
}

// Records a slab's size. The first slab of a timestep also fixes how many ranks that has.
pub fn declare(
  edit state: State,
  key: SlabKey,
  rank_count: RankCount,
  size: SlabSize,
  now: Moment,
  new_id: Str,
  attempt: Attempt = 1,
) -> Receipt {
  spec own_run = key.0
  spec own_timestep = timestep_of_slab(key)
  spec own_rank = key.2

  // It's accepted unless it's out of range, contradicts an earlier one, is from the wrong attempt,
  // or meets a purge or a rewind.
  claim succeeds
    == (is_open_to(old state, own_timestep, attempt)
      and own_rank < rank_count
      and ((old state).timesteps.row(own_timestep)?.rank_count else rank_count) == rank_count
      and ((old state).slabs.row(key)?.size else size) == size)

  // Only a purge comes before a wrong attempt.
  claim (fails WrongAttempt)
    == (not (old state).is_purging(own_run) and (old state).attempt(own_timestep) != attempt)

  // A repeat or a refusal changes nothing.
  claim if succeeds {
    (result is :repeated) == ((old state).slabs.row(key) is not none)
  }

  claim if fails or (old state).slabs.row(key) is not none { identical(state, old state) }

  // A new slab is recorded as it was declared, with all of its bytes missing.
  claim if succeeds and result is :recorded {
    state.runs.row(own_run) is not none
      and state.timesteps.row(own_timestep)?.rank_count == rank_count
      and state.slabs.row(key) == Coverage { size, received: 0 }
  }

  // It touches nobody else's slab, and no chunk, run or timestep that was already there.
  claim every other: SlabKey {
    other == key or state.slabs.row(other) == (old state).slabs.row(other)
  }

  claim identical(state.chunks, (old state).chunks)
  claim every name: Text {
    state.runs.row(name) == (old state).runs.row(name)
      or (name == own_run and (old state).runs.row(name) is none)
  }

  claim every step: TimestepKey {
    state.timesteps.row(step) == (old state).timesteps.row(step)
      or (step == own_timestep and (old state).timesteps.row(step) is none)
  }

  (run, number, rank) = key
  admit(state, (run, number), attempt)
  if rank >= rank_count { fail Refusal.rank_out_of_range }

  timestep = state.timesteps.get((run, number))
  if timestep is some(known) and known.rank_count != rank_count { fail Refusal.different_ranks }
  if state.slabs.get(key) is some(slab) {
    if slab.size != size { fail Refusal.different_size }
    return :repeated
  }

  if not state.runs.has(run) { state.runs.insert(run, Run { folder_id: new_id }) }
  if timestep is none {
    state.timesteps.insert((run, number), Timestep {
      rank_count,
      begun_at: now,
      report_at: now + late_after,
    })
  }

  state.slabs.insert(key, Coverage { size })
  :recorded
}

// A chunk as it arrived.
pub data Upload { offset: SlabSize, size: Size, sha256: Text, attempt: Attempt = 1 }

pub spec fn Upload.is_same_as(self, chunk: Chunk) -> Bool {
  chunk.span.start == @offset and chunk.span.end == @offset + @size and chunk.sha256 == @sha256
}

// What a chunk that isn't refused turns out to be. A new one comes with what its slab would become.
pub type Verdict = new(chunk: Chunk, slab: Coverage) | repeat

// Fails if the chunk is refused.
pub fn judge(state: State, key: ChunkKey, upload: Upload) -> Verdict {
  // Only its timestep's attempt is accepted, and only a purge comes before a wrong one.
  claim if succeeds { is_open_to(state, timestep_of(key), upload.attempt) }
  claim (fails WrongAttempt)
    == (not state.is_purging(run_of(key)) and state.attempt(timestep_of(key)) != upload.attempt)

  // A chunk that arrives again is acknowledged only if it's the same.
  claim if state.chunks.row(key) is some(first) {
    succeeds == (is_open_to(state, timestep_of(key), upload.attempt) and upload.is_same_as(first))
  }

  claim if succeeds { (result is :repeat) == (state.chunks.row(key) is not none) }

  claim if state.chunks.row(key) is none and state.slabs.row(slab_of(key)) is none { fails }

  // A new chunk is accepted whenever all of its bytes are still missing.
  claim if state.chunks.row(key) is none
      and state.slabs.row(slab_of(key)) is some(was)
      and tiling.is_tiled(state, slab_of(key)) {
    succeeds
      == (is_open_to(state, timestep_of(key), upload.attempt)
        and upload.size > 0
        and upload.offset + upload.size <= was.size
        and every byte in upload.offset..upload.offset + upload.size {
          not tiling.is_stored(state.chunks, slab_of(key), byte)
        })
  }

  admit(state, timestep_of(key), upload.attempt)
  if state.chunks.get(key) is some(first) {
    if first.span.start != upload.offset { fail Refusal.different_offset }
    if first.span.end - first.span.start != upload.size or first.sha256 != upload.sha256 {
      fail Refusal.different_bytes
    }

    return :repeat
  }

  var slab = state.slabs.get(slab_of(key)) else fail Refusal.undeclared
  if upload.size == 0 { fail Refusal.empty_chunk }
  if upload.size > slab.size - upload.offset { fail Refusal.past_the_end }

  span = Span { start: upload.offset, end: upload.offset + upload.size }
  nearest = spans.last_before(state.chunks, slab_of(key), span.end)
  prove if nearest is some(other) and other.end > span.start {
    tiling.is_stored(state.chunks, slab_of(key), max(other.start, span.start))
  }

  if nearest is some(other) and other.end > span.start { fail Refusal.overlap }
  slab.received += upload.size
  :new(Chunk { span, sha256: upload.sha256 }, slab)
}

pub fn add_chunk(edit state: State, key: ChunkKey, upload: Upload) -> Receipt {
  // It refuses just what `judge` does.
  claim succeeds == (judge(old state, key, upload) returns _)
  claim if succeeds {
    (result is :repeated) == ((old state).chunks.row(key) is not none)
  }

  // What's acknowledged is recorded, and a repeat or a refusal changes nothing.
  claim if succeeds {
    state.chunks.row(key) is some(kept) and upload.is_same_as(kept)
  }

  claim if fails or (old state).chunks.row(key) is not none { identical(state, old state) }

  claim if tiling.is_valid(old state) { tiling.is_valid(state) }

  :new(chunk, slab) = judge(state, key, upload) else return :repeated
  state.slabs.put(slab_of(key), slab)
  spec added = chunk
  state.chunks.insert(key, chunk)
  proof if tiling.is_valid(old state) { tiling.adding_keeps_valid(old state, state, key, added) }
  :recorded
}

// Returns the parts of a slab that have yet to arrive.
pub fn gaps(state: State, key: SlabKey, size: Size) -> List<Span> {
  claim if tiling.is_tiled(state, key) and state.slabs.row(key)?.size == size {
    every byte: Int {
      coverage.is_in_any(result, byte)
        == (0 <= byte < size and not tiling.is_stored(state.chunks, key, byte))
    }
  }

  received = spans.in_order(state.chunks, key)

  prove if tiling.is_tiled(state, key) and state.slabs.row(key)?.size == size {
    every span in received { span.end <= size }
  } by {
    prove every span in received { tiling.is_stored(state.chunks, key, span.end - 1) }
  }

  coverage.gaps_between(received, size)
}

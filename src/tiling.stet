// What ties a slab's count of bytes to its stored chunks. None of this runs. `State.rules` has the
// proof that every change keeps it true.
import ./state { Chunk, ChunkKey, Chunks, SlabKey, State }

pub spec fn chunk_has(chunks: Chunks, slab: SlabKey, number: Int, byte: Int) -> Bool {
  chunks.row((slab.0, slab.1, slab.2, number)) is some(chunk) and chunk.span.has(byte)
}

pub spec fn is_stored(chunks: Chunks, slab: SlabKey, byte: Int) -> Bool {
  any number: Int { chunk_has(chunks, slab, number, byte) }
}

// How many of a slab's first `size` bytes are in some chunk.
pub spec fn stored_count(chunks: Chunks, slab: SlabKey, size: Int) -> Int {
  claim 0 <= result <= max(size, 0)
  claim (result == max(size, 0)) == every byte in 0..size { is_stored(chunks, slab, byte) }
  decreases max(size, 0)

  if size <= 0 { return 0 }
  stored_count(chunks, slab, size - 1) + if is_stored(chunks, slab, size - 1) { 1 } else { 0 }
}

pub spec fn has_no_overlap(chunks: Chunks, key: SlabKey, byte: Int) -> Bool {
  every a: Int {
    every b: Int {
      if chunk_has(chunks, key, a, byte) and chunk_has(chunks, key, b, byte) { a == b }
    }
  }
}

// The chunks are inside the slab, no two have the same byte, and the slab counts just their bytes.
pub spec fn is_tiled(state: State, key: SlabKey) -> Bool {
  slab = state.slabs.row(key)
  size = slab?.size else 0
  (slab?.received else 0) == stored_count(state.chunks, key, size) and every byte: Int {
    has_no_overlap(state.chunks, key, byte)
      and (byte < size or not is_stored(state.chunks, key, byte))
  }
}

pub spec fn is_valid(state: State) -> Bool {
  every key: SlabKey { state.is_hidden((key.0, key.1)) or is_tiled(state, key) }
}

pub proof fn new_state_is_valid() { claim is_valid(State {}) }

// A slab counts as complete just when its chunks have every declared byte and no other. They never
// overlap, since it's tiled.
pub proof fn complete_means_covered(state: State, key: SlabKey) {
  require is_valid(state) and not state.is_hidden((key.0, key.1))
  claim if state.slabs.row(key) is some(slab) {
    slab.is_complete() == every byte: Int {
      is_stored(state.chunks, key, byte) == (0 <= byte < slab.size)
    }
  }
}

// If a slab gains just the bytes from `start` up to `end`, so does its count.
pub proof fn count_grows(was: Chunks, now: Chunks, key: SlabKey, start: Int, end: Int, size: Int) {
  require 0 <= start <= end
  require every byte in start..end { not is_stored(was, key, byte) }
  require every byte: Int {
    is_stored(now, key, byte) == (is_stored(was, key, byte) or start <= byte < end)
  }

  claim stored_count(now, key, size)
    == stored_count(was, key, size) + max(min(end, size) - start, 0)
  decreases max(size, 0)

  if size > 0 { count_grows(was, now, key, start, end, size - 1) }
}

// A slab stays tiled if it takes a chunk whose bytes were all missing, and counts them.
pub proof fn adding_keeps_valid(was: State, now: State, key: ChunkKey, chunk: Chunk) {
  spec slab = (key.0, key.1, key.2)
  spec span = chunk.span

  require is_valid(was) and not was.is_hidden((key.0, key.1)) and identical(now.runs, was.runs)
  require was.chunks.row(key) is none and now.chunks.row(key) == chunk
  require every other: ChunkKey {
    other == key or now.chunks.row(other) == was.chunks.row(other)
  }

  require every other: SlabKey {
    other == slab or now.slabs.row(other) == was.slabs.row(other)
  }

  require every byte in span.start..span.end { not is_stored(was.chunks, slab, byte) }
  require was.slabs.row(slab) is some(before)
    and now.slabs.row(slab) is some(after)
    and span.end <= before.size
    and after.size == before.size
    and after.received == before.received + span.end - span.start

  claim is_valid(now)

  count_grows(was.chunks, now.chunks, slab, span.start, span.end, was.slabs.row(slab)?.size else 0)
  prove is_tiled(now, slab)
  prove every other: SlabKey {
    if other != slab and is_tiled(was, other) { is_tiled(now, other) }
  } by {
    untouched_stays_tiled(was, now, other)
  }
}

pub proof fn untouched_stays_tiled(was: State, now: State, key: SlabKey) {
  require is_tiled(was, key) and now.slabs.row(key) == was.slabs.row(key)
  require every number: Int {
    now.chunks.row((key.0, key.1, key.2, number)) == was.chunks.row((key.0, key.1, key.2, number))
  }

  claim is_tiled(now, key)
}

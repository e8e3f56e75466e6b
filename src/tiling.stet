// What ties a slab's gaps to its stored chunks. None of this runs. `State.rules` has the proof that
// every change keeps it true.
import ./state { SlabKey, State }

pub spec fn chunk_has(state: State, slab: SlabKey, number: Int, byte: Int) -> Bool {
  state.chunks.row((slab.0, slab.1, slab.2, number)) is some(chunk) and chunk.span.has(byte)
}

pub spec fn is_stored(state: State, slab: SlabKey, byte: Int) -> Bool {
  any number: Int { chunk_has(state, slab, number, byte) }
}

pub spec fn has_arrived(state: State, key: SlabKey, byte: Int) -> Bool {
  state.slabs.row(key) is some(slab) and 0 <= byte < slab.size and not slab.is_missing(byte)
}

pub spec fn has_no_overlap(state: State, key: SlabKey, byte: Int) -> Bool {
  every a: Int {
    every b: Int {
      if chunk_has(state, key, a, byte) and chunk_has(state, key, b, byte) { a == b }
    }
  }
}

// The chunks have just the bytes that have arrived, and no two have the same byte.
pub spec fn is_tiled(state: State, key: SlabKey) -> Bool {
  every byte: Int {
    is_stored(state, key, byte) == has_arrived(state, key, byte)
      and has_no_overlap(state, key, byte)
  }
}

pub spec fn is_valid(state: State) -> Bool {
  every key: SlabKey { state.is_purging(key.0) or is_tiled(state, key) }
}

pub proof fn new_state_is_valid() { claim is_valid(State {}) }

// A slab counts as complete just when its chunks have every declared byte and no other. They never
// overlap, since it's tiled.
pub proof fn complete_means_covered(state: State, key: SlabKey) {
  require is_valid(state) and not state.is_purging(key.0)
  claim if state.slabs.row(key) is some(slab) {
    slab.is_complete() == every byte: Int { is_stored(state, key, byte) == (0 <= byte < slab.size) }
  }
}

// Finds the rows of a range of a run's timesteps. Each function returns the first `limit` keys.
import server/store
import ./attempts { Range }
import ./state { ChunkKey, SlabKey, State, TimestepKey }

pub fn is_empty(state: State, run: Str, range: Range) -> Bool {
  timesteps(state, run, range, 1).is_empty()
    and slabs(state, run, range, 1).is_empty()
    and chunks(state, run, range, 1).is_empty()
}

pub fn timesteps(state: State, run: Str, range: Range, limit: Int) -> List<TimestepKey> {
  claim every key in result { key.0 == run and range.has(key.1) } by {
    timestep_order(run, range.from, key)
    timestep_order(run, range.last(), key)
  }

  claim every key: TimestepKey {
    if limit > 0 and result.is_empty() and key.0 == run and range.has(key.1) {
      state.timesteps.row(key) is none
    }
  } by {
    timestep_order(run, range.from, key)
    timestep_order(run, range.last(), key)
  }

  rows = state.timesteps.all().under(run)
  rows.from(timestep_bound(run, range.from))
    .through(timestep_bound(run, range.last()))
    .limit(limit)
    .keys()
}

fn timestep_bound(run: Str, timestep: Int) -> store.Prefix<TimestepKey> { (run, timestep) }

// The prover can only compare one key at a time with a bound, so each table has a lemma like this.
proof fn timestep_order(run: Str, timestep: Int, key: TimestepKey) {
  claim if key.0 == run {
    timestep_bound(run, timestep).follows(key) == (key.1 < timestep)
      and timestep_bound(run, timestep).covers(key) == (key.1 == timestep)
  }
}

pub fn slabs(state: State, run: Str, range: Range, limit: Int) -> List<SlabKey> {
  claim every key in result { key.0 == run and range.has(key.1) } by {
    slab_order(run, range.from, key)
    slab_order(run, range.last(), key)
  }

  claim every key: SlabKey {
    if limit > 0 and result.is_empty() and key.0 == run and range.has(key.1) {
      state.slabs.row(key) is none
    }
  } by {
    slab_order(run, range.from, key)
    slab_order(run, range.last(), key)
  }

  rows = state.slabs.all().under(run)
  rows.from(slab_bound(run, range.from)).through(slab_bound(run, range.last())).limit(limit).keys()
}

fn slab_bound(run: Str, timestep: Int) -> store.Prefix<SlabKey> { (run, timestep) }

proof fn slab_order(run: Str, timestep: Int, key: SlabKey) {
  claim if key.0 == run {
    slab_bound(run, timestep).follows(key) == (key.1 < timestep)
      and slab_bound(run, timestep).covers(key) == (key.1 == timestep)
  }
}

pub fn chunks(state: State, run: Str, range: Range, limit: Int) -> List<ChunkKey> {
  claim every key in result { key.0 == run and range.has(key.1) } by {
    chunk_order(run, range.from, key)
    chunk_order(run, range.last(), key)
  }

  claim every key: ChunkKey {
    if limit > 0 and result.is_empty() and key.0 == run and range.has(key.1) {
      state.chunks.row(key) is none
    }
  } by {
    chunk_order(run, range.from, key)
    chunk_order(run, range.last(), key)
  }

  rows = state.chunks.all().under(run)
  rows.from(chunk_bound(run, range.from))
    .through(chunk_bound(run, range.last()))
    .limit(limit)
    .keys()
}

fn chunk_bound(run: Str, timestep: Int) -> store.Prefix<ChunkKey> { (run, timestep) }

proof fn chunk_order(run: Str, timestep: Int, key: ChunkKey) {
  claim if key.0 == run {
    chunk_bound(run, timestep).follows(key) == (key.1 < timestep)
      and chunk_bound(run, timestep).covers(key) == (key.1 == timestep)
  }
}

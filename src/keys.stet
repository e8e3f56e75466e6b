// Names the parts of the store's keys. Those are tuples, since only a tuple's first parts can pick
// out a range of rows. Claims use these functions too, so each has a claim that pins it down.
import ./state { ChunkKey, ChunkName, ChunkStart, SlabKey, TimestepKey }

pub fn run_of(chunk: ChunkKey) -> Str {
  claim result == chunk.0

  (run, _, _, _) = chunk
  run
}

pub fn timestep_of(chunk: ChunkKey) -> TimestepKey {
  claim result == (chunk.0, chunk.1)

  (run, timestep, _, _) = chunk
  (run, timestep)
}

pub fn slab_of(chunk: ChunkKey) -> SlabKey {
  claim result == (chunk.0, chunk.1, chunk.2)

  (run, timestep, rank, _) = chunk
  (run, timestep, rank)
}

pub fn name_of(chunk: ChunkKey) -> ChunkName {
  claim result.rank == chunk.2 and result.number == chunk.3

  (_, _, rank, number) = chunk
  ChunkName { rank, number }
}

pub fn timestep_of_slab(slab: SlabKey) -> TimestepKey {
  claim result == (slab.0, slab.1)

  (run, timestep, _) = slab
  (run, timestep)
}

pub fn slab_in(key: TimestepKey, rank: Int) -> SlabKey {
  claim result == (key.0, key.1, rank)

  (run, timestep) = key
  (run, timestep, rank)
}

pub fn chunk_starting_at(slab: SlabKey, offset: Int) -> ChunkStart {
  claim result == (slab.0, slab.1, slab.2, offset)

  (run, timestep, rank) = slab
  (run, timestep, rank, offset)
}

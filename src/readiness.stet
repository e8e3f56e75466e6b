// What ties a timestep's count of complete slabs to its ranks. None of this runs. `State.rules` has
// the proof that every change keeps it true.
import ./state { State, Timestep, TimestepKey, max_ranks }

pub spec fn is_complete(state: State, key: TimestepKey, rank: Int) -> Bool {
  state.slabs.row((key.0, key.1, rank)) is some(slab) and slab.is_complete()
}

pub spec fn are_all_complete(state: State, key: TimestepKey, rank_count: Int) -> Bool {
  every rank in 0..rank_count { is_complete(state, key, rank) }
}

// The timestep has no slab but those of its ranks.
pub spec fn has_only_ranks(state: State, key: TimestepKey, rank_count: Int) -> Bool {
  every rank: Int {
    state.slabs.row((key.0, key.1, rank)) is none or 0 <= rank < rank_count
  }
}

// A timestep waits just as long as some slab isn't complete, and has no file until then.
pub spec fn is_in_step(state: State, key: TimestepKey, timestep: Timestep) -> Bool {
  (timestep.assembly is :waiting) == not are_all_complete(state, key, timestep.rank_count)
    and (timestep.assembly is not :waiting or timestep.file is none)
}

pub spec fn is_valid(state: State) -> Bool {
  every key: TimestepKey {
    state.is_hidden(key) or match state.timesteps.row(key) {
      none => has_only_ranks(state, key, 0)
      some(step) => state.runs.row(key.0) is not none
        and has_only_ranks(state, key, step.rank_count)
        and is_in_step(state, key, step)
    }
  }
}

pub proof fn new_state_is_valid() { claim is_valid(State {}) }

// The store's index counts just the ranks whose slabs are complete.
pub proof fn count_is_exact(state: State, key: TimestepKey, rank_count: Int) {
  require 0 <= rank_count <= max_ranks and has_only_ranks(state, key, rank_count)
  claim state.complete_slab_count(key)
    == range_list(0, rank_count).count(rank => is_complete(state, key, rank))
  claim state.complete_slab_count(key) <= rank_count
  claim (state.complete_slab_count(key) == rank_count) == are_all_complete(state, key, rank_count)

  // The index's rows and the complete ranks pair off, so neither outnumbers the other.
  spec counted = state.slabs.rows_with(it => it.complete, key).keys()
  spec ranks = range_list(0, rank_count).filter(rank => is_complete(state, key, rank))
  prove ranks.all_distinct(rank => rank) by { filtered_ranks_differ(state, key, rank_count) }
  prove every slab in counted {
    slab.0 == key.0 and slab.1 == key.1 and is_complete(state, key, slab.2)
  }

  prove every rank in ranks { counted.has((key.0, key.1, rank)) } by {
    prove 0 <= rank < rank_count and is_complete(state, key, rank)
    prove state.slabs.rows_with(it => it.complete, key).has((key.0, key.1, rank))
  }

  prove counted.all_distinct(slab => slab)
  prove counted.all_distinct(slab => slab.2)
  prove every slab in counted { ranks.has(slab.2) } by {
    prove 0 <= slab.2 < rank_count
    prove range_list(0, rank_count)[slab.2] == slab.2
  }

  pigeonhole(counted, slab => slab.2, ranks)
  pigeonhole(ranks, rank => (key.0, key.1, rank), counted)
}

proof fn filtered_ranks_differ(state: State, key: TimestepKey, rank_count: Int) {
  require 0 <= rank_count <= max_ranks
  claim range_list(0, rank_count)
    .filter(rank => is_complete(state, key, rank))
    .all_distinct(rank => rank)
}

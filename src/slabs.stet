// Decides what to accept from a rank, and records it.
import error
import ./coverage { Coverage }
import ./state { RankCount, SlabKey, SlabSize, State, Timestep }

// The two ways to acknowledge what a rank sent.
pub table Receipt | status: u16 {
  recorded        | 201
  repeated        | 200
}

// A case's name is the code that the rank is sent.
pub table Refusal   | status: u16 | reason: Literal {
  rank_out_of_range | 400         | "the rank has to be less than the number of ranks"
  different_ranks   | 409         | "the timestep was declared with another number of ranks"
  different_size    | 409         | "the slab was declared with another size"
}

pub fn Refusal.error(self) -> error.Error { error.new(@status, "{@reason}", code: "{self}") }

// Records a slab's size. The first slab of a timestep also fixes how many ranks that has.
pub fn declare(edit state: State, key: SlabKey, rank_count: RankCount, size: SlabSize) -> Receipt {
  (run, number, rank) = key
  if rank >= rank_count { fail Refusal.rank_out_of_range }

  timestep = state.timesteps.get((run, number))
  if timestep is some(known) and known.rank_count != rank_count { fail Refusal.different_ranks }
  if state.slabs.get(key) is some(slab) {
    if slab.size != size { fail Refusal.different_size }
    return :repeated
  }

  if timestep is none {
    state.timesteps.insert((run, number), Timestep { rank_count })
  }

  state.slabs.insert(key, Coverage(size))
  :recorded
}

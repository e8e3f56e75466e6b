// Says which attempt at a run each timestep belongs to.
import json { Json }

pub type TimestepNumber = Int where 0 <= it
pub type Attempt = Int where 1 <= it

// The timesteps that a rewind takes back. With no `through`, that's all from `from` on.
pub data Range is Json { from: TimestepNumber, through: TimestepNumber? = none }
  where from <= (through else from), "`through` can't be before `from`"

pub fn Range.last(self) -> Int { @through else Int.max_value() }

pub fn Range.has(self, timestep: Int) -> Bool {
  claim result == (timestep >= @from and not (@through is some(last) and timestep > last))

  @from <= timestep <= @last()
}

// A run's first rewind began attempt 2, its second began attempt 3, and so on.
pub fn owner(rewinds: [Range], timestep: Int) -> Attempt {
  // That attempt's range holds it, unless it's attempt 1, and no later attempt's does.
  claim result == 1 or (result - 2 < rewinds.size and rewinds[result - 2].has(timestep))
  claim every at in result - 1..rewinds.size { not rewinds[at].has(timestep) }

  if rewinds.find_last_where(range => range.has(timestep)) is some(at) { at + 2 } else { 1 }
}

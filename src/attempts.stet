// Numbers a run's attempts, and says which one each timestep belongs to. A run stores only its list
// of rewinds, of which the first began attempt 2, the second began attempt 3, and so on.
import json { Json }

pub type TimestepNumber = Int where 0 <= it
pub type Attempt = Int where 1 <= it

// The timesteps that a rewind takes back. With no `through`, that's all from `from` on.
pub data Range is Json { from: TimestepNumber, through: TimestepNumber? = none }
  where from <= (through else from), "`through` can't be before `from`"

pub fn Range.last(self) -> Int { @through else Int.max_value() }

pub fn Range.has(self, timestep: Int) -> Bool {
  claim result == (timestep >= @from and not (@through is some(last) and timestep > last))

  @from <= timestep <= @last()
}

const attempt_of_first_rewind = 2

pub fn latest(rewinds: [Range]) -> Attempt { rewinds.size + 1 }

// What was taken back when this attempt began. It's none for attempt 1, or one that hasn't begun.
pub fn range_of(rewinds: [Range], attempt: Int) -> Range? {
  if attempt < attempt_of_first_rewind { return none }
  rewinds.get(attempt - attempt_of_first_rewind)
}

pub fn owner(rewinds: [Range], timestep: Int) -> Attempt {
  // That attempt's range holds it, unless it's attempt 1, and no later attempt's does.
  claim result == 1 or (result - 2 < rewinds.size and rewinds[result - 2].has(timestep))
  claim every at in result - 1..rewinds.size { not rewinds[at].has(timestep) }

  place = rewinds.find_last_where(range => range.has(timestep)) else return 1
  attempt_of_first_rewind + place
}

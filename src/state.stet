// The stored data. state_rules.stet has the rules that every change to it has to pass.
import json { Json }
import server/saved_state { Tx }
import server/store
import ./attempts { Attempt, Range }
import ./coverage { Coverage, Span }
import ./readiness
import ./state_rules
import ./tiling

pub const max_ranks = 65_536
pub const max_slab_bytes = 1 << 40

// Ranks are late once their timestep has waited this long since its first declaration.
pub const late_after = 1m

const run_name_characters =
  ascii_set_where(c => c is 'a'..='z' | 'A'..='Z' | '0'..='9' | '-' | '_' | '.')

pub type RunName = Text where 1 <= it.size <= 100 and it.skip(0, run_name_characters) == it.size
pub type Rank = Int where 0 <= it < max_ranks
pub type RankCount = Int where 1 <= it <= max_ranks
pub type SlabSize = Int where 0 <= it <= max_slab_bytes

// keys.stet makes one kind of key from another.
pub type TimestepKey = (Text, Int)         // run, timestep
pub type SlabKey = (Text, Int, Int)        // run, timestep, rank
pub type ChunkKey = (Text, Int, Int, Int)  // run, timestep, rank, chunk number

// Finds a chunk by where it is in its slab, and not by its number.
pub type ChunkStart = (Text, Int, Int, Int)  // run, timestep, rank, offset

pub data Run {
  folder_id: Text,  // where its chunks are, which a later run of the same name doesn't share
  purge_at: Moment? = none,  // once a purge has been asked for, when its next step is due
  rewinds: List<Range> = [],  // what attempt 2 took back, then attempt 3, and so on
  rewind_at: Moment? = none,  // until the last of those has no rows left, when its next step is due
}

// When the next step of a purge or a rewind is due. It should follow at once, but `jobs.when_due`
// saves nothing of a step that leaves its row's time as it was.
pub fn next_step_at(due: Moment) -> Moment { due + 1ms }

// The timesteps that were taken back, while a rewind is removing their rows.
pub fn Run.rewinding(self) -> Range? {
  if @rewind_at is none { none } else { @rewinds.last() }
}

// The next byte to assemble is at `offset` in the slab of `rank`, and goes at `written` in the
// file.
pub data Position { rank: Size = 0, offset: Size = 0, written: Size = 0 }

pub data ChunkName is Json { rank: Int, number: Int }

// A running assembly's file is synced up to its position.
pub data Assembly =
  | waiting
  | running(file_id: Text, position: Position)
  | finished
  | failed(damaged: ChunkName)

pub data AssembledFile { id: Text, size: Size }

pub data Timestep {
  rank_count: RankCount,
  begun_at: Moment,
  report_at: Moment,  // when to log its late ranks next, if it's still waiting
  assembly: Assembly = :waiting,
  file: AssembledFile? = none,
  // A chunk that the running assembly has found damaged once, and is to read again. A repeat may
  // have mended it meanwhile, so it only fails on a suspect, and a repeat clears that.
  suspect: ChunkName? = none,
}

// Whether its assembly has found this chunk damaged, and has heard of no repeat of it since.
pub fn Timestep.blames(self, chunk: ChunkName) -> Bool {
  @suspect == chunk or @assembly == :failed(chunk)
}

pub fn Timestep.unfinished_file_id(self) -> Text? {
  if @assembly is :running(file_id, _) { file_id } else { none }
}

pub data Chunk { span: Span, sha256: Text }

pub type Chunks = store.Table<ChunkKey, Chunk, store.InMemory, ChunkIndexes>

pub type State {
  pub runs: store.Table<Text, Run, store.InMemory, RunIndexes> = store.Table(),
  pub timesteps: store.Table<TimestepKey, Timestep, store.InMemory, TimestepIndexes> =
    store.Table(),
  pub slabs: store.Table<SlabKey, Coverage, store.InMemory, SlabIndexes> = store.Table(),
  pub chunks: Chunks = store.Table(),
  // When a run of each name was last purged. A later one has other files at the same addresses.
  pub purged_names: store.Table<Text, Moment> = store.Table(),
}

pub State is store.Tables

pub const database = saved_state.Database<State>.new()

pub data RewindStep {}
pub data RunIndexes { purges: store.Due, rewinds: store.Due<RewindStep>, folder: store.Index<Text> }

RunIndexes is store.Indexes<Text, Run> {
  fn add_keys(edit self, _name: Text, run: Run) {
    @purges.add(run.purge_at)
    @rewinds.add(run.rewind_at)

    // Uploads wait for a rewind, so it has to stay due if the clock is set back. A time in the past
    // may take a second to be noticed, so this one can't replace the one above.
    @rewinds.add(run.rewind_at.map(at => at - 24h))
    @folder.add_unique(run.folder_id)  // so that a purge can't remove another run's chunks
  }
}

pub data TimestepIndexes {
  unfinished: store.Index<TimestepKey>,
  reports: store.Due,
  with_file: store.Index<TimestepKey>,
}

TimestepIndexes is store.Indexes<TimestepKey, Timestep> {
  fn add_keys(edit self, key: TimestepKey, timestep: Timestep) {
    if timestep.assembly is not :finished { @unfinished.add(key) }
    if timestep.assembly is :waiting { @reports.add(timestep.report_at) }
    if timestep.file is not none { @with_file.add(key) }
  }
}

pub data SlabIndexes { complete: store.Index<TimestepKey> }

SlabIndexes is store.Indexes<SlabKey, Coverage> {
  fn add_keys(edit self, key: SlabKey, slab: Coverage) {
    if slab.is_complete() { @complete.add((key.0, key.1)) }
  }
}

pub data ChunkIndexes { start: store.Index<ChunkStart> }

pub ChunkIndexes is store.Indexes<ChunkKey, Chunk> {
  fn add_keys(edit self, key: ChunkKey, chunk: Chunk) {
    (run, timestep, rank, _number) = key
    @start.add_unique((run, timestep, rank, chunk.span.start))
  }
}

pub fn State.is_purging(self, run: Str) -> Bool { @runs.get(run)?.purge_at is not none }

pub fn State.is_rewinding(self, key: TimestepKey) -> Bool {
  @runs.get(key.0)?.rewinding()?.has(key.1) == true
}

// Whether a purge or a rewind is removing this timestep's rows.
pub fn State.is_hidden(self, key: TimestepKey) -> Bool { @is_purging(key.0) or @is_rewinding(key) }

pub fn State.attempt(self, key: TimestepKey) -> Attempt {
  run = @runs.get(key.0) else return 1
  attempts.owner(run.rewinds, key.1)
}

// A purge or a rewind takes several changes, so read through this, which hides what one has yet to
// remove.
pub fn State.timestep(self, key: TimestepKey) -> Timestep? {
  if @is_hidden(key) { none } else { @timesteps.get(key) }
}

pub fn State.complete_slab_count(self, key: TimestepKey) -> Int {
  @slabs.count_by(it => it.complete, key)
}

// Whether every slab is complete.
pub fn State.is_ready(self, key: TimestepKey, rank_count: RankCount) -> Bool {
  claim if readiness.has_only_ranks(self, key, rank_count) {
    result == readiness.are_all_complete(self, key, rank_count)
  } by {
    readiness.count_is_exact(self, key, rank_count)
  }

  @complete_slab_count(key) == rank_count
}

pub fn State.declared_bytes(self, key: TimestepKey) -> Int {
  @slabs.all().under(key).map(row => row.value().size).sum()
}

pub State is saved_state.Stored {
  keeps_jobs = true

  fn rules(before: State, after: State, edit tx: Tx) {
    state_rules.check_runs(before, after, edit tx)
    state_rules.check_rewinds(before, after, edit tx)
    state_rules.check_uploads(before, after, edit tx)
    state_rules.check_assemblies(before, after, edit tx)

    // These are about every row, so they're only proved, and never run.
    if not tx.skips_proof {
      proved require if tiling.is_valid(before) { tiling.is_valid(after) }
      proved require if tiling.is_valid(before) and readiness.is_valid(before) {
        readiness.is_valid(after)
      }

      proved require state_rules.keeps_attempts_apart(before, after)
    }
  }
}

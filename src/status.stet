// Says how far each timestep has got, and which ranks it's waiting for.
import error
import format
import json { Json }
import server/http { Anyone, Request }
import server/verbs { Verbs }
import ./attempts { TimestepNumber }
import ./coverage { Span }
import ./latest
import ./readiness
import ./slabs
import ./state { ChunkName, Rank, RankCount, RunName, State, Timestep, TimestepKey, database }

pub fn add_routes(edit router: http.Router<Text>) {
  router.read("GET /runs/:run/timesteps/:timestep", show_timestep)
  router.read("GET /runs/:run/timesteps/:timestep/slabs/:rank", show_slab)
  router.read("GET /runs/:run/latest", show_latest)
}

// A missing rank hasn't declared its slab. An incomplete one has, but hasn't sent all of it.
pub data Awaited { missing: List<Int>, incomplete: List<Int> }

pub fn awaited_ranks(state: State, key: TimestepKey, rank_count: RankCount) -> Awaited {
  claim every rank: Int {
    result.missing.has(rank)
      == (0 <= rank < rank_count and state.slabs.row((key.0, key.1, rank)) is none)
  }

  claim every rank: Int {
    result.incomplete.has(rank)
      == (0 <= rank < rank_count
        and state.slabs.row((key.0, key.1, rank)) is some(slab)
        and not slab.is_complete())
  }

  // Each list is in order, and names a rank once.
  claim every i in 1..result.missing.size { result.missing[i - 1] < result.missing[i] }
  claim every i in 1..result.incomplete.size { result.incomplete[i - 1] < result.incomplete[i] }

  // The count that starts an assembly, and guards its file, is of just the ranks in neither list.
  claim if readiness.is_valid(state) and state.timestep(key)?.rank_count == rank_count {
    state.complete_slab_count(key) + result.missing.size + result.incomplete.size == rank_count
  } by {
    readiness.count_is_exact(state, key, rank_count)
  }

  var missing = List<Int>(), incomplete = List<Int>()
  for rank in 0..rank_count {
    invariant missing.size
        + incomplete.size
        + range_list(0, rank).count(earlier => readiness.is_complete(state, key, earlier))
      == rank

    match state.slabs.get((key.0, key.1, rank)) {
      none => missing.push(rank)
      some(slab) => if not slab.is_complete() { incomplete.push(rank) }
    }
  }

  Awaited { missing, incomplete }
}

type Stage = waiting | assembling | assembled | failed

fn stage_of(timestep: Timestep) -> Stage {
  match timestep.assembly {
    :waiting => :waiting
    :running(_, _) => :assembling
    :finished => :assembled
    :failed(_) => :failed
  }
}

data TimestepView is Json {
  status: Stage,
  attempt: Int,
  file_bytes: Int?,
  damaged_chunk: ChunkName?,
  ranks: Int,
  missing_ranks: List<Int>,
  incomplete_ranks: List<Int>,
}

fn show_timestep(
  _: Anyone,
  request: Request,
  run: RunName,
  timestep: TimestepNumber,
) -> TimestepView {
  database.read(request, state => view_of(state, (run, timestep)))
}

fn view_of(state: State, key: TimestepKey) -> TimestepView {
  found = error.found(state.timestep(key))
  awaited = awaited_ranks(state, key, found.rank_count)
  TimestepView {
    status: stage_of(found),
    attempt: state.attempt(key),
    file_bytes: found.file?.size,
    damaged_chunk: if found.assembly is :failed(chunk) { chunk } else { none },
    ranks: found.rank_count,
    missing_ranks: awaited.missing,
    incomplete_ranks: awaited.incomplete,
  }
}

data LatestView is Json { timestep: Int, view: format.Flat<TimestepView> }

fn show_latest(_: Anyone, request: Request, run: RunName) -> LatestView {
  database.read(request, state => {
    key = latest.find(state, run)
    LatestView { timestep: key.1, view: format.Flat(view_of(state, key)) }
  })
}

data SlabView is Json { size: Int, gaps: List<Span> }

fn show_slab(
  _: Anyone,
  request: Request,
  run: RunName,
  timestep: TimestepNumber,
  rank: Rank,
) -> SlabView {
  database.read(request, state => {
    if state.is_hidden((run, timestep)) { fail error.not_found() }
    slab = error.found(state.slabs.get((run, timestep, rank)))
    SlabView { size: slab.size, gaps: slabs.gaps(state, (run, timestep, rank), slab.size) }
  })
}

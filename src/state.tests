// Each test breaks a rule in state_rules.stet on purpose, so that it's noticed if one is weakened.
import ./slabs { Upload }

// One timestep has two ranks. The first has sent its 2 bytes, and the second has declared
// `last_size`.
fn sample(last_size: SlabSize = 0) -> State {
  var state = State {}
  _ = slabs.declare(edit state, ("cmip", 0, 0), 2, 2, Moment.epoch(), "id")
  _ = slabs.declare(edit state, ("cmip", 0, 1), 2, last_size, Moment.epoch(), "id")
  _ = slabs.add_chunk(edit state, ("cmip", 0, 0, 0), Upload { offset: 0, size: 2, sha256: "ab" })
  state
}

fn allows(before: State, user: Str = "", change: fn(edit State)) -> Bool {
  var after = copy before, tx = saved_state.fake_tx(user, Moment.epoch())
  change(edit after)
  saved_state.run_rules(before, after, edit tx)
  tx.broken_rule is none
}

fn begin_purge(edit state: State, run: Str) {
  state.runs.put(run, Run { folder_id: "id", purge_at: Moment.epoch() })
}

test "only an operator can begin a purge" {
  expect allows(sample(), "olga", state => begin_purge(edit state, "cmip"))
  expect not allows(sample(), state => begin_purge(edit state, "cmip"))
}

test "nobody can move a run's chunks to another folder, or remove a run without a purge" {
  user = each("", "olga")
  expect not allows(sample(), user, state => state.runs.put("cmip", Run { folder_id: "other" }))
  expect not allows(sample(), user, state => state.runs.remove("cmip"))

  var empty = State {}
  empty.runs.insert("cmip", Run { folder_id: "id" })
  expect not allows(empty, user, state => state.runs.remove("cmip"))
}

test "two runs can't share a folder" {
  expect sample().runs.has_conflict("cmip2", Run { folder_id: "id" })
  expect not sample().runs.has_conflict("cmip2", Run { folder_id: "other" })
}

test "a purge can't be called off, or end while its run has rows" {
  var before = sample()
  begin_purge(edit before, "cmip")
  user = each("", "olga")
  expect not allows(before, user, state => state.runs.put("cmip", Run { folder_id: "id" }))

  left = each("chunks", "slabs", "timesteps", "nothing")
  is_allowed = allows(before, user, state => {
    if left != "chunks" { state.chunks.clear() }
    if left != "slabs" { state.slabs.clear() }
    if left != "timesteps" { state.timesteps.clear() }
    state.runs.remove("cmip")
    state.purged_names.put("cmip", Moment.epoch())
  })

  expect is_allowed == (left == "nothing")
}

test "a purged run's name is never forgotten" {
  var before = State {}
  begin_purge(edit before, "cmip")
  expect not allows(before, state => state.runs.remove("cmip"))

  before.purged_names.put("cmip", Moment.epoch())
  expect allows(before, state => state.runs.remove("cmip"))
  expect not allows(before, state => state.purged_names.remove("cmip"))
}

test "a purge may remove what its own run's ranks sent, and not another run's" {
  var before = sample()
  purged = each("cmip", "other")
  begin_purge(edit before, purged)
  may_remove = purged == "cmip"
  expect allows(before, state => state.chunks.remove(("cmip", 0, 0, 0))) == may_remove
  expect allows(before, state => state.slabs.remove(("cmip", 0, 0))) == may_remove
  expect allows(before, state => state.timesteps.remove(("cmip", 0))) == may_remove
}

test "a chunk and a declared size can't be replaced" {
  other = Chunk { span: Span { start: 0, end: 2 }, sha256: "xy" }
  expect not allows(sample(), state => state.chunks.put(("cmip", 0, 0, 0), other))
  expect not allows(sample(), state => state.slabs.put(("cmip", 0, 1), Coverage { size: 1 }))
}

fn set_assembly(edit state: State, take assembly: Assembly, take file: AssembledFile? = none) {
  found = state.timesteps.get(("cmip", 0)) else panic("the sample has it")
  state.timesteps.put(("cmip", 0), Timestep { ..found, assembly, file })
}

fn assembling(take state: State) -> State {
  set_assembly(edit state, :running("file", Position {}))
  state
}

fn may_publish(take before: State, size: Size) -> Bool {
  allows(assembling(before), state => {
    set_assembly(edit state, :finished, AssembledFile { id: "file", size })
  })
}

test "a file needs every slab to be complete, and their whole length" {
  expect may_publish(sample(), 2) and not may_publish(sample(), 1) and not may_publish(sample(), 3)
  expect not may_publish(sample(last_size: 1), 3)
}

test "a new file can't take over another's progress" {
  before = assembling(sample())
  further = Position { rank: 1, written: 2 }
  expect allows(before, state => set_assembly(edit state, :running("file", further)))
  expect allows(before, state => set_assembly(edit state, :running("new", Position {})))
  expect not allows(before, state => set_assembly(edit state, :running("new", further)))
  expect not allows(sample(), state => set_assembly(edit state, :running("new", further)))
}

test "a file is published only by its own assembly, and stays through a re-run" {
  file = AssembledFile { id: "file", size: 2 }
  other = AssembledFile { id: "other", size: 2 }
  var state = assembling(sample())
  expect not allows(sample(), after => set_assembly(edit after, :finished, file))
  expect not allows(state, after => set_assembly(edit after, :finished, other))
  expect not allows(state, after => set_assembly(edit after, :running("file", Position {}), file))

  set_assembly(edit state, :finished, file)
  expect allows(state, after => set_assembly(edit after, :running("new", Position {}), file))
  expect not allows(state, after => set_assembly(edit after, :running("new", Position {})))
}

test "an assembly fails only on the chunk that it suspects" {
  chunk = ChunkName { rank: 0, number: 0 }
  suspect = each(none, some(chunk), some(ChunkName { rank: 0, number: 1 }))
  var before = assembling(sample())
  _ = before.timesteps.update(("cmip", 0), timestep => { timestep.suspect = suspect })
  expect allows(before, state => set_assembly(edit state, :failed(chunk))) == (suspect == chunk)
}

fn set_rewinds(edit state: State, take rewinds: List<Range>, is_under_way: Bool) {
  rewind_at = if is_under_way { some(Moment.epoch()) } else { none }
  state.runs.put("cmip", Run { folder_id: "id", rewinds, rewind_at })
}

const everything = Range { from: 0 }
const later = Range { from: 1 }

test "only an operator can begin a rewind" {
  expect allows(sample(), "olga", state => set_rewinds(edit state, [everything], true))
  expect not allows(sample(), state => set_rewinds(edit state, [everything], true))
}

test "an attempt is never changed, and its range is hidden once, when it begins" {
  var before = sample()
  is_under_way = each(false, true)
  set_rewinds(edit before, [later], is_under_way)
  for rewinds in [[everything], [everything, later], [later, later, later], List<Range>()] {
    expect not allows(before, "olga", state => set_rewinds(edit state, rewinds, each(false, true)))
  }

  expect not allows(before, "olga", state => set_rewinds(edit state, [later, everything], false))
  expect allows(before, "olga", state => set_rewinds(edit state, [later], true)) == is_under_way
  expect allows(before, "olga", state => set_rewinds(edit state, [later, everything], true))
    == not is_under_way
  expect not allows(State {}, "olga", state => set_rewinds(edit state, [later], is_under_way))
}

test "a rewind can't end while its range has rows" {
  var before = sample()
  set_rewinds(edit before, [each(everything, Range { from: 0, through: 0 })], true)
  left = each("chunks", "slabs", "timesteps", "nothing")
  is_allowed = allows(before, state => {
    if left != "chunks" { state.chunks.clear() }
    if left != "slabs" { state.slabs.clear() }
    if left != "timesteps" { state.timesteps.clear() }
    _ = state.runs.update("cmip", run => { run.rewind_at = none })
  })

  expect is_allowed == (left == "nothing")
}

test "a rewind removes only what's in its range, and only while it's under way" {
  var before = sample()
  (range, is_under_way) = (each(everything, later), each(false, true))
  set_rewinds(edit before, [everything, range], is_under_way)
  may_remove = range == everything and is_under_way
  expect allows(before, state => state.chunks.remove(("cmip", 0, 0, 0))) == may_remove
  expect allows(before, state => state.slabs.remove(("cmip", 0, 0))) == may_remove
  expect allows(before, state => state.timesteps.remove(("cmip", 0))) == may_remove
}

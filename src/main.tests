// Compares the whole server with a plain model, which keeps each slab as a list of its bytes.
import json
import server/scenarios { anonymous, becomes_true, kill, power_loss, start, wait }
import ./fake_ranks { FakeRank }
import ./scenes { operator, with_server }

with scenarios

// There are few of each, so that steps often repeat, overlap or contradict each other.
type RunName = cmip | cmip2
type Small = Int where 0 <= it <= 2
type Content = a | b | cd | ef

type Step =
  | declare(run: RunName, rank: Small, has_three_ranks: Bool, size: Small)
  | send(run: RunName, rank: Small, number: Small, offset: Small, content: Content)
  | finish(run: RunName, rank: Small)
  | rerun(RunName)
  | purge(RunName)
  | restart(loses_power: Bool)

type Steps = List<Step> where it.size <= 20

data PlainSlab { bytes: List<u8?>, chunks: Map<Int, (Int, Text)> = Map() }

fn PlainSlab.is_complete(self) -> Bool { not @bytes.has(none) }

// A run with one timestep. It has no ranks until one declares its slab.
data PlainRun { name: Text, slabs: List<PlainSlab?> = [] }

fn PlainRun.path(self) -> Text { "/runs/{@name}/timesteps/0" }

fn PlainRun.is_complete(self) -> Bool { @slabs.all(slab => slab?.is_complete() == true) }

// This and `send` return the status that the server should give.
fn PlainRun.declare(edit self, rank: Int, rank_count: Int, size: Int) -> Int {
  if rank >= rank_count { return 400 }
  if @slabs.is_empty() { @slabs = List.filled(rank_count, none) }
  if @slabs.size != rank_count { return 409 }
  if @slabs[rank] is some(slab) {
    return if slab.bytes.size == size { 200 } else { 409 }
  }

  @slabs[rank] = PlainSlab { bytes: List.filled(size, none) }
  201
}

fn PlainRun.send(edit self, rank: Int, number: Int, offset: Int, content: Str) -> Int {
  if rank >= @slabs.size { return 404 }
  edit slab = @slabs[rank] else return 404
  if slab.chunks.get(number) is some(first) {
    return if first.0 == offset and first.1 == content { 200 } else { 409 }
  }

  end = offset + content.size
  if end > slab.bytes.size or slab.bytes[offset..end].any(byte => byte is not none) { return 409 }
  for at, byte in content.bytes { slab.bytes[offset + at] = byte }
  slab.chunks[number] = (offset, content)
  201
}

fn declare_in_both(edit run: PlainRun, rank: Int, rank_count: Int, size: Int) {
  reply = FakeRank { rank, of: rank_count, run: run.name }.declare(size)
  expect reply.status() == run.declare(rank, rank_count, size)
}

fn send_in_both(edit run: PlainRun, rank: Int, number: Int, offset: Int, content: Str) {
  reply = FakeRank { rank, of: 0, run: run.name }.send(number, offset, content)
  expect reply.status() == run.send(rank, number, offset, content)
}

// Sends what a slab still lacks, from its last byte to its first.
fn finish_in_both(edit run: PlainRun, rank: Int) {
  declare_in_both(edit run, rank, max(run.slabs.size, 2), 2)
  if rank >= run.slabs.size { return }
  slab = copy run.slabs[rank] else panic("it has just been declared")
  for offset, byte in reverse slab.bytes {
    if byte is none {
      send_in_both(edit run, rank, 9 - offset, offset, "{rank * 3 + offset}")
    }
  }
}

fn take_step(edit runs: [PlainRun], step: Step) {
  match step {
    :declare(name, rank, has_three_ranks, size) =>
      declare_in_both(edit runs[Int(name)], rank, if has_three_ranks { 3 } else { 2 }, size)
    :send(name, rank, number, offset, content) =>
      send_in_both(edit runs[Int(name)], rank, number, offset, content.name)
    :finish(name, rank) => finish_in_both(edit runs[Int(name)], rank)
    :rerun(name) => {
      run = runs[Int(name)]
      expected = if run.slabs.is_empty() { 404 } else if run.is_complete() { 202 } else { 409 }
      expect operator().post("{run.path()}/assembly", "").status() == expected
    }
    :purge(name) => {
      edit run = runs[Int(name)]
      expected = if run.slabs.is_empty() { 404 } else { 202 }
      expect operator().delete("/runs/{run.name}").status() == expected
      run.slabs.clear()
      wait(1s)
    }
    :restart(loses_power) => {
      if loses_power { power_loss() } else { kill() }
      start([])
    }
  }
}

fn expect_served(run: PlainRun) {
  view = anonymous().get(run.path())
  if run.slabs.is_empty() {
    expect view.status() == 404 and anonymous().get("{run.path()}/file").status() == 404
    return
  }

  var missing = List<Int>(), incomplete = List<Int>(), joined = List<u8>()
  for rank, slab in run.slabs {
    if slab is none { missing.push(rank) }
    if slab?.is_complete() == false { incomplete.push(rank) }
    if slab is some(declared) { joined += declared.bytes.filter_map(byte => byte) }
  }

  expect view.json_at("missing_ranks") == json.encode(missing)
  expect view.json_at("incomplete_ranks") == json.encode(incomplete)
  if run.is_complete() {
    expect becomes_true(1m, () => anonymous().get(run.path()).text_at("status") == "assembled")
    file = anonymous().get("{run.path()}/file")
    expect file.status() == 200 and file.bytes() == joined
  } else {
    expect view.text_at("status") == "waiting"
    expect anonymous().get("{run.path()}/file").status() == 409
  }
}

test "the server agrees with a plain list of each slab's bytes" (steps: Steps, batch_bytes: Small) {
  set_time_limit(120s)
  with_server(batch_bytes: 1 + 2 * batch_bytes, () => {
    var runs = RunName.all.map(run => PlainRun { name: run.name })
    for step in steps {
      take_step(edit runs, step)
      for run in runs { expect_served(run) }
    }

    // Few lists of steps complete a timestep, so this completes whatever they left.
    for edit run in runs {
      for rank in reverse 0..3 { finish_in_both(edit run, rank) }
      expect run.is_complete()
      expect_served(run)
    }
  })
}

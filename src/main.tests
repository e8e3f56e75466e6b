// Compares the whole server with a plain model, which keeps each slab as a list of its bytes.
import json
import server/scenarios {
  anonymous, checkpoint, kill, power_loss, read_file, start, start_command, wait,
}
import ./fake_ranks { FakeRank }
import ./scenes {
  Damage, ask_to_purge, ask_to_rerun, ask_to_rewind, file_of, fill, latest_status, operator_token,
  reaches, status_of, with_server,
}

with scenarios

// There are few of each, so that steps often repeat, overlap or contradict each other.
type RunName = cmip | cmip2
type Small = Int where 0 <= it <= 2
type Pick = Int where 0 <= it <= 3  // one of a run's chunks
type Content = a | b | cd | ef

type Step =
  | declare(run: RunName, rank: Small, has_three_ranks: Bool, size: Small)
  | send(run: RunName, rank: Small, number: Small, offset: Small, content: Content)
  | finish(run: RunName, rank: Small)
  | damage(run: RunName, pick: Pick, kind: Damage)
  | resend(run: RunName, pick: Pick)
  | rerun(RunName)
  | purge(RunName)
  | rewind(run: RunName, from: Small)
  | restart(loses_power: Bool)

type Steps = List<Step> where it.size <= 20

data PlainSlab { bytes: List<u8?>, chunks: Map<Int, (Int, Text)> = Map() }

fn PlainSlab.is_complete(self) -> Bool { not @bytes.has(none) }

data PlainChunk { rank: Int, number: Int, offset: Int, content: Text }

// A run with one timestep. It has no ranks until one declares its slab.
data PlainRun {
  name: Text,
  slabs: List<PlainSlab?> = [],
  damaged: List<PlainChunk> = [],
  failed_on: PlainChunk? = none,
  has_file: Bool = false,
  is_begun: Bool = false,
  latest_attempt: Int = 1,
  attempt: Int = 1,  // its timestep's
}

fn PlainRun.sender(self, rank: Int, rank_count: Int = 0) -> FakeRank {
  FakeRank { rank, of: rank_count, run: @name, attempt: @attempt }
}

fn PlainRun.is_complete(self) -> Bool { @slabs.all(slab => slab?.is_complete() == true) }

// They're in the order of the assembled file.
fn PlainRun.chunks(self) -> List<PlainChunk> {
  var chunks = List<PlainChunk>()
  for rank, slab in @slabs {
    declared = slab else continue
    for number, sent in declared.chunks {
      chunks.push(PlainChunk { rank, number, offset: sent.0, content: sent.1 })
    }
  }

  chunks.sorted_by(chunk => (chunk.rank, chunk.offset))
}

fn PlainRun.pick(self, pick: Int) -> PlainChunk? {
  chunks = @chunks()
  if chunks.is_empty() { none } else { chunks[pick % chunks.size] }
}

fn PlainRun.assemble_if_complete(edit self) {
  if not @is_complete() { return }
  @failed_on = @chunks().filter(chunk => @damaged.has(chunk)).first()
  if @failed_on is none { @has_file = true }
}

// This and `send` return the status that the server should give.
fn PlainRun.declare(edit self, rank: Int, rank_count: Int, size: Int) -> Int {
  if rank >= rank_count { return 400 }
  @is_begun = true
  if @slabs.is_empty() { @slabs = List.filled(rank_count, none) }
  if @slabs.size != rank_count { return 409 }
  if @slabs[rank] is some(slab) {
    return if slab.bytes.size == size { 200 } else { 409 }
  }

  @slabs[rank] = PlainSlab { bytes: List.filled(size, none) }
  @assemble_if_complete()
  201
}

fn PlainRun.send(edit self, rank: Int, number: Int, offset: Int, content: Str) -> Int {
  if rank >= @slabs.size { return 404 }
  edit slab = @slabs[rank] else return 404
  if slab.chunks.get(number) is some(first) {
    if first.0 != offset or first.1 != content { return 409 }
    repeated = PlainChunk { rank, number, offset, content }
    @damaged.retain(chunk => chunk != repeated)
    if @failed_on == repeated { @assemble_if_complete() }
    return 200
  }

  end = offset + content.size
  if end > slab.bytes.size or slab.bytes[offset..end].any(byte => byte is not none) { return 409 }
  for at, byte in content.bytes { slab.bytes[offset + at] = byte }
  slab.chunks[number] = (offset, content)
  @assemble_if_complete()
  201
}

fn declare_in_both(edit run: PlainRun, rank: Int, rank_count: Int, size: Int) {
  reply = run.sender(rank, rank_count).declare(size)
  expect reply.status() == run.declare(rank, rank_count, size)
}

fn send_in_both(edit run: PlainRun, rank: Int, number: Int, offset: Int, content: Str) {
  sender = run.sender(rank)
  was_damaged = run.damaged.has(PlainChunk { rank, number, offset, content })
  since = checkpoint()
  status = sender.send(number, offset, content).status()
  expect status == run.send(rank, number, offset, content)
  if status < 300 { expect read_file(sender.chunk_file(number)) == content }
  expect since.was_logged("mended a chunk") == was_damaged
}

fn resend_in_both(edit run: PlainRun, chunk: PlainChunk) {
  send_in_both(edit run, chunk.rank, chunk.number, chunk.offset, chunk.content)
}

// Sends what a slab still lacks, from its last byte to its first.
fn finish_in_both(edit run: PlainRun, rank: Int) {
  declare_in_both(edit run, rank, max(run.slabs.size, 2), 2)
  if rank >= run.slabs.size { return }
  slab = copy run.slabs[rank] else panic("it has just been declared")
  for offset, byte in reverse slab.bytes {
    if byte is none {
      send_in_both(edit run, rank, 9 - offset, offset, "{rank * 3 + offset}")
    }
  }
}

fn rewind_in_both(edit run: PlainRun, from: Int) {
  reply = ask_to_rewind(run.latest_attempt + 1, from, run: run.name)
  expect reply.status() == if run.is_begun { 201 } else { 404 }
  if not run.is_begun { return }
  run.latest_attempt += 1
  wait(1s)
  if from > 0 { return }

  // The crashed job's ranks are still sending.
  for chunk in run.chunks() {
    resent = run.sender(chunk.rank).send(chunk.number, chunk.offset, chunk.content)
    expect resent.text_at("error") == "wrong_attempt"
  }

  attempt = run.latest_attempt
  run = PlainRun { name: run.name, is_begun: true, latest_attempt: attempt, attempt }
}

fn take_step(edit runs: [PlainRun], step: Step) {
  match step {
    :declare(name, rank, has_three_ranks, size) =>
      declare_in_both(edit runs[Int(name)], rank, if has_three_ranks { 3 } else { 2 }, size)
    :send(name, rank, number, offset, content) =>
      send_in_both(edit runs[Int(name)], rank, number, offset, content.name)
    :finish(name, rank) => finish_in_both(edit runs[Int(name)], rank)
    :damage(name, pick, kind) => {
      edit run = runs[Int(name)]
      chunk = run.pick(pick) else return
      if run.damaged.has(chunk) { return }
      kind.apply(run.sender(chunk.rank).chunk_file(chunk.number))
      run.damaged.push(chunk)
    }
    :resend(name, pick) => {
      edit run = runs[Int(name)]
      resend_in_both(edit run, run.pick(pick) else return)
    }
    :rerun(name) => {
      edit run = runs[Int(name)]
      expected = if run.slabs.is_empty() { 404 } else if run.is_complete() { 202 } else { 409 }
      expect ask_to_rerun(0, run.name).status() == expected
      if expected == 202 { run.assemble_if_complete() }
    }
    :purge(name) => {
      edit run = runs[Int(name)]
      expected = if run.is_begun { 202 } else { 404 }
      expect ask_to_purge(run.name).status() == expected
      run = PlainRun { name: run.name }
      wait(1s)
    }
    :rewind(name, from) => rewind_in_both(edit runs[Int(name)], from)
    :restart(loses_power) => {
      if loses_power { power_loss() } else { kill() }
      start([])
    }
  }
}

fn expect_served(run: PlainRun) {
  view = status_of(0, run.name)
  if run.slabs.is_empty() {
    expect view.status() == 404 and file_of(0, run.name).status() == 404
    expect_no_latest(run)
    return
  }

  var missing = List<Int>(), incomplete = List<Int>(), joined = List<u8>()
  for rank, slab in run.slabs {
    if slab is none { missing.push(rank) }
    if slab?.is_complete() == false { incomplete.push(rank) }
    if slab is some(declared) { joined += declared.bytes.filter_map(byte => byte) }
  }

  expect view.int_at("attempt") == run.attempt
  expect view.json_at("missing_ranks") == json.encode(missing)
  expect view.json_at("incomplete_ranks") == json.encode(incomplete)
  if run.is_complete() {
    status = if run.failed_on is none { "assembled" } else { "failed" }
    expect reaches(status, 0, run.name, time: 1m)
  } else {
    expect view.text_at("status") == "waiting"
  }

  if run.failed_on is some(chunk) {
    expect status_of(0, run.name).json_at("damaged_chunk")
      == json.object().put("rank", chunk.rank).put("number", chunk.number).finish()
  }

  file = file_of(0, run.name)
  if run.has_file {
    expect file.status() == 200 and file.bytes() == joined
    expect latest_status(run.name).body == `{"timestep":0,` + status_of(0, run.name).body[1..]
    expect anonymous().get("/runs/{run.name}/latest/file").bytes() == joined
  } else {
    expect file.status() == 409
    expect_no_latest(run)
  }
}

fn expect_no_latest(run: PlainRun) {
  for path in ["/runs/{run.name}/latest", "/runs/{run.name}/latest/file"] {
    expect anonymous().get(path).status() == if run.is_begun { 409 } else { 404 }
  }
}

fn expect_agreement(steps: [Step], batch_bytes: Small) {
  with_server(batch_bytes: 1 + 2 * batch_bytes, () => {
    var runs = RunName.all.map(run => PlainRun { name: run.name })
    for step in steps {
      take_step(edit runs, step)
      for run in runs { expect_served(run) }
    }

    // Few lists of steps complete a timestep, so this completes and mends whatever they left.
    for edit run in runs {
      for rank in reverse 0..3 { finish_in_both(edit run, rank) }
      expect run.is_complete()
      expect_served(run)
      while run.damaged.first() is some(chunk) {
        resend_in_both(edit run, chunk)
        expect_served(run)
      }

      expect run.has_file and run.failed_on is none
    }
  })
}

test "the server agrees with a plain list of each slab's bytes" (steps: Steps, batch_bytes: Small) {
  set_time_limit(120s)
  expect_agreement(steps, batch_bytes)
}

type Mishap =
  | damage(pick: Pick, kind: Damage)
  | resend(pick: Pick)
  | rerun
  | rewind_and_finish
  | restart(loses_power: Bool)

type Mishaps = List<Mishap> where it.size <= 12

// Few of the lists above store a chunk and then damage it. These begin with one slab or both.
test "it agrees as chunks are damaged and resent, in any order" (
  mishaps: Mishaps,
  is_waiting: Bool,
  batch_bytes: Small,
) {
  set_time_limit(120s)
  var steps: List<Step> = [:finish(:cmip, 1)]
  if not is_waiting { steps.push(:finish(:cmip, 0)) }
  for mishap in mishaps {
    if mishap is :rewind_and_finish { steps += [:rewind(:cmip, 0), :finish(:cmip, 0)] }
    steps.push(match mishap {
      :damage(pick, kind) => :damage(:cmip, pick, kind)
      :resend(pick) => :resend(:cmip, pick)
      :rerun => :rerun(:cmip)
      :rewind_and_finish => :finish(:cmip, 1)
      :restart(loses_power) => :restart(loses_power)
    })
  }

  expect_agreement(steps, batch_bytes)
}

test "after a restart with no OPERATOR_TOKENS, nobody is an operator, and the rest still works" {
  scenarios.run(main, autostart: false, settings: ["PORT={scenarios.port}"], () => {
    _ = start_command("OPERATOR_TOKENS=olga:{operator_token}")
    wait(1s)
    fill(0, ["aa"], run: "r")
    expect ask_to_purge("unknown").status() == 404  // So far, the token is good.
    kill()

    start([])
    for reply in [ask_to_rerun(run: "r"), ask_to_rewind(2, from: 0, run: "r"), ask_to_purge("r")] {
      expect reply.status() == 401
    }

    expect anonymous().get("/healthz").status() == 200 and file_of(0, "r").body == "aa"
    fill(1, ["bb"], run: "r")
  })
}

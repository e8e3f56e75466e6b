import server/scenarios { anonymous, becomes_true, kill, remove_file, set_disk_fault, start }
import ./attempts { Range }
import ./fake_ranks { FakeRank }
import ./scenes {
  Damage, begin_attempt, file_of, file_starting_with, fill, latest_file, latest_file_path,
  latest_status, operator, status_of, with_server,
}
import ./state { AssembledFile, Run, Timestep }

with scenarios

fn expect_latest(timestep: Int, contents: Str, attempt: Int = 1) {
  expect latest_status().int_at("timestep") == timestep
  expect latest_status().int_at("attempt") == attempt
  file = latest_file()
  expect file.status() == 200 and file.body == contents
  expect file.header("content-disposition").contains("\"cmip-{timestep}.bin\"")
}

fn expect_refused(status: Int, code: Str, run: Str = "cmip") {
  for reply in [latest_status(run), anonymous().get("/runs/{run}/latest/file")] {
    expect reply.status() == status and reply.text_at("error") == code
  }
}

test "the latest is the highest with a file, whatever order they were finished in" {
  with_server(() => {
    fill(2, ["aa", "aa"])
    fill(10, ["bb", "cc"])
    fill(9, ["dd", "dd"])
    expect latest_status().body
      == `{"timestep":10,"status":"assembled","attempt":1,"file_bytes":4,"ranks":2,"missing_ranks":[],"incomplete_ranks":[]}`
    expect_latest(10, "bbcc")
    expect latest_file().header("etag") == file_of(10).header("etag")
  })
}

test "a timestep becomes the latest once it's assembled, and still is after a restart" {
  with_server(() => {
    fill(0, ["aa", "aa"])
    expect FakeRank { rank: 0, of: 2, timestep: 1 }.upload(["bb"]) == [201, 201]
    expect_latest(0, "aaaa")

    expect FakeRank { rank: 1, of: 2, timestep: 1 }.upload(["cc"]) == [201, 201]
    expect becomes_true(1m, () => status_of(1).text_at("status") == "assembled")
    expect_latest(1, "bbcc")
    kill()
    start([])
    expect_latest(1, "bbcc")
  })
}

test "a run with no file has no latest, and nor has an unknown or a purged one" {
  with_server(() => {
    expect_refused(404, "not_found")
    expect FakeRank { rank: 0, of: 2 }.declare(2).status() == 201
    for rank in 0..2 {
      expect FakeRank { rank, of: 2, run: "cmip2", timestep: 7 }.upload(["aa"]) == [201, 201]
    }

    expect becomes_true(1m, () => latest_status("cmip2").status() == 200)
    expect latest_status("cmip2").int_at("timestep") == 7
    expect_refused(409, "not_assembled")

    set_disk_fault(each<scenarios.DiskFault>(:ok, :slow(10s)))
    expect operator().delete("/runs/cmip2").status() == 202
    expect_refused(404, "not_found", run: "cmip2")
  })
}

test "the latest may be of any attempt, and a rewind lowers it at once" {
  with_server(() => {
    for timestep in 0..3 { fill(timestep, ["aa", "aa"]) }
    begin_attempt(2, from: 1, through: 1)
    fill(1, ["BB", "CC"], attempt: 2)
    expect_latest(2, "aaaa")

    set_disk_fault(each<scenarios.DiskFault>(:ok, :slow(1s)))
    begin_attempt(3, from: 2)
    expect_latest(1, "BBCC", attempt: 2)
    begin_attempt(4, from: 0)
    expect_refused(409, "not_assembled")
  })
}

test "a timestep stays the latest if its re-run fails, or its file is lost or damaged" {
  with_server(() => {
    fill(0, ["aa", "aa"])
    fill(1, ["bb", "cc"])
    remove_file(FakeRank { rank: 0, of: 2, timestep: 1 }.chunk_file(0))
    expect operator().post("/runs/cmip/timesteps/1/assembly", "").status() == 202
    rerunning = latest_status()
    expect rerunning.text_at("status") == "assembling" and rerunning.int_at("timestep") == 1
    expect_latest(1, "bbcc")

    expect becomes_true(1m, () => status_of(1).text_at("status") == "failed")
    expect latest_status().text_at("status") == "failed"
    expect latest_status().body == `{"timestep":1,` + status_of(1).body[1..]
    expect_latest(1, "bbcc")

    damage = each(Damage.all)
    damage.apply(file_starting_with("bbcc"))
    expect latest_status().int_at("timestep") == 1 and latest_file().status() == 503
    expect latest_file().text_at("error")
      == if damage is :lost { "file_missing" } else { "file_damaged" }
  })
}

test "the latest may be empty, or have the highest number that there is" {
  with_server(() => {
    fill(0, ["aa", "aa"])
    for timestep in [1, Int.max_value()] {
      expect FakeRank { rank: 0, of: 1, timestep }.declare(0).status() == 201
      expect becomes_true(1m, () => status_of(timestep).text_at("status") == "assembled")
      expect latest_status().int_at("file_bytes") == 0
      expect_latest(timestep, "")
    }
  })
}

test "a range of the latest file is sent, and needs its etag once the latest may have moved" {
  with_server(() => {
    fill(3, ["ab", "cd"])
    _ = FakeRank { rank: 0, of: 2, timestep: 4 }.declare(2)
    (client, tag) = (anonymous().with_header("range", "bytes=1-2"), latest_file().header("etag"))
    for sender in [client.with_header("if-range", tag), copy client] {
      part = sender.get(latest_file_path)
      expect part.status() == 206 and part.body == "bc"
    }

    fill(5, ["AB", "CD"])
    refused = client.get(latest_file_path)
    expect refused.status() == 428 and refused.text_at("error") == "name_reused"
    whole = client.with_header("if-range", tag).get(latest_file_path)
    expect whole.status() == 200 and whole.body == "ABCD"
    expect client.with_header("if-range", whole.header("etag")).get(latest_file_path).body == "BC"
    expect client.get("/runs/cmip/timesteps/5/file").body == "BC"

    // Timestep 3 is the only one again, and is still attempt 1's.
    begin_attempt(2, from: 4)
    expect client.get(latest_file_path).status() == 428
    expect client.with_header("if-range", tag).get(latest_file_path).body == "bc"
  })
}

fn put_timestep(edit state: State, key: TimestepKey, has_file: Bool) {
  state.timesteps.put(key, Timestep {
    rank_count: 1,
    begun_at: Moment.epoch(),
    report_at: Moment.epoch(),
    assembly: if has_file { :finished } else { :waiting },
    file: if has_file { AssembledFile { id: "file", size: 0 } } else { none },
  })
}

fn rewinding_run(range: Range) -> Run {
  Run { folder_id: "id", rewinds: [range], rewind_at: Moment.epoch() }
}

type Small = Int where 0 <= it <= 5

test "it agrees with a look at every timestep, while a rewind hides any range" (
  rows: List<(Small, Bool)>,
  hidden: (Small, Small?)?,
) {
  var state = State {}, files = List.filled(6, false)
  for other in ["cmi", "cmip2"] { put_timestep(edit state, (other, 3), true) }
  for (timestep, has_file) in rows {
    put_timestep(edit state, ("cmip", timestep), has_file)
    files[timestep] = has_file
  }

  state.runs.put("cmip", Run { folder_id: "id" })
  if hidden is some((from, extra)) {
    state.runs.put("cmip", rewinding_run(Range { from, through: extra.map(more => from + more) }))
    for timestep in from..=min(from + (extra else 5), 5) { files[timestep] = false }
  }

  match files.find_last_where(has_file => has_file) {
    some(timestep) => expect find(state, "cmip") == ("cmip", timestep)
    none => expect find(state, "cmip") fails error.Error { status: 409, .. }
  }
}

// Visiting the higher timesteps for each of these lookups would take far longer than a test may.
test "it's found without visiting 100,000 timesteps that are unfinished, or are hidden" {
  is_hidden = each(false, true)
  var state = State {}
  state.runs.put(
    "cmip",
    if is_hidden { rewinding_run(Range { from: 1 }) } else { Run { folder_id: "id" } },
  )
  for timestep in 0..100_000 {
    put_timestep(edit state, ("cmip", timestep), has_file: timestep == 0 or is_hidden)
  }

  for _ in 0..100_000 { expect find(state, "cmip") == ("cmip", 0) }
}

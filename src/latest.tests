import tasks
import server/scenarios {
  anonymous, becomes_true, kill, power_loss, remove_file, set_disk_fault, start, wait,
}
import ./attempts { Range }
import ./fake_ranks { FakeRank }
import ./scenes {
  Damage, ask_to_purge, ask_to_rerun, begin_attempt, file_of, file_starting_with, fill, is_refused,
  latest_file, latest_file_path, latest_status, reaches, status_of, with_server,
}
import ./state { AssembledFile, Run, Timestep }

with scenarios

fn expect_latest(timestep: Int, contents: Str, attempt: Int = 1) {
  expect latest_status().int_at("timestep") == timestep
  expect latest_status().int_at("attempt") == attempt
  file = latest_file()
  expect file.status() == 200 and file.body == contents
  expect file.header("content-disposition").contains("\"cmip-{timestep}.bin\"")
}

fn expect_refused(status: Int, code: Str, run: Str = "cmip") {
  for reply in [latest_status(run), anonymous().get("/runs/{run}/latest/file")] {
    expect is_refused(reply, status, code)
  }
}

test "the latest is the highest with a file, whatever order they were finished in" {
  with_server(() => {
    fill(2, ["aa", "aa"])
    fill(10, ["bb", "cc"])
    fill(9, ["dd", "dd"])
    expect latest_status().body
      == `{"timestep":10,"status":"assembled","attempt":1,"file_bytes":4,"ranks":2,"missing_ranks":[],"incomplete_ranks":[]}`
    expect_latest(10, "bbcc")
    expect latest_file().header("etag") == file_of(10).header("etag")
  })
}

test "a timestep becomes the latest once it's assembled, and still is after a restart" {
  with_server(() => {
    fill(0, ["aa", "aa"])
    expect FakeRank { rank: 0, of: 2, timestep: 1 }.upload(["bb"]) == [201, 201]
    expect_latest(0, "aaaa")

    expect FakeRank { rank: 1, of: 2, timestep: 1 }.upload(["cc"]) == [201, 201]
    expect reaches("assembled", 1, time: 1m)
    expect_latest(1, "bbcc")
    kill()
    start([])
    expect_latest(1, "bbcc")
  })
}

test "a run with no file has no latest, and nor has an unknown or a purged one" {
  with_server(() => {
    expect_refused(404, "not_found")
    expect FakeRank { rank: 0, of: 2 }.declare(2).status() == 201
    for rank in 0..2 {
      expect FakeRank { rank, of: 2, run: "cmip2", timestep: 7 }.upload(["aa"]) == [201, 201]
    }

    expect becomes_true(1m, () => latest_status("cmip2").status() == 200)
    expect latest_status("cmip2").int_at("timestep") == 7
    expect_refused(409, "not_assembled")

    set_disk_fault(each<scenarios.DiskFault>(:ok, :slow(10s)))
    expect ask_to_purge("cmip2").status() == 202
    expect_refused(404, "not_found", run: "cmip2")
  })
}

test "the latest may be of any attempt, and a rewind lowers it at once" {
  with_server(() => {
    for timestep in 0..3 { fill(timestep, ["aa", "aa"]) }
    begin_attempt(2, from: 1, through: 1)
    fill(1, ["BB", "CC"], attempt: 2)
    expect_latest(2, "aaaa")

    set_disk_fault(each<scenarios.DiskFault>(:ok, :slow(1s)))
    begin_attempt(3, from: 2)
    expect_latest(1, "BBCC", attempt: 2)
    begin_attempt(4, from: 0)
    expect_refused(409, "not_assembled")
  })
}

test "a timestep stays the latest if its re-run fails, or its file is lost or damaged" {
  with_server(() => {
    fill(0, ["aa", "aa"])
    fill(1, ["bb", "cc"])
    remove_file(FakeRank { rank: 0, of: 2, timestep: 1 }.chunk_file(0))
    expect ask_to_rerun(1).status() == 202
    rerunning = latest_status()
    expect rerunning.text_at("status") == "assembling" and rerunning.int_at("timestep") == 1
    expect_latest(1, "bbcc")

    expect reaches("failed", 1, time: 1m)
    expect latest_status().text_at("status") == "failed"
    expect latest_status().body == `{"timestep":1,` + status_of(1).body[1..]
    expect_latest(1, "bbcc")

    damage = each(Damage.all)
    damage.apply(file_starting_with("bbcc"))
    expect latest_status().int_at("timestep") == 1 and latest_file().status() == 503
    expect latest_file().text_at("error")
      == if damage is :lost { "file_missing" } else { "file_damaged" }
  })
}

test "the latest may be empty, or have the highest number that there is" {
  with_server(() => {
    fill(0, ["aa", "aa"])
    for timestep in [1, Int.max_value()] {
      expect FakeRank { rank: 0, of: 1, timestep }.declare(0).status() == 201
      expect reaches("assembled", timestep, time: 1m)
      expect latest_status().int_at("file_bytes") == 0
      expect_latest(timestep, "")
    }
  })
}

test "a range of the latest file is sent, and needs its etag once the latest may have moved" {
  with_server(() => {
    fill(3, ["ab", "cd"])
    _ = FakeRank { rank: 0, of: 2, timestep: 4 }.declare(2)
    (client, tag) = (anonymous().with_header("range", "bytes=1-2"), latest_file().header("etag"))
    for sender in [client.with_header("if-range", tag), copy client] {
      part = sender.get(latest_file_path)
      expect part.status() == 206 and part.body == "bc"
    }

    fill(5, ["AB", "CD"])
    refused = client.get(latest_file_path)
    expect is_refused(refused, 428, "name_reused")
    whole = client.with_header("if-range", tag).get(latest_file_path)
    expect whole.status() == 200 and whole.body == "ABCD"
    expect client.with_header("if-range", whole.header("etag")).get(latest_file_path).body == "BC"
    expect client.get("/runs/cmip/timesteps/5/file").body == "BC"

    // Timestep 3 is the only one again, and is still attempt 1's.
    begin_attempt(2, from: 4)
    expect client.get(latest_file_path).status() == 428
    expect client.with_header("if-range", tag).get(latest_file_path).body == "bc"
  })
}

type Number = Int where 0 <= it <= 2
type Event = finish(Number) | rewind(from: Number, is_open: Bool) | rerun(Number) | purge | restart
type Events = List<Event> where it.size <= 8

// A plain model, with a slot for each timestep's file. No two files have the same bytes.
data PlainRun {
  files: List<Text?> = [none, none, none],
  owners: List<Int> = [1, 1, 1],
  attempt: Int = 1,
  is_begun: Bool = false,
}

fn take_event(edit run: PlainRun, event: Event, contents: Str) {
  match event {
    :finish(timestep) => if run.files[timestep] is none {
      fill(timestep, [contents], attempt: run.owners[timestep])
      run.files[timestep] = contents
      run.is_begun = true
    }
    :rewind(from, is_open) => if run.is_begun {
      run.attempt += 1
      begin_attempt(run.attempt, from, through: if is_open { none } else { from })
      for timestep in from..=(if is_open { 2 } else { from }) {
        run.files[timestep] = none
        run.owners[timestep] = run.attempt
      }
    }
    :rerun(timestep) => if run.files[timestep] is not none {
      expect ask_to_rerun(timestep).status() == 202
      expect reaches("assembled", timestep, time: 1m)
    }
    :purge => if run.is_begun {
      expect ask_to_purge().status() == 202
      wait(1s)
      run = PlainRun {}
    }
    :restart => {
      power_loss()
      start([])
    }
  }
}

// The client has the first byte of an earlier latest file, or all of it, and asks for the rest.
fn expect_resumed(earlier: Str, tag: Str, current: Str, has_had_others: Bool) {
  for received in [1, earlier.size] {
    bare = anonymous().with_header("range", "bytes={received}-")
    for names_file in [false, true] {
      client = if names_file { bare.with_header("if-range", tag) } else { copy bare }
      rest = client.get(latest_file_path)
      match rest.status() {
        200 => expect rest.body == current
        206 => expect earlier[..received] + rest.body == current
        416 => expect earlier == current
        else => expect rest.status() == 428 and has_had_others and not names_file
      }
    }
  }
}

test "the latest follows a plain model, and a resumed download of it never joins two files" (
  events: Events,
) {
  set_time_limit(120s)
  with_server(() => {
    var run = PlainRun {}, tags = Map<Text, Text>(), has_had_others = false
    for number, event in [Event.finish(1)] + events {
      take_event(edit run, event, contents: "{number}".repeat(3))
      if event is :purge or run.attempt > 1 or run.files.count(file => file is not none) > 1 {
        has_had_others = true
      }

      timestep = run.files.find_last_where(file => file is not none) else {
        if run.is_begun {
          expect_refused(409, "not_assembled")
        } else {
          expect_refused(404, "not_found")
        }

        continue
      }

      current = run.files[timestep] else panic("it was just found")
      expect_latest(timestep, current, attempt: run.owners[timestep])
      tags[latest_file().header("etag")] = current
      for tag, earlier in tags { expect_resumed(earlier, tag, current, has_had_others) }
    }
  })
}

test "a request that races an assembly and a rewind gets one timestep's status, name and bytes" {
  set_time_limit(120s)
  with_server(() => {
    fill(0, ["aa"])
    delay = 10ms * each(0..12)
    ((view, file), _) = simulate(
      only: [],
      () => tasks.all(
        () => {
          wait(delay)
          tasks.all(() => latest_status(), () => latest_file())
        },
        () => {
          fill(1, ["bbb"])
          begin_attempt(2, from: 1)
        },
      ),
    )

    expect (view.int_at("timestep"), view.int_at("file_bytes")) is (0, 2) | (1, 3)
    expect view.int_at("attempt") == 1
    expect file.status() == 200
    name = file.header("content-disposition")
    expect file.body == if name.contains("cmip-0.bin") { "aa" } else { "bbb" }
  })
}

test "a download that's held up until a higher timestep is assembled ends with its own bytes" {
  with_server(() => {
    fill(0, ["aa", "aa"])
    (reply, _) = simulate(
      replay: "slow(Disk.read_at_yielding, 1, 5s)",
      () => tasks.all(
        () => latest_file(),
        () => {
          wait(1s)
          fill(1, ["B", "CCC"])
        },
      ),
    )

    expect reply.status() == 200 and reply.body == "aaaa"
    expect_latest(1, "BCCC")
  })
}

fn put_timestep(edit state: State, key: TimestepKey, has_file: Bool) {
  state.timesteps.put(key, Timestep {
    rank_count: 1,
    begun_at: Moment.epoch(),
    report_at: Moment.epoch(),
    assembly: if has_file { :finished } else { :waiting },
    file: if has_file { AssembledFile { id: "file", size: 0 } } else { none },
  })
}

fn rewinding_run(range: Range) -> Run {
  Run { folder_id: "id", rewinds: [range], rewind_at: Moment.epoch() }
}

type Small = Int where 0 <= it <= 5

test "it agrees with a look at every timestep, while a rewind hides any range" (
  rows: List<(Small, Bool)>,
  hidden: (Small, Small?)?,
) {
  var state = State {}, files = List.filled(6, false)
  for other in ["cmi", "cmip2"] { put_timestep(edit state, (other, 3), true) }
  for (timestep, has_file) in rows {
    put_timestep(edit state, ("cmip", timestep), has_file)
    files[timestep] = has_file
  }

  state.runs.put("cmip", Run { folder_id: "id" })
  if hidden is some((from, extra)) {
    state.runs.put("cmip", rewinding_run(Range { from, through: extra.map(more => from + more) }))
    for timestep in from..=min(from + (extra else 5), 5) { files[timestep] = false }
  }

  match files.find_last_where(has_file => has_file) {
    some(timestep) => expect find(state, "cmip") == ("cmip", timestep)
    none => expect find(state, "cmip") fails error.Error { status: 409, .. }
  }
}

// Visiting the higher timesteps for each of these lookups would take far longer than a test may.
test "it's found without visiting 100,000 timesteps that are unfinished, or are hidden" {
  is_hidden = each(false, true)
  var state = State {}
  state.runs.put(
    "cmip",
    if is_hidden { rewinding_run(Range { from: 1 }) } else { Run { folder_id: "id" } },
  )
  for timestep in 0..100_000 {
    put_timestep(edit state, ("cmip", timestep), has_file: timestep == 0 or is_hidden)
  }

  for _ in 0..100_000 { expect find(state, "cmip") == ("cmip", 0) }
}

test "a download whose timestep is taken back as its file is opened gets the one below" {
  with_server(() => {
    fill(0, ["aa"])
    fill(1, ["b", "bb"])
    set_disk_fault(:stalled(file_starting_with("bbb")))
    (reply, _) = tasks.all(
      () => latest_file(),
      () => {
        wait(1s)
        begin_attempt(2, from: 1)
        set_disk_fault(:ok)
      },
    )

    expect reply.status() == 200 and reply.body == "aa"
  })
}

type Change = rerun | rewind | purge

test "however a download and a change are held up, it gets a file if its address always had one" {
  set_time_limit(120s)
  with_server(batch_bytes: 1000, () => {
    fill(0, ["aa"])
    fill(1, ["bbb"])
    (change, is_latest) = (each(Change.all), each(true, false))
    (reply, _) = simulate(
      only: [:slow],
      () => tasks.all(
        () => if is_latest { latest_file() } else { file_of(1) },
        () => match change {
          :rerun => expect ask_to_rerun(1).status() == 202
          :rewind => begin_attempt(2, from: 1)
          :purge => expect ask_to_purge().status() == 202
        },
      ),
    )

    if change is :purge or (change is :rewind and not is_latest) {
      expect reply.status() == 404 or (reply.status() == 200 and reply.body == "bbb")
    } else {
      expect reply.status() == 200
      is_lower = reply.header("content-disposition").contains("cmip-0.bin")
      expect reply.body == if is_lower and change is :rewind { "aa" } else { "bbb" }
    }
  })
}

// A download reads the records of 1000 chunks at a time, and holds back its first 64 KB.
test "a download of many small chunks that a rewind overtakes is broken off, and gets no 404" {
  set_time_limit(120s)
  with_server(batch_bytes: 1000, () => {
    fill(0, ["aa"])
    _ = FakeRank { rank: 0, of: 1, timestep: 1 }.upload(List.filled(1001, "b"))
    expect reaches("assembled", 1, time: 1m)
    (reply, _) = simulate(
      replay: "slow(Disk.read_at_yielding, 1, 5s)",
      () => tasks.all(
        () => latest_file(),
        () => {
          wait(1s)
          begin_attempt(2, from: 1)
        },
      ),
    )

    expect reply.end is :truncated and "b".repeat(1001).starts_with(reply.body)
  })
}

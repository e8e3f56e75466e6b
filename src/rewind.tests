import server/scenarios {
  anonymous, becomes_true, checkpoint, count_files_containing, kill, move_clock, power_loss,
  remove_file, set_disk_fault, start, wait, write_bytes,
}
import ./fake_ranks { FakeRank, raw_put }
import ./removal { rows_per_step }
import ./scenes {
  ask_to_purge, ask_to_rerun, ask_to_rewind, begin_attempt, file_count, file_of, fill, is_refused,
  is_rewinding, is_unknown, operator, reaches, resent, set_free_bytes, status_of, with_server,
}
import ./slabs { Upload, WrongAttempt }

with scenarios

test "a rewind takes back finished and half-sent timesteps, and the new attempt starts afresh" {
  with_server(() => {
    for timestep in 0..3 { fill(timestep, ["aa", "aa"]) }
    tag = file_of(1).header("etag")
    expect FakeRank { rank: 0, of: 2, timestep: 3 }.upload(["aa"]) == [201, 201]

    begin_attempt(2, from: 2)
    expect is_unknown(2) and is_unknown(3) and anonymous().get("/").contains("There are none.")

    fill(2, ["B", "CC", "DDD"], attempt: 2)
    expect file_of(2).body == "BCCDDD" and status_of(2).int_at("attempt") == 2
    expect status_of(1).int_at("attempt") == 1
    expect file_of(1).header("etag") == tag and file_of(1).body == "aaaa"

    page = anonymous().get("/runs/cmip")
    expect page.contains("<th>Timestep</th><th>Attempt</th>") and not page.contains("<td>3</td>")
    expect page.contains("<td>2</td><td>2</td>") and page.contains("<td>0</td><td>1</td>")
  })
}

test "an upload from another attempt than its timestep's is refused" {
  with_server(() => {
    fill(1, ["aa", "aa"])
    begin_attempt(2, from: 2)
    stale = FakeRank { rank: 0, of: 2, timestep: 9 }
    for rank in [stale, FakeRank { ..stale, attempt: 3 }, FakeRank { ..stale, rank: 2 }] {
      refused = rank.declare(2)
      expect is_refused(refused, 409, "wrong_attempt")
      expect refused.text_at("message") == "the timestep belongs to attempt 2"
    }

    expect FakeRank { ..stale, attempt: 0 }.declare(2).status() == 400 and is_unknown(9)

    since = checkpoint()
    chunk = stale.send(0, 0, "aa")
    expect is_refused(chunk, 409, "wrong_attempt")
    expect since.was_logged(
      `"refused a chunk","run":"cmip","timestep":"9","rank":"0","chunk":"0","reason":"wrong_attempt"`
    )
    expect stale.send(0, 0, "").text_at("error") == "wrong_attempt"
    zipped = anonymous().with_header("content-encoding", "gzip")
    expect zipped.call_with_bytes("PUT", stale.chunk_path(0, 0), "aa").status() == 415

    kept = FakeRank { ..stale, timestep: 1 }
    expect kept.send(0, 0, "aa").status() == 200
    expect FakeRank { ..kept, attempt: 2 }.send(0, 0, "aa").text_at("error") == "wrong_attempt"
    expect FakeRank { ..stale, timestep: 0 }.declare(2).status() == 201

    unknown = FakeRank { ..stale, run: "other", attempt: 2 }
    expect unknown.declare(2).text_at("error") == "wrong_attempt"
    expect anonymous().get("/runs/other").status() == 404
  })
}

test "only an operator begins an attempt, only the next one, and only once" {
  with_server(() => {
    since = checkpoint()
    fill(0, ["aa", "aa"])
    expect anonymous().put("/runs/cmip/attempts/2", `{"from":0}`).status() == 401
    for attempt in [3, 1, 0, Int.min_value(), Int.max_value()] {
      refused = ask_to_rewind(attempt, from: 0)
      expect is_refused(refused, 409, "wrong_attempt")
    }

    for range in [`{"from":5,"through":4}`, `{"from":-1}`, `{"from":0,"thru":4}`, `{}`] {
      expect operator().put("/runs/cmip/attempts/2", range).status() == 400
    }

    expect operator().put("/runs/other/attempts/2", `{"from":0}`).status() == 404
    expect anonymous().get("/runs/other/attempts").status() == 404
    expect file_of(0).body == "aaaa"

    begin_attempt(2, from: 0)
    fill(0, ["BB", "BB"], attempt: 2)
    expect ask_to_rewind(2, from: 0).status() == 200
    expect ask_to_rewind(2, from: 0, through: 7).text_at("error") == "wrong_attempt"
    expect file_of(0).body == "BBBB"
    [line] = since.log_lines().filter(line => line.contains("rewound a run")) else panic("once")
    expect line.contains(`"run":"cmip","attempt":2,"from":0`) and not line.contains("through")
  })
}

test "each timestep belongs to the latest attempt whose range holds it, even after a restart" {
  with_server(() => {
    for timestep in 0..=5 { fill(timestep, ["aa", "aa"]) }
    begin_attempt(2, from: 4)
    for timestep in 4..=5 { fill(timestep, ["BB", "BB"], attempt: 2) }
    begin_attempt(3, from: 1, through: 1)
    since = checkpoint()
    begin_attempt(4, from: 3, through: 4)
    expect since.was_logged(`"run":"cmip","attempt":4,"from":3,"through":4`)
    expect ask_to_rewind(2, from: 4).status() == 200

    if each(false, true) {
      kill()
      start([])
    }

    expect file_of(0).body == "aaaa" and file_of(2).body == "aaaa" and file_of(5).body == "BBBB"
    expect is_unknown(1) and is_unknown(3) and is_unknown(4)
    expect anonymous().get("/runs/cmip/attempts").body
      == `{"attempts":[{"attempt":1,"from":0},{"attempt":2,"from":4},{"attempt":3,"from":1,"through":1},{"attempt":4,"from":3,"through":4}]}`

    for timestep, owner in [1, 3, 1, 4, 4, 2, 2] {
      for attempt in 1..=5 {
        reply = resent(() => FakeRank { rank: 0, of: 2, timestep, attempt }.declare(2))
        expect if attempt == owner { reply.status() < 300 } else { reply.status() == 409 }
      }
    }
  })
}

const largest = Int.max_value()

test "between the steps of a rewind, its range is hidden and put off, and the rest carries on" {
  var state = State {}, tx = saved_state.fake_tx("olga", Moment.epoch())
  (runs, timesteps) = (["cmi", "cmip", "cmip-"], [0, 1, 2, 3, 4, largest - 1, largest])
  chunk = Upload { offset: 0, size: 1, sha256: "a" }
  for run in runs {
    for timestep in timesteps {
      for rank in 0..3 {
        _ = slabs.declare(edit state, (run, timestep, rank), 3, 2, tx.now, run)
        _ = slabs.add_chunk(edit state, (run, timestep, rank, 0), chunk)
      }
    }
  }

  (from, through) = each<(Int, Int?)>((1, 3), (3, 3), (1, none), (largest, none), (5, 9))
  range = Range { from, through }
  (taken, kept) = (timesteps.filter(it => range.has(it)), timesteps.filter(it => not range.has(it)))
  expect begin(edit state, edit tx, "cmip", 2, range) is :recorded
  while state.is_rewinding(("cmip", from)) {
    for timestep in taken {
      slab = ("cmip", timestep, 0)
      expect state.timestep(("cmip", timestep)) is none
      expect slabs.declare(edit state, slab, 3, 2, tx.now, "") fails WrongAttempt { current: 2 }
      expect slabs.declare(edit state, slab, 3, 2, tx.now, "", attempt: 2) fails Refusal.rewinding
      expect slabs.add_chunk(edit state, ("cmip", timestep, 0, 0), Upload {
        ..chunk,
        attempt: 2,
      }) fails Refusal.rewinding
    }

    for timestep in kept {
      expect slabs.add_chunk(edit state, ("cmip", timestep, 0, 0), chunk) is :repeated
    }

    expect begin(edit state, edit tx, "cmip", 2, range) is :repeated
    expect begin(edit state, edit tx, "cmip", 3, range) fails error.Error { status: 503, .. }
    expect begin(edit state, edit tx, "cmip", 4, range) fails error.Error { status: 409, .. }
    remove_some(edit state, edit tx, "cmip", limit: 2)
  }

  for run in runs {
    for timestep in timesteps {
      left = if run == "cmip" and taken.has(timestep) { 0 } else { 3 }
      expect state.timesteps.has((run, timestep)) == (left > 0)
      expect state.slabs.count_under((run, timestep)) == left
      expect state.chunks.count_under((run, timestep)) == left
    }
  }
}

test "a rewind of many steps hides its range throughout, and ends after a power cut or in a purge" {
  set_time_limit(120s)
  with_server(() => {
    for timestep in 0..=rows_per_step {
      expect FakeRank { rank: 0, of: 2, timestep }.upload(["old part"]) == [201, 201]
    }

    fill(rows_per_step + 1, ["old ", "file"])
    set_disk_fault(:slow(10s))
    expect ask_to_rewind(2, from: 1).status() == 201
    since = checkpoint()
    next = FakeRank { rank: 0, of: 1, timestep: rows_per_step, attempt: 2 }
    expect is_rewinding(next.send(0, 0, "new"))
    expect anonymous().get(next.slab_path()).status() == 404
    expect anonymous().get("/").body.count("slabs complete") == 1
    expect anonymous().get("/runs/cmip").body.count("<tr><td>") == 1

    is_purged = each(false, true)
    if is_purged {
      expect ask_to_purge().status() == 202
      expect anonymous().get("/runs/cmip/attempts").status() == 404
      expect ask_to_rewind(2, from: 1).text_at("error") == "purging"
      expect FakeRank { ..next, attempt: 1 }.send(0, 0, "old").text_at("error") == "purging"
    }

    power_loss()
    set_disk_fault(:ok)
    start([])
    expect becomes_true(1m, () => count_files_containing("old ") == (if is_purged { 0 } else { 1 }))
    wait(10s)
    expect is_unknown(1) and is_unknown(rows_per_step) and is_unknown(0) == is_purged
    fill(rows_per_step, ["new"], attempt: if is_purged { 1 } else { 2 })
    expect since.log_lines()
      .all(line => not line.contains("ranks are late") or line.contains(`"timestep":0,`))
  })
}

fn ends_with_files(chunks: Int, assembled: Int, time: Duration = 5s) -> Bool {
  becomes_true(time, () => file_count("chunks") == chunks and file_count("assembled") == assembled)
}

test "a rewind outlasts a kill, and leaves the next attempt's files even if they have the same bytes" {
  with_server(() => {
    fill(0, ["ab", "cd"])
    set_disk_fault(each<scenarios.DiskFault>(:ok, :slow(1s)))
    begin_attempt(2, from: 0)
    kill()
    set_disk_fault(:ok)
    start([])
    expect is_unknown(0)

    fill(0, ["ab", "cd"], attempt: 2)
    wait(5s)
    expect ask_to_rerun().status() == 202
    expect reaches("assembled") and file_of(0).body == "abcd" and ends_with_files(2, 1)
  })
}

test "a chunk that was begun before a rewind isn't taken by the next attempt's slab" {
  with_server(() => {
    rank = FakeRank { rank: 0, of: 1 }
    expect rank.declare(4).status() == 201
    first_half = raw_put(rank.chunk_path(0, 0), "abcd").trim_suffix("cd")
    expect write_bytes("stale", first_half, 1s).bytes().is_empty()
    begin_attempt(2, from: 0)
    expect resent(() => FakeRank { ..rank, attempt: 2 }.declare(4)).status() == 201

    reply = write_bytes("stale", "cd", 1s).bytes()
    expect reply.starts_with("HTTP/1.1 409") and reply.contains("wrong_attempt")
    expect anonymous().get(rank.slab_path()).json_at("gaps") == `[{"start":0,"end":4}]`
    expect file_count("chunks") == 0
  })
}

test "a failed timestep is taken back on a full disk, and a purge forgets the attempts" {
  with_server(() => {
    fill(0, ["ab", "cd"])
    rank = FakeRank { rank: 0, of: 2 }
    remove_file(rank.chunk_file(0))
    expect ask_to_rerun().status() == 202 and reaches("failed")

    set_free_bytes(0)
    expect ask_to_rewind(2, from: 0).status() == 201 and ask_to_rewind(2, from: 0).status() == 200
    expect ends_with_files(0, 0)
    set_free_bytes(1_000_000_000)
    since = checkpoint()
    expect rank.send(0, 0, "ab").text_at("error") == "wrong_attempt"
    expect not since.was_logged("mended") and file_count("chunks") == 0

    expect ask_to_purge().status() == 202
    expect becomes_true(1m, () => not anonymous().get("/runs").contains("cmip"))
    expect FakeRank { ..rank, attempt: 2 }.declare(2).text_at("error") == "wrong_attempt"
    expect rank.declare(2).status() == 201
    expect anonymous().get("/runs/cmip/attempts").body == `{"attempts":[{"attempt":1,"from":0}]}`
  })
}

test "an assembly that a full disk has long held up gives back its file at once" {
  with_server(() => {
    _ = FakeRank { rank: 0, of: 2 }.upload(["<a", "b", "c", "d", "e", "f", "g>"])
    set_disk_fault(:slow(1s))
    _ = FakeRank { rank: 1, of: 2 }.declare(0)
    expect becomes_true(1m, () => count_files_containing("<abc") == 1)
    set_free_bytes(0)
    set_disk_fault(:ok)
    wait(10m)
    expect reaches("assembling")

    expect ask_to_rewind(2, from: 0).status() == 201 and ends_with_files(0, 0)
    expect is_unknown(0)
  })
}

type Timestep = Int where 0 <= it <= 3
type SmallAttempt = Int where 1 <= it <= 4

type Step =
  | send(timestep: Timestep, attempt: SmallAttempt?)  // With none, it's the right attempt.
  | rewind(attempt: SmallAttempt?, from: Timestep, through: Timestep?)
  | restart

type Steps = List<Step> where it.size <= 16

// A plain model, in which each rewind writes its number over the timesteps of its range.
data PlainRun { owners: List<Int>, is_filled: List<Bool>, ranges: Map<Int, (Int, Int?)> = Map() }

fn PlainRun.rewind(edit self, attempt: Int, from: Int, through: Int?) -> Int {
  if through is some(last) and last < from { return 400 }
  if @ranges.get(attempt) == (from, through) { return 200 }
  if attempt != @ranges.size + 2 { return 409 }
  @ranges[attempt] = (from, through)
  for timestep in from..=(through else 3) {
    @owners[timestep] = attempt
    @is_filled[timestep] = false
  }

  201
}

fn PlainRun.send(edit self, timestep: Int, attempt: Int) -> Int {
  if attempt != @owners[timestep] { return 409 }
  if replace(edit @is_filled[timestep], true) { 200 } else { 201 }
}

test "any rewinds and uploads leave each timestep with its own attempt's file, and no others" (
  steps: Steps,
) {
  set_time_limit(120s)
  with_server(() => {
    for timestep in 0..4 { fill(timestep, ["{timestep} of 1"]) }
    var run = PlainRun { owners: List.filled(4, 1), is_filled: List.filled(4, true) }
    for step in steps {
      match step {
        :send(timestep, given) => {
          attempt = given else run.owners[timestep]
          (rank, bytes) =
            (FakeRank { rank: 0, of: 1, timestep, attempt }, "{timestep} of {attempt}")
          status = run.send(timestep, attempt)
          expect resent(() => rank.declare(bytes.size)).status() == status
          expect rank.send(0, 0, bytes).status() == status
        }
        :rewind(given, from, through) => {
          attempt = given else (run.ranges.size + 2)
          expect resent(() => ask_to_rewind(attempt, from, through)).status()
            == run.rewind(attempt, from, through)
        }
        :restart => {
          power_loss()
          start([])
        }
      }

      for timestep, attempt in run.owners {
        if run.is_filled[timestep] {
          expect becomes_true(1m, () => file_of(timestep).body == "{timestep} of {attempt}")
        } else {
          expect is_unknown(timestep)
        }
      }
    }

    filled = run.is_filled.count(it => it)
    expect ends_with_files(filled, filled)
  })
}

test "a clock that's set back doesn't hold up a rewind" {
  with_server(() => {
    for rank in 0..rows_per_step { _ = FakeRank { rank, of: rows_per_step + 1 }.declare(1) }
    set_disk_fault(:slow(1s))
    begin_attempt(2, from: 0)
    move_clock(-1h)
    fill(0, ["BB"], attempt: 2)
  })
}

test "a `through` of null is the same as none, but the highest number is another range" {
  with_server(() => {
    for timestep in 0..2 { fill(timestep, ["aa"], run: "r") }
    path = "/runs/r/attempts/2"
    expect operator().put(path, `{"from": 1, "through": null}`).status() == 201
    expect operator().put(path, `{"from": 1}`).status() == 200

    other = operator().put(path, `{"from": 1, "through": 9223372036854775807}`)
    expect is_refused(other, 409, "wrong_attempt")
    expect other.text_at("message") == "the run's latest attempt is 2"
    expect anonymous().get("/runs/r/attempts").body
      == `{"attempts":[{"attempt":1,"from":0},{"attempt":2,"from":1}]}`
  })
}

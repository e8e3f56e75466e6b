import tasks
import server/scenarios {
  TestClient, anonymous, becomes_true, checkpoint, count_files_containing, kill, main_host,
  remove_file, set_disk_fault, start, wait, write_file,
}
import ./attempts { Range }
import ./fake_ranks { FakeRank }
import ./scenes {
  Damage, ask_to_rerun, ask_to_rewind, begin_attempt, file_of, file_starting_with, fill, is_refused,
  latest_file, purge_and_wait, reaches, status_of, timestep_path, with_server,
}
import ./slabs { Upload }
import ./state { AssembledFile, Run }

with scenarios

fn assembled_path() -> Text {
  "data/assembled/{file_of(0).header("etag").trim_chars("\"")}"
}

fn expect_refused_until_rerun(right: Str) {
  since = checkpoint()
  reply = file_of(0)
  expect is_refused(reply, 503, "file_damaged")
  expect since.was_logged(`"an assembled file is damaged","run":"cmip","timestep":0`)
  expect ask_to_rerun().status() == 202
  expect reaches("assembled") and file_of(0).body == right
}

test "a finished file whose bytes have changed isn't sent, until a re-run mends it" {
  with_server(() => {
    _ = FakeRank { rank: 0, of: 1 }.upload(["<a", "b>"])
    expect reaches("assembled")
    write_file(file_starting_with("<ab>"), "<aX>")
    expect_refused_until_rerun("<ab>")
  })
}

test "nor is one that was damaged while its assembly was stopped" {
  with_server(() => {
    _ = FakeRank { rank: 0, of: 2 }.upload(["<a", "b", "c", "d", "e", "f", "g>"])
    set_disk_fault(:slow(1s))
    _ = FakeRank { rank: 1, of: 2 }.declare(0)
    expect becomes_true(1m, () => count_files_containing("<abc") == 1)
    kill()
    write_file(file_starting_with("<abc"), "<Xbc")
    set_disk_fault(:ok)
    start([])
    expect reaches("assembled")
    expect_refused_until_rerun("<abcdefg>")
  })
}

type Units = Int where 1 <= it <= 3
type Slab = List<Units> where it.size <= 3  // the size of each chunk
type Slabs = List<Slab> where it.size <= 3
type Percent = Int where 0 <= it < 100

// Assembles these slabs and a last one. Returns the file's bytes, and which of them each chunk has.
fn assemble(sizes: Slabs, unit: Int) -> (List<u8>, List<Span>) {
  var whole = List<u8>(), spans = List<Span>()
  for rank, chunks in sizes + [[1]] {
    sender = FakeRank { rank, of: sizes.size + 1 }
    expect sender.declare(chunks.sum() * unit).status() == 201
    slab_start = whole.size
    for number, units in chunks {
      span = Span { start: whole.size, end: whole.size + units * unit }
      for at in span.start..span.end { whole.push(u8(at % 251)) }
      expect sender.send(9 - number, span.start - slab_start, whole[span.start..]).status() == 201
      spans.push(span)
    }
  }

  expect reaches("assembled")
  (whole, spans)
}

// Returns a client that asks for this range of a file, and the range's first and last bytes.
fn ranged_client(range: (Percent, Percent)?, size: Int) -> (TestClient, Int, Int) {
  (a, b) = range else return (anonymous(), 0, size - 1)
  (first, last) = (size * min(a, b) / 100, size * max(a, b) / 100)
  (anonymous().with_header("range", "bytes={first}-{last}"), first, last)
}

// With large chunks, the reply has begun by the time that the damage is reached.
test "wherever a file is damaged, no wrong byte is sent, and its other chunks can be read" (
  sizes: Slabs,
  is_large: Bool,
  damage: Percent?,
  range: (Percent, Percent)?,
) {
  set_time_limit(120s)
  with_server(batch_bytes: 1 << 20, () => {
    (whole, chunks) = assemble(sizes, unit: if is_large { 25_000 } else { 1 })
    damaged_at = damage.map(percent => whole.size * percent / 100)
    if damaged_at is some(at) {
      var damaged = copy whole
      damaged[at] = ~damaged[at]
      write_file(assembled_path(), damaged)
    }

    (client, first, last) = ranged_client(range, whole.size)
    reply = client.get("{timestep_path}/file")
    wanted = whole[first..last + 1]
    needed = chunks.filter(chunk => chunk.start <= last and first < chunk.end)
    if damaged_at is none or not needed.any(chunk => chunk.has(damaged_at else -1)) {
      expect reply.status() == (if range is none { 200 } else { 206 }) and reply.bytes() == wanted
    } else if reply.end is :truncated {
      expect wanted.starts_with(reply.bytes())
    } else {
      expect is_refused(reply, 503, "file_damaged")
    }
  })
}

// Writes to the open file itself, as a failing disk would, where `write_file` might replace it.
fn damage_in_place(path: Str, at: Int, byte: u8, cuts_short: Bool) {
  main_host().edit_disk(disk => {
    edit bytes = disk.files.get(path) else panic("the file is there")
    if cuts_short { bytes.truncate(at) } else { bytes[at] = byte }
  })
}

type ReadNumber = Int where 1 <= it <= 12  // Each download below makes at least this many reads.

test "whenever a file is damaged during its download, no wrong byte is sent" (
  held_read: ReadNumber,
  damage: Percent,
  cuts_short: Bool,
  is_range: Bool,
) {
  set_time_limit(120s)
  with_server(batch_bytes: 1 << 20, () => {
    (whole, _) = assemble([[3]], unit: 100_000)
    (path, at) = (assembled_path(), whole.size * damage / 100)
    range: (Percent, Percent)? = if is_range { (10, 90) } else { none }
    (client, first, last) = ranged_client(range, whole.size)
    (reply, _) = simulate(
      replay: "slow(Disk.read_at_yielding, {held_read}, 5s)",
      () => tasks.all(
        () => client.get("{timestep_path}/file"),
        () => {
          wait(1s)
          damage_in_place(path, at, ~whole[at], cuts_short)
        },
      ),
    )

    wanted = whole[first..last + 1]
    if reply.end is :truncated {
      expect wanted.starts_with(reply.bytes())
    } else if reply.status() == 503 {
      expect reply.text_at("error") == "file_damaged"
    } else {
      expect reply.status() == (if is_range { 206 } else { 200 }) and reply.bytes() == wanted
    }
  })
}

test "a download answers conditions and odd ranges as HTTP says" {
  with_server(() => {
    _ = FakeRank { rank: 0, of: 1 }.upload(["ab", "cd"])
    expect reaches("assembled")
    (path, tag) = ("{timestep_path}/file", file_of(0).header("etag"))
    expect file_of(0).header("accept-ranges") == "bytes"
    expect anonymous().call("HEAD", path, "").header("content-length") == "4"

    unchanged = anonymous().with_header("if-none-match", tag).get(path)
    expect unchanged.status() == 304 and unchanged.header("etag") == tag
    expect anonymous().with_header("if-match", `"other"`).get(path).status() == 412

    past_the_end = anonymous().with_header("range", "bytes=4-").get(path)
    expect past_the_end.status() == 416 and past_the_end.header("content-range") == "bytes */4"

    tail = anonymous().with_header("range", "bytes=-3")
    expect tail.get(path).header("content-range") == "bytes 1-3/4"
    expect tail.with_header("if-range", tag).get(path).body == "bcd"
    expect tail.with_header("if-range", `"other"`).get(path).body == "abcd"
  })
}

test "a download doesn't go on into a run that's purged, a later one of its name, or a later attempt" {
  var state = State {}
  _ = slabs.declare(edit state, ("cmip", 0, 0), 1, 2, Moment.epoch(), "first")
  _ = slabs.add_chunk(edit state, ("cmip", 0, 0, 0), Upload { offset: 0, size: 2, sha256: "ab" })
  source = Published {
    key: ("cmip", 0),
    folder_id: "first",
    attempt: 1,
    file: AssembledFile { id: "file", size: 2 },
    reuse: none,
  }

  span = Span { start: 0, end: 2 }
  expect next_pieces(state, source, none, span).pieces == [Piece { span, sha256: "ab" }]

  state.runs.put("cmip", Run { folder_id: "first", rewinds: [Range { from: 1 }] })
  expect next_pieces(state, source, none, span).pieces == [Piece { span, sha256: "ab" }]

  state.runs.put(
    "cmip",
    each(
      Run { folder_id: "first", purge_at: Moment.epoch() },
      Run { folder_id: "later" },
      Run { folder_id: "first", rewinds: [Range { from: 0 }] },
    ),
  )
  expect next_pieces(state, source, none, span) fails error.Error { status: 404, .. }
}

test "a range of an empty file is the whole file, or is past its end" {
  with_server(() => {
    _ = FakeRank { rank: 0, of: 1 }.upload([])
    expect reaches("assembled")
    for (range, status) in [("0-", 200), ("-3", 200), ("1-", 416)] {
      reply = anonymous().with_header("range", "bytes={range}").get("{timestep_path}/file")
      expect reply.status() == status
    }
  })
}

fn assemble_one(contents: Str) {
  expect FakeRank { rank: 0, of: 1 }.upload([contents]) == [201, 201] and reaches("assembled")
}

test "a download that's resumed isn't finished from a later run of the same name" {
  with_server(() => {
    assemble_one("old bytes")
    purge_and_wait()
    assemble_one("new stuff")

    // This is what `curl -C -` and `wget -c` send, once they have "old ".
    rest = anonymous().with_header("range", "bytes=4-").get("{timestep_path}/file")
    expect is_refused(rest, 428, "name_reused")
    expect file_of(0).body == "new stuff"
  })
}

type Event =
  | rerun
  | restart
  | purge_and_resend
  | purge_another_run
  | rewind_and_resend
  | rewind_others

type Events = List<Event> where it.size <= 4

table Condition | header: Str | names_the_file: Bool {
  nothing       | "accept"    | false
  any_file      | "if-match"  | false
  a_date        | "if-range"  | false
  if_range      | "if-range"  | true
  if_match      | "if-match"  | true
}

fn Condition.value(self, tag: Str) -> Text {
  match self {
    :nothing => "*/*"
    :any_file => "*"
    :a_date => "Mon, 01 Mar 2027 09:00:00 GMT"
    :if_range | :if_match => tag
  }
}

// The client has `received` bytes of the first run's file, which was "000".
fn expect_resumed(first_tag: Str, received: Int, condition: Condition, contents: Str) {
  resumer = anonymous().with_header(condition.header, condition.value(first_tag))
  rest = resumer.with_header("range", "bytes={received}-").get("{timestep_path}/file")
  match rest.status() {
    200 => expect rest.body == contents
    206 => expect "0".repeat(received) + rest.body == contents
    416 => expect "0".repeat(received) == contents  // The client takes it to have the whole file.
    412 => expect condition is :if_match and file_of(0).header("etag") != first_tag
    else => expect rest.status() == 428 and contents != "000" and not condition.names_the_file
  }
}

test "whatever happens before a download is resumed, it ends as one attempt's file or is refused" (
  events: Events,
) {
  set_time_limit(120s)
  with_server(() => {
    var contents = "000", latest_attempt = 1
    assemble_one(contents)
    first_tag = file_of(0).header("etag")
    for number, event in events {
      match event {
        :rerun => {
          expect ask_to_rerun().status() == 202
          expect reaches("assembled")
        }
        :restart => {
          kill()
          start([])
        }
        :purge_and_resend => {
          purge_and_wait()
          latest_attempt = 1
          contents = "{number + 1}".repeat(3)
          assemble_one(contents)
        }
        :purge_another_run => {
          _ = FakeRank { rank: 0, of: 1, run: "other" }.declare(1)
          purge_and_wait("other")
        }
        :rewind_and_resend => {
          latest_attempt += 1
          begin_attempt(latest_attempt, from: 0)
          contents = "{number + 1}".repeat(3)
          fill(0, [contents], attempt: latest_attempt)
        }
        :rewind_others => {
          latest_attempt += 1
          begin_attempt(latest_attempt, from: 1)
        }
      }
    }

    for condition in Condition.all {
      for received in 1..=3 { expect_resumed(first_tag, received, condition, contents) }
    }

    // A client that names the current file can always have a range of it.
    current = anonymous().with_header(each("if-range", "if-match"), file_of(0).header("etag"))
    part = current.with_header("range", "bytes=1-").get("{timestep_path}/file")
    expect part.status() == 206 and part.body == contents[1..]
  })
}

test "a range of a later attempt's file needs its etag" {
  with_server(() => {
    for timestep in 0..2 { fill(timestep, ["aa", "aa"]) }
    old_tag = file_of(1).header("etag")
    begin_attempt(2, from: 1)
    fill(1, ["BB", "CC"], attempt: 2)

    (client, path) = (anonymous().with_header("range", "bytes=2-3"), "/runs/cmip/timesteps/1/file")
    expect client.get(path).status() == 428
    whole = client.with_header("if-range", old_tag).get(path)
    expect whole.status() == 200 and whole.body == "BBCC"
    part = client.with_header("if-range", file_of(1).header("etag")).get(path)
    expect part.status() == 206 and part.body == "CC"
    untouched = client.get("{timestep_path}/file")
    expect untouched.status() == 206 and untouched.body == "aa"
  })
}

test "a download that races a rewind is one attempt's file, or is refused" {
  set_time_limit(120s)
  with_server(() => {
    fill(0, ["aa", "aa"])
    since = checkpoint()
    delay = 10ms * each(0..12)
    (reply, _) = simulate(
      only: [],
      () => tasks.all(
        () => {
          wait(delay)
          file_of(0)
        },
        () => {
          begin_attempt(2, from: 0)
          fill(0, ["B", "CCC"], attempt: 2)
        },
      ),
    )

    if reply.status() == 200 {
      expect reply.body is "aaaa" | "BCCC"
    } else {
      expect reply.text_at("error") is "not_found" | "not_assembled"
    }

    expect not since.was_logged("is damaged")
  })
}

test "a download that's held up until the next attempt is assembled ends with the old bytes" {
  with_server(() => {
    fill(0, ["aa", "aa"])
    (reply, _) = simulate(
      replay: "slow(Disk.read_at_yielding, 1, 5s)",
      () => tasks.all(
        () => file_of(0),
        () => {
          wait(1s)
          begin_attempt(2, from: 0)
          fill(0, ["B", "CCC"], attempt: 2)
        },
      ),
    )

    expect reply.status() == 200 and reply.body == "aaaa"
  })
}

test "a download of a lost or damaged file says that an operator must re-run it" {
  with_server(() => {
    fill(0, ["abcd"])
    for (damage, code) in [(Damage.lost, "file_missing"), (Damage.changed, "file_damaged")] {
      damage.apply(assembled_path())
      for reply in [file_of(0), latest_file()] {
        expect is_refused(reply, 503, code)
        expect reply.text_at("message").contains("an operator must re-run the assembly")
      }

      expect status_of(0).text_at("status") == "assembled"
      expect ask_to_rerun().status() == 202
      expect reaches("assembled") and file_of(0).body == "abcd"
    }
  })
}

test "each address says why a range needs the etag, and a lost file comes before any condition" {
  with_server(() => {
    fill(0, ["abcd"], run: "r")
    expect ask_to_rewind(2, from: 0, run: "r").status() == 201
    fill(0, ["ABCD"], attempt: 2, run: "r")
    (path, reason) = each(
      ("/runs/r/timesteps/0/file", "a purge or a rewind may have replaced this file"),
      ("/runs/r/latest/file", "the latest may have been another file"),
    )

    client = anonymous().with_header("range", "bytes=1-2")
    refused = client.get(path)
    expect is_refused(refused, 428, "name_reused")
    expect refused.text_at("message") == "{reason}, so send its etag as if-range"

    tag = anonymous().call("HEAD", path, "").header("etag")
    part = client.with_header("if-match", tag).get(path)
    expect part.status() == 206 and part.body == "BC"
    expect client.with_header("if-none-match", tag).get(path).status() == 304

    remove_file("data/assembled/{tag.trim_chars("\"")}")
    expect is_refused(client.get(path), 503, "file_missing")
    expect is_refused(anonymous().with_header("if-none-match", tag).get(path), 503, "file_missing")
  })
}

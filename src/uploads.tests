import codec
import random
import tasks
import server/scenarios {
  Reply, anonymous, checkpoint, count_files_containing, kill, main_host, power_loss, start,
  stored_rows,
}
import ./fake_ranks { FakeRank, raw_put, send_and_half_close }
import ./scenes { Damage, file_of, is_refused, reaches, status_of, with_server }

with scenarios

test "a declaration outlasts a crash, and can't be changed" {
  with_server(() => {
    rank = FakeRank { rank: 0, of: 2 }
    expect rank.declare(5).status() == 201
    kill()
    start([])
    expect rank.declare(5).status() == 200
    expect rank.declare(6).text_at("error") == "different_size"
    expect FakeRank { rank: 1, of: 3 }.declare(5).text_at("error") == "different_ranks"
    expect FakeRank { rank: 1, of: 3, timestep: 1 }.declare(5).status() == 201
  })
}

test "a declaration that's out of range saves nothing" {
  with_server(() => {
    expect FakeRank { rank: 2, of: 2 }.declare(5).text_at("error") == "rank_out_of_range"
    expect FakeRank { rank: 0, of: 0 }.declare(5).status() == 400
    expect FakeRank { rank: 0, of: 65_537 }.declare(5).status() == 400
    expect FakeRank { rank: 0, of: 2 }.declare(-1).status() == 400
    expect FakeRank { rank: 0, of: 2 }.declare((1 << 40) + 1).status() == 400
    expect FakeRank { rank: -1, of: 2 }.declare(5).status() == 404
    expect FakeRank { rank: 0, of: 2, run: "a%20b" }.declare(5).status() == 404
    expect status_of(0).status() == 404
  })
}

test "the status names the missing and the incomplete ranks" {
  with_server(() => {
    _ = FakeRank { rank: 1, of: 4 }.declare(5)
    _ = FakeRank { rank: 2, of: 4 }.declare(0)
    _ = FakeRank { rank: 0, of: 4, timestep: 1 }.declare(0)
    _ = FakeRank { rank: 3, of: 4, run: "cmip2" }.declare(0)
    expect status_of(0).json_at("missing_ranks") == "[0,3]"
    expect status_of(0).json_at("incomplete_ranks") == "[1]"
  })
}

test "a slab is complete only when its chunks cover it exactly once" {
  with_server(() => {
    rank = FakeRank { rank: 0, of: 1 }
    expect rank.send(0, 0, "ab").text_at("error") == "undeclared"
    _ = rank.declare(6)
    expect rank.send(2, 4, "ef").status() == 201
    expect rank.send(0, 0, "ab").status() == 201
    expect rank.send(1, 1, "bc").text_at("error") == "overlap"
    expect rank.send(1, 2, "cde").text_at("error") == "overlap"
    expect rank.send(1, 0, "ab").text_at("error") == "overlap"
    expect rank.send(3, 6, "g").text_at("error") == "past_the_end"
    expect rank.send(3, 1 << 40, "g").text_at("error") == "past_the_end"
    expect rank.send(1, 2, "").text_at("error") == "empty_chunk"
    expect rank.send(1, -1, "c").status() == 400
    expect status_of(0).json_at("incomplete_ranks") == "[0]"

    expect rank.send(1, 2, "cd").status() == 201
    expect status_of(0).json_at("incomplete_ranks") == "[]"
  })
}

test "a chunk that arrives again is acknowledged only if it's the same" {
  with_server(() => {
    rank = FakeRank { rank: 0, of: 1 }
    _ = rank.declare(40)
    expect rank.send(0, 0, "first bytes").status() == 201
    power_loss()
    start([])
    expect rank.send(0, 0, "first bytes").status() == 200
    expect rank.send(0, 0, "other bytes").text_at("error") == "different_bytes"
    expect rank.send(0, 0, "first").text_at("error") == "different_bytes"
    expect rank.send(0, 20, "first bytes").text_at("error") == "different_offset"
    expect count_files_containing("first bytes") == 1 and count_files_containing("other bytes") == 0
  })
}

test "an idempotency key doesn't get different bytes acknowledged" {
  with_server(() => {
    rank = FakeRank { rank: 0, of: 1 }
    _ = rank.declare(2)
    client = anonymous().with_header("idempotency-key", "same")
    expect client.call_with_bytes("PUT", rank.chunk_path(0, 0), "ab").status() == 201
    expect client.call_with_bytes("PUT", rank.chunk_path(0, 0), "xy").text_at("error")
      == "different_bytes"
  })
}

test "of two chunks that race for the same bytes, only one is accepted" {
  with_server(() => {
    rank = FakeRank { rank: 0, of: 1 }
    _ = rank.declare(9)
    second_number = each(0, 1)
    (first, second) = simulate(
      only: [],
      () => tasks.all(
        () => rank.send(0, 0, "<ab>").status(),
        () => rank.send(second_number, 0, "<xyz>").status(),
      ),
    )
    expect [first, second].sorted() == [201, 409]
    expect count_files_containing("<ab>") == (if first == 201 { 1 } else { 0 })
    expect count_files_containing("<xyz>") == (if second == 201 { 1 } else { 0 })
  })
}

test "whatever fails, an acknowledged chunk is still there" {
  set_time_limit(120s)
  with_server(() => {
    rank = FakeRank { rank: 0, of: 2 }
    _ = rank.declare(2)
    reply = simulate(() => rank.send(0, 0, "ab"))
    power_loss()
    start([])
    again = rank.send(0, 0, "ab").status()
    expect again == 200 or (again == 201 and reply.end is not :status(201))
    power_loss()
    start([])
    _ = FakeRank { rank: 1, of: 2 }.declare(0)
    expect reaches("assembled") and file_of(0).body == "ab"
  })
}

test "ranks that half-close at the same time get all of their replies" {
  with_server(() => {
    replies = simulate(only: [], () => tasks.map_index(3, rank => FakeRank { rank, of: 3 }.upload([
      "ab", "c",
    ])))
    expect replies.all(statuses => statuses == [201, 201, 201])
    expect status_of(0).json_at("missing_ranks") == "[]"
    expect status_of(0).json_at("incomplete_ranks") == "[]"
  })
}

test "a chunk that's half-closed before its end is refused, logged and not kept" {
  with_server(() => {
    rank = FakeRank { rank: 0, of: 1 }
    _ = rank.declare(4)
    since = checkpoint()
    expect send_and_half_close(raw_put(rank.chunk_path(7, 0), "abcd").trim_suffix("d")) == [408]
    expect since.log_lines()
      .any(line => line.contains(`"rank":"0","chunk":"7"`) and line.contains(`"status":408`))
    expect rank.send(7, 0, "wxyz").status() == 201
  })
}

test "a refused chunk is logged with its reason, and a repeat isn't" {
  with_server(() => {
    rank = FakeRank { rank: 1, of: 2, timestep: 9 }
    since = checkpoint()
    _ = rank.upload(["ab"])
    expect rank.upload(["ab"]) == [200, 200] and not since.was_logged("refused a chunk")
    expect rank.upload(["xy"]) == [200, 409]
    expect since.was_logged(
      `"msg":"refused a chunk","run":"cmip","timestep":"9","rank":"1","chunk":"0","reason":"different_bytes"`
    )
  })
}

test "a rank can ask which of its bytes have yet to arrive" {
  with_server(() => {
    rank = FakeRank { rank: 0, of: 1 }
    expect anonymous().get(rank.slab_path()).status() == 404
    _ = rank.declare(6)
    _ = rank.send(1, 2, "cd")
    expect anonymous().get(rank.slab_path()).body
      == `{"size":6,"gaps":[{"start":0,"end":2},{"start":4,"end":6}]}`
  })
}

test "a chunk that races its own repeat is stored once, and both are acknowledged" {
  with_server(() => {
    rank = FakeRank { rank: 0, of: 1 }
    _ = rank.declare(2)
    statuses = simulate(only: [], () => tasks.map_index(2, _ => rank.send(0, 0, "ab").status()))
    expect statuses.sorted() == [200, 201]
    expect reaches("assembled") and file_of(0).body == "ab"
  })
}

fn used_disk_bytes() -> Int {
  main_host().edit_disk(disk => disk.files.values().sum(bytes => bytes.trim_chars("\0").size))
}

// Sends a byte at each offset, and returns how much the disk gained with the last one.
fn cost_of_last_chunk(timestep: Int, offsets: [Int]) -> Int {
  rank = FakeRank { rank: 0, of: 2, timestep }
  _ = rank.declare(1_000_000)
  var before = 0
  for number, offset in offsets {
    if number == offsets.size - 1 { before = used_disk_bytes() }
    expect rank.send(number, offset, "x").status() == 201
  }

  used_disk_bytes() - before
}

test "a chunk costs no more to record when its slab has many gaps" {
  with_server(() => {
    alone = cost_of_last_chunk(0, [0])
    expect 0 < cost_of_last_chunk(1, List.filled_by(300, number => 2 * number)) <= 2 * alone
  })
}

type Stride = Int where 1 <= it <= 3

test "in whatever order chunks arrive, recording them costs about the same" (
  seed: u64,
  stride: Stride,
) {
  set_time_limit(120s)
  var offsets = List.filled_by(300, number => stride * number), rng = random.new(seed)
  rng.shuffle(edit offsets)
  with_server(() => {
    alone = cost_of_last_chunk(0, [0])
    before = used_disk_bytes()
    _ = cost_of_last_chunk(1, offsets)
    expect used_disk_bytes() - before <= 2 * alone * offsets.size
  })
}

test "whatever fails, a chunk that loses a race doesn't remove the winner's file" {
  set_time_limit(120s)
  with_server(() => {
    rank = FakeRank { rank: 0, of: 1 }
    _ = rank.declare(2)
    contents = ["ab", "xy", "xy"]
    replies = simulate(() => tasks.map(contents, bytes => rank.send(0, 0, bytes)))
    winner = if rank.send(0, 0, "xy").status() == 409 { "ab" } else { "xy" }
    for at, reply in replies {
      if reply.end is :status(200 | 201) { expect contents[at] == winner }
    }

    expect reaches("assembled") and file_of(0).body == winner
  })
}

fn FakeRank.send_encoded(self, encoding: Str, bytes: [u8]) -> Reply {
  anonymous()
    .with_header("content-encoding", encoding)
    .call_with_bytes("PUT", @chunk_path(0, 0), bytes)
}

fn gzipped_zeros() -> List<u8> {
  codec.from_hex("1f8b080000000000020363601805a360140c77000080170b06e8030000")
    else panic("it's hex")
}

test "a compressed chunk is refused and logged, whatever is stored" {
  with_server(() => {
    rank = FakeRank { rank: 0, of: 1 }
    zeros = List.filled(1000, u8(0))
    _ = rank.declare(1000)
    since = checkpoint()
    refused = rank.send_encoded("gzip", gzipped_zeros())
    expect is_refused(refused, 415, "encoded_chunk")
    expect since.was_logged(
      `"msg":"refused a chunk","run":"cmip","timestep":"0","rank":"0","chunk":"0","reason":"encoded_chunk"`
    )
    expect anonymous().get(rank.slab_path()).json_at("gaps") == `[{"start":0,"end":1000}]`

    expect rank.send(0, 0, zeros).status() == 201
    expect reaches("assembled") and file_of(0).bytes() == zeros
    expect rank.send_encoded("br", zeros).status() == 415
    expect FakeRank { rank: 0, of: 1, timestep: 1 }.send_encoded("gzip", gzipped_zeros()).status()
      == 415
  })
}

test "the requests that follow an encoded chunk on a half-closed connection are answered" {
  with_server(() => {
    rank = FakeRank { rank: 0, of: 1 }
    requests = raw_put(rank.slab_path(), `{"ranks":1,"size":4}`)
      + raw_put(rank.chunk_path(0, 0), "ab", "content-encoding: identity, gzip\r\n")
      + raw_put(rank.chunk_path(0, 0), "ab", "content-encoding: Identity\r\n")
      + raw_put(rank.chunk_path(1, 2), "cd")
    expect send_and_half_close(requests) == [201, 415, 201, 201]
    expect reaches("assembled") and file_of(0).body == "abcd"
  })
}

test "compressed bytes with no header are ordinary bytes, and a declaration's header is ignored" {
  with_server(() => {
    rank = FakeRank { rank: 0, of: 1 }
    client = anonymous().with_header("content-encoding", "gzip")
    expect client.put(rank.slab_path(), `{"ranks":1,"size":29}`).status() == 201
    expect rank.send(0, 0, gzipped_zeros()).status() == 201
    expect reaches("assembled") and file_of(0).bytes() == gzipped_zeros()
  })
}

table Coding     | text: Str       | is_plain: Bool {
  empty          | ""              | true
  identity       | "identity"      | true
  shouted        | " IDENTITY\t"   | true
  gzip           | "GZip"          | false
  unknown        | "identity2"     | false
  with_parameter | "identity;q=1"  | false
  two_words      | "identity gzip" | false
  not_ascii      | "é"             | false
}

type Codings = List<Coding> where it.size <= 2
type EncodingLines = List<Codings> where it.size <= 3

// What the service has of the chunk, and its status if it isn't encoded.
table Held    | status: Int {
  no_slab     | 404
  nothing     | 201
  the_same    | 200
  damaged     | 200
  other_bytes | 409
}

fn Held.prepare(self, rank: FakeRank) {
  if self is not :no_slab { _ = rank.declare(4) }
  if self is :the_same | :damaged { _ = rank.send(0, 0, "<ab>") }
  if self is :damaged { Damage.changed.apply(rank.chunk_file(0)) }
  if self is :other_bytes { _ = rank.send(0, 0, "<xy>") }
}

test "a chunk gets 415 and changes no file exactly when some coding isn't identity" (
  lines: EncodingLines,
  held: Held,
) {
  with_server(() => {
    rank = FakeRank { rank: 0, of: 2 }
    held.prepare(rank)

    var headers = ""
    for line in lines {
      headers += "Content-Encoding: {line.map(coding => coding.text).join(",")}\r\n"
    }

    request = raw_put(rank.chunk_path(0, 0), "<ab>", headers)
    is_plain = lines.all(line => line.all(coding => coding.is_plain))
    expect send_and_half_close(request) == [if is_plain { held.status } else { 415 }]
    is_kept = held is :the_same or (is_plain and held.status < 300)
    expect count_files_containing("<ab>") == if is_kept { 1 } else { 0 }
  })
}

test "a run begins as attempt 1, and takes no other attempt's uploads" {
  with_server(() => {
    (first, later) =
      (FakeRank { rank: 0, of: 1, attempt: 1 }, FakeRank { rank: 0, of: 1, attempt: 2 })
    expect later.declare(2).text_at("error") == "wrong_attempt"
    expect later.send(0, 0, "ab").text_at("message") == "the timestep belongs to attempt 1"
    expect anonymous().get("/runs/cmip").status() == 404

    expect first.upload(["ab"]) == [201, 201] and later.upload(["ab"]) == [409, 409]
    expect FakeRank { rank: 0, of: 1 }.upload(["ab"]) == [200, 200]
    expect status_of(0).int_at("attempt") == 1
  })
}

test "an attempt has to be a whole number from 1 up" {
  with_server(() => {
    rank = FakeRank { rank: 0, of: 1 }
    for attempt in ["0", "-1", "", "1.0", "1e0", "one", "%201", "1&attempt=2"] {
      declared = anonymous().put("{rank.slab_path()}?attempt={attempt}", `{"ranks":1,"size":2}`)
      sent = anonymous().call_with_bytes("PUT", "{rank.chunk_path(0, 0)}&attempt={attempt}", "ab")
      expect declared.status() == 400 and sent.status() == 400
    }
  })
}

test "a resumed upload is refused, and its slab is finished by the whole chunk" {
  with_server(() => {
    rank = FakeRank { rank: 0, of: 1 }
    since = checkpoint()
    requests = raw_put(rank.slab_path(), `{"ranks":1,"size":6}`)
      + raw_put(rank.chunk_path(0, 0), "def", "content-range: bytes 3-5/6\r\n")
      + raw_put(rank.chunk_path(1, 3), "def")
    expect send_and_half_close(requests) == [201, 400, 201]
    expect since.was_logged(
      `"msg":"refused a chunk","run":"cmip","timestep":"0","rank":"0","chunk":"0","reason":"partial_chunk"`
    )
    expect anonymous().get(rank.slab_path()).json_at("gaps") == `[{"start":0,"end":3}]`

    expect rank.send(0, 0, "abc").status() == 201
    expect reaches("assembled") and file_of(0).body == "abcdef"
    resumer = anonymous().with_header("content-range", "bytes 0-2/3")
    repeat = resumer.call_with_bytes("PUT", rank.chunk_path(0, 0), "abc")
    expect is_refused(repeat, 400, "partial_chunk")
    zipped = resumer.with_header("content-encoding", "gzip")
    expect zipped.call_with_bytes("PUT", rank.chunk_path(0, 0), "abc").status() == 415
  })
}

// A header's line, and the status that it's refused with.
table Header  | line: Str                               | refusal: Int? {
  resumed     | "content-range: bytes 4-7/8"            | 400
  whole_range | "Content-Range: bytes 0-3/4"            | 400
  other_unit  | "CONTENT-RANGE: é"                      | 400
  empty_range | "content-range:"                        | 400
  gzip        | "content-encoding: gzip"                | 415
  wrong_md5   | "content-md5: Q2hlY2sgSW50ZWdyaXR5IQ==" | none
  range       | "range: bytes=1-2"                      | none
}

type Headers = List<Header> where it.size <= 3

test "a chunk with any content-range stores and mends nothing, and other headers are ignored" (
  headers: Headers,
  held: Held,
) {
  with_server(() => {
    rank = FakeRank { rank: 0, of: 2 }
    held.prepare(rank)
    before = stored_rows()
    lines = headers.map(header => "{header.line}\r\n").join("")
    refusal = headers.filter_map(header => header.refusal).max()
    expect send_and_half_close(raw_put(rank.chunk_path(0, 0), "<ab>", lines))
      == [refusal else held.status]
    if refusal is not none { expect stored_rows() == before }
    is_kept = held is :the_same or (refusal is none and held.status < 300)
    expect count_files_containing("<ab>") == if is_kept { 1 } else { 0 }
  })
}

test "an upload with two faults gets the refusal that comes first, and changes nothing" {
  with_server(() => {
    rank = FakeRank { rank: 0, of: 2, run: "r" }
    expect is_refused(rank.send(0, 0, ""), 404, "undeclared")
    expect rank.declare(4).status() == 201 and rank.send(0, 0, "ab").status() == 201

    expect is_refused(rank.send(0, 1, "xy"), 409, "different_offset")
    expect is_refused(rank.send(0, 0, ""), 409, "different_bytes")
    expect is_refused(rank.send(1, 9, ""), 400, "empty_chunk")
    expect is_refused(rank.send(1, 1, "wxyz"), 409, "past_the_end")
    expect is_refused(FakeRank { ..rank, of: 3 }.declare(5), 409, "different_ranks")
    expect is_refused(FakeRank { ..rank, rank: 3, of: 3 }.declare(5), 400, "rank_out_of_range")
    expect anonymous().get(rank.slab_path()).body == `{"size":4,"gaps":[{"start":2,"end":4}]}`
  })
}

test "the longest name and the highest rank are accepted, and the next of each gets 404" {
  with_server(() => {
    expect FakeRank { rank: 0, of: 1, run: "r".repeat(100) }.declare(2).status() == 201
    expect FakeRank { rank: 0, of: 1, run: "r".repeat(101) }.declare(2).status() == 404

    highest = FakeRank { rank: 65_535, of: 65_536, run: "r", timestep: 1 }
    expect highest.declare(2).status() == 201
    expect FakeRank { ..highest, rank: 65_536 }.declare(2).status() == 404
  })
}

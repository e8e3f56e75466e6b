// What a repeat does for a chunk whose file is lost or damaged.
import tasks
import server/scenarios {
  Checkpoint, becomes_true, checkpoint, consistently, count_writes_containing, kill, main_host,
  power_loss, read_file, remove_file, set_disk_fault, start, wait, write_file,
}
import ./fake_ranks { FakeRank }
import ./scenes {
  Damage, ask_to_purge, ask_to_rerun, file_of, is_gone, is_refused, reaches, set_free_bytes,
  status_of, with_server,
}

with scenarios

const first = FakeRank { rank: 0, of: 2 }
const second = FakeRank { rank: 1, of: 2 }

fn mend_count(since: Checkpoint) -> Int {
  since.log_lines().count(line => line.contains("mended a chunk"))
}

fn has_failed_on(rank: Int) -> Bool {
  view = status_of(0)
  view.text_at("status") == "failed"
    and view.int_at("damaged_chunk.rank") == rank
    and view.int_at("damaged_chunk.number") == 0
}

fn fails_on(rank: Int) -> Bool { becomes_true(5m, () => has_failed_on(rank)) }

fn ends_assembled() -> Bool {
  reaches("assembled")
    and not status_of(0).contains("damaged_chunk")
    and file_of(0).body == "abcdef"
}

fn send_both() {
  expect first.upload(["abcd"]) == [201, 201] and second.upload(["ef"]) == [201, 201]
  expect ends_assembled()
}

test "a repeat mends a lost chunk, and its failed timestep is assembled" {
  with_server(() => {
    _ = first.upload(["abcd"])
    remove_file(first.chunk_file(0))
    _ = second.upload(["ef"])
    expect fails_on(0)

    since = checkpoint()
    expect first.send(0, 0, "abcd").status() == 200
    expect since.was_logged(`"msg":"mended a chunk","run":"cmip","timestep":0,"rank":0,"chunk":0`)
    expect ends_assembled() and mend_count(since) == 1
  })
}

test "only the first bytes and offset mend a chunk, even one that's not known to be damaged" {
  with_server(() => {
    _ = first.upload(["abcd"])
    path = first.chunk_file(0)
    write_file(path, "abXd")
    other_bytes = first.send(0, 0, "abXd")
    expect is_refused(other_bytes, 409, "different_bytes")
    other_offset = first.send(0, 1, "abcd")
    expect is_refused(other_offset, 409, "different_offset")
    expect read_file(path) == "abXd"

    expect first.send(0, 0, "abcd").status() == 200
    expect status_of(0).text_at("status") == "waiting"
    expect status_of(0).json_at("missing_ranks") == "[1]"
    kill()
    start([])
    _ = second.upload(["ef"])
    expect ends_assembled()
  })
}

fn fail_a_rerun_with_both_damaged() {
  send_both()
  write_file(first.chunk_file(0), "ab")
  remove_file(second.chunk_file(0))
  expect ask_to_rerun().status() == 202
  expect fails_on(0) and file_of(0).body == "abcdef"
}

test "once the named chunk is mended, the timestep names the next damaged one" {
  with_server(batch_bytes: each(1, 1000), () => {
    fail_a_rerun_with_both_damaged()
    expect first.send(0, 0, "abcd").status() == 200
    expect fails_on(1) and file_of(0).body == "abcdef"
    expect second.send(0, 0, "ef").status() == 200
    expect ends_assembled()
  })
}

test "mending another chunk leaves a failed timestep as it is" {
  with_server(() => {
    fail_a_rerun_with_both_damaged()
    since = checkpoint()
    expect second.send(0, 0, "ef").status() == 200
    expect consistently(5s, () => has_failed_on(0)) and not since.was_logged("is damaged")
    expect first.send(0, 0, "abcd").status() == 200
    expect ends_assembled()
  })
}

// The fault `:full` fails every write. With no free bytes, a file can still reuse its own space.
fn set_full(is_full: Bool, fails_every_write: Bool) {
  if fails_every_write {
    set_disk_fault(if is_full { :full } else { :ok })
  } else {
    set_free_bytes(if is_full { 0 } else { 1_000_000_000 })
  }
}

test "mending leaves an assembled file alone, and a full disk refuses only a damaged chunk" {
  with_server(() => {
    fails_every_write = each(true, false)
    send_both()
    tag = file_of(0).header("etag")
    since = checkpoint()
    remove_file(first.chunk_file(0))
    expect first.send(0, 0, "abcd").status() == 200
    expect consistently(5s, () => status_of(0).text_at("status") == "assembled")
    expect file_of(0).header("etag") == tag

    set_full(true, fails_every_write)
    expect second.send(0, 0, "ef").status() == 200 and mend_count(since) == 1
    remove_file(second.chunk_file(0))
    if not fails_every_write { set_full(true, false) }  // That freed its two bytes.
    expect second.send(0, 0, "ef").status() == 507 and mend_count(since) == 1

    set_full(false, fails_every_write)
    expect second.send(0, 0, "ef").status() == 200 and mend_count(since) == 2
    expect ask_to_rerun().status() == 202
    expect ends_assembled() and file_of(0).header("etag") != tag
  })
}

test "a repeat of the named chunk starts its assembly if it's sound again, even on a full disk" {
  with_server(() => {
    _ = first.upload(["abcd"])
    path = first.chunk_file(0)
    remove_file(path)
    _ = second.upload(["ef"])
    expect fails_on(0)

    write_file(path, "abcd")
    fails_every_write = each(false, true)
    set_full(true, fails_every_write)
    since = checkpoint()

    // If not even the store's reserve can be written, a 200 would leave the timestep failed.
    expect first.send(0, 0, "abcd").status() == if fails_every_write { 507 } else { 200 }
    wait(5s)
    set_full(false, fails_every_write)
    if fails_every_write { expect first.send(0, 0, "abcd").status() == 200 }
    expect ends_assembled() and mend_count(since) == 0
  })
}

test "a repeat of a sound chunk writes nothing" {
  with_server(() => {
    _ = first.upload(["abcd"])
    writes = count_writes_containing("abcd")
    expect first.send(0, 0, "abcd").status() == 200 and count_writes_containing("abcd") == writes
  })
}

test "a repeat mends a chunk that the disk fails to read" {
  with_server(() => {
    _ = first.upload(["abcd"])
    since = checkpoint()
    reply = simulate(
      replay: "error(Disk.read_at_yielding, 1, failed(other))",
      () => first.send(0, 0, "abcd"),
    )
    expect reply.status() == 200 and mend_count(since) == 1
  })
}

test "a repeat mends a chunk whose whole folder is lost" {
  with_server(() => {
    _ = first.upload(["abcd"])
    path = first.chunk_file(0)
    folder = path.cut_last('/').0
    remove_file(path)
    main_host().edit_disk(disk => disk.folders.retain((name, _) => name != folder))
    expect not main_host().edit_disk(disk => disk.is_folder(folder))
    expect first.send(0, 0, "abcd").status() == 200 and read_file(path) == "abcd"
  })
}

test "whatever fails, a repeat that's acknowledged outlasts a power cut" {
  set_time_limit(120s)
  with_server(() => {
    _ = first.upload(["abcd"])
    path = first.chunk_file(0)
    each(Damage.lost, Damage.changed).apply(path)

    // The second try may find what the first one left, and take it for a sound chunk.
    _ = simulate(() => first.send(0, 0, "abcd"))
    expect first.send(0, 0, "abcd").status() == 200
    power_loss()
    start([])
    expect read_file(path) == "abcd"
  })
}

test "whatever fails, a failed timestep is assembled once its chunk's repeat is acknowledged" {
  set_time_limit(120s)
  with_server(batch_bytes: 1000, () => {
    _ = first.upload(["abcd"])
    remove_file(first.chunk_file(0))
    _ = second.upload(["ef"])
    expect fails_on(0)
    reply = simulate(() => first.send(0, 0, "abcd"))
    if reply.end is not :status(200) { expect first.send(0, 0, "abcd").status() == 200 }
    power_loss()
    start([])
    expect ends_assembled()
  })
}

test "repeats that race an assembly leave it no reason to fail" {
  set_time_limit(120s)
  with_server(() => {
    send_both()
    Damage.changed.apply(first.chunk_file(0))
    delay = 500ms * each(0..8)
    set_disk_fault(:slow(500ms))
    simulate(only: [], () => {
      _ = tasks.map_index(3, task => if task == 0 {
        wait(delay)
        expect ask_to_rerun().status() == 202
      } else {
        wait(2s)
        expect first.send(0, 0, "abcd").status() == 200
      })
    })

    expect consistently(30s, () => not has_failed_on(0))
    expect ends_assembled()
  })
}

test "an assembly that read a chunk before it was mended doesn't fail on it afterwards" {
  set_time_limit(120s)
  with_server(() => {
    _ = first.upload(["abcd"])
    _ = second.declare(2)
    each(Damage.lost, Damage.changed).apply(first.chunk_file(0))
    simulate(only: [:slow], () => {
      expect second.send(0, 0, "ef").status() == 201
      expect first.send(0, 0, "abcd").status() == 200
      expect consistently(30s, () => not has_failed_on(0))
    })

    expect ends_assembled()
  })
}

test "whatever fails as repeats race a purge, none of the run comes back" {
  set_time_limit(120s)
  with_server(() => {
    rank = FakeRank { rank: 0, of: 2 }
    _ = rank.upload(["old a", "old b"])
    remove_file(rank.chunk_file(0))
    simulate(() => {
      _ = tasks.all(
        () => tasks.map_index(2, at => rank.send(at, 5 * at, ["old a", "old b"][at])),
        () => ask_to_purge(),
      )
      wait(1s)
    })

    if status_of(0).status() == 404 {
      expect is_gone("old ")
    } else {
      expect read_file(rank.chunk_file(1)) == "old b"
    }
  })
}

import tasks
import server/scenarios {
  Checkpoint, anonymous, becomes_true, checkpoint, consistently, count_files_containing,
  count_writes_containing, kill, main_host, power_loss, read_file_bytes, remove_file, send_sigterm,
  set_disk_fault, start, start_build, wait, write_file,
}
import ./fake_ranks { FakeRank }
import ./scenes {
  ask_to_rerun, file_of, file_starting_with, is_refused, reaches, set_free_bytes, status_of,
  timestep_path, with_server,
}

with scenarios

test "slabs are joined in rank order, whatever order they arrive in" {
  with_server(batch_bytes: each(1, 3, 1000), () => {
    _ = FakeRank { rank: 3, of: 5 }.upload(["f", "gh"])
    _ = FakeRank { rank: 1, of: 5 }.upload([])
    _ = FakeRank { rank: 2, of: 5 }.upload(["e"])
    _ = FakeRank { rank: 4, of: 5 }.upload([])

    // It's a chunk's offset that places it, and not its number.
    first = FakeRank { rank: 0, of: 5 }
    _ = first.declare(4)
    _ = first.send(0, 1, "bcd")
    wait(1m)
    expect file_of(0).text_at("error") == "not_assembled"

    _ = first.send(1, 0, "a")
    expect reaches("assembled")
    expect file_of(0).body == "abcdefgh" and status_of(0).int_at("file_bytes") == 8
    expect anonymous().with_header("range", "bytes=2-4").get("{timestep_path}/file").body == "cde"
  })
}

test "a timestep of empty slabs is an empty file" {
  with_server(() => {
    _ = FakeRank { rank: 0, of: 1 }.upload([])
    expect reaches("assembled") and file_of(0).status() == 200 and file_of(0).body == ""
  })
}

test "ranks that finish at the same time start one assembly" {
  with_server(() => {
    simulate(only: [], () => {
      _ = tasks.map_index(3, rank => FakeRank { rank, of: 3 }.upload(["<{rank}", ">"]))
      expect reaches("assembled")
    })

    expect file_of(0).body == "<0><1><2>" and count_files_containing("<0><1><2>") == 1
  })
}

test "whatever fails during assembly, the file is right and nothing is resent" {
  set_time_limit(120s)
  with_server(() => {
    _ = FakeRank { rank: 0, of: 2 }.upload(["ab", "c"])
    last = FakeRank { rank: 1, of: 2 }
    _ = last.declare(2)
    reply = simulate(() => {
      sent = last.send(0, 0, "de")
      wait(1s)
      sent
    })

    if reply.end is not :status(201) { _ = last.send(0, 0, "de") }
    expect reaches("assembled")
    power_loss()
    start([])
    expect file_of(0).body == "abcde"
  })
}

test "after a restart, an assembly goes on where it stopped" {
  with_server(() => {
    _ = FakeRank { rank: 0, of: 2 }.upload(["first chunk", "-", "-", "-", "-", "-", "-", "-"])
    set_disk_fault(:slow(1s))
    _ = FakeRank { rank: 1, of: 2 }.declare(0)
    expect becomes_true(1m, () => count_files_containing("first chunk--") == 1)
    expect reaches("assembling") and file_of(0).status() == 409

    match each(0..3) {
      0 => kill()
      1 => power_loss()
      else => send_sigterm()
    }

    expect count_files_containing("first chunk-------") == 0
    writes = count_writes_containing("first chunk")
    set_disk_fault(:ok)
    start_build(1, [])
    expect reaches("assembled") and file_of(0).body == "first chunk-------"
    expect count_writes_containing("first chunk") == writes
  })
}

test "only an operator can re-run an assembly, and only a complete one" {
  with_server(() => {
    expect ask_to_rerun().status() == 404
    _ = FakeRank { rank: 0, of: 2 }.upload(["ab"])
    expect ask_to_rerun().text_at("error") == "incomplete"
    _ = FakeRank { rank: 1, of: 2 }.upload(["c"])
    stranger = anonymous().with_header("authorization", "Bearer [REDACTED]")
    expect ask_to_rerun(client: anonymous()).status() == 401
    expect ask_to_rerun(client: stranger).status() == 401
    expect ask_to_rerun().status() == 202
  })
}

test "re-runs leave one new file, and the old one is served until then" {
  with_server(() => {
    _ = FakeRank { rank: 0, of: 1 }.upload(["<a", "b", "c>"])
    expect reaches("assembled")
    first_tag = file_of(0).header("etag")

    set_disk_fault(:slow(1s))
    for _ in 0..2 {
      expect ask_to_rerun().status() == 202
      wait(2s)
      expect reaches("assembling") and file_of(0).body == "<abc>"
    }

    set_disk_fault(:ok)
    expect reaches("assembled") and file_of(0).body == "<abc>"
    expect file_of(0).header("etag") != first_tag
    wait(1s)
    expect count_files_containing("<a") == 2  // the first chunk and the new file
  })
}

test "whatever fails during a re-run, the file is right and no other is left behind" {
  set_time_limit(120s)
  with_server(() => {
    _ = FakeRank { rank: 0, of: 1 }.upload(["<a", "b>"])
    expect reaches("assembled")
    simulate(() => {
      _ = ask_to_rerun()
      wait(1s)
    })

    expect file_of(0).body == "<ab>"
    expect reaches("assembled") and file_of(0).body == "<ab>"
    expect becomes_true(5m, () => count_files_containing("<ab>") == 1)
  })
}

test "a chunk that the disk has damaged is named, and never assembled" {
  with_server(() => {
    _ = FakeRank { rank: 1, of: 2 }.upload(["-", "chunk"])
    path = file_starting_with("chunk")
    stored = read_file_bytes(path) else panic("it was just found")
    match each(0..3) {
      0 => write_file(path, stored.replace("chunk", "chink"))
      1 => write_file(path, stored[..3])
      else => remove_file(path)
    }

    since = checkpoint()
    _ = FakeRank { rank: 0, of: 2 }.upload(["start"])
    expect reaches("failed") and file_of(0).status() == 409
    expect status_of(0).json_at("damaged_chunk") == `{"rank":1,"number":1}`
    expect since.was_logged("a stored chunk is damaged")
    expect becomes_true(1s, () => count_files_containing("start-") == 0)

    write_file(path, stored)
    _ = ask_to_rerun()
    expect reaches("assembled") and file_of(0).body == "start-chunk"
  })
}

test "an assembly whose unfinished file is lost or cut short begins again" {
  with_server(() => {
    _ = FakeRank { rank: 0, of: 2 }.upload(["<a", "b", "c", "d", "e", "f", "g>"])
    set_disk_fault(:slow(1s))
    _ = FakeRank { rank: 1, of: 2 }.declare(0)
    expect becomes_true(1m, () => count_files_containing("<abc") == 1)
    kill()
    path = file_starting_with("<abc")
    if each(true, false) { remove_file(path) } else { write_file(path, "<a") }
    set_disk_fault(:ok)
    start([])
    expect reaches("assembled") and file_of(0).body == "<abcdefg>"
  })
}

test "a re-run brings back a finished file that was lost" {
  with_server(() => {
    _ = FakeRank { rank: 0, of: 1 }.upload(["<a", "b>"])
    expect reaches("assembled")
    remove_file(file_starting_with("<ab>"))
    expect file_of(0).status() == 503
    _ = ask_to_rerun()
    expect reaches("assembled") and file_of(0).body == "<ab>"
  })
}

test "no part of a finished file is sent if it has the wrong length, until a re-run mends it" {
  with_server(() => {
    _ = FakeRank { rank: 0, of: 1 }.upload(["ab", "cd"])
    expect reaches("assembled")
    tag = file_of(0).header("etag")
    kill()
    write_file(file_starting_with("abcd"), each("", "ab", "abc", "abcde"))
    start([])

    since = checkpoint()
    for client in [
      anonymous(),
      anonymous().with_header("range", "bytes=0-1"),
      anonymous().with_header("if-none-match", tag),
    ] {
      reply = client.get("{timestep_path}/file")
      expect is_refused(reply, 503, "file_damaged")
    }

    expect since.was_logged("needs a re-run")
    expect ask_to_rerun().status() == 202
    expect reaches("assembled") and file_of(0).body == "abcd"
  })
}

fn unreadable_lines(since: Checkpoint) -> List<Text> {
  since.log_lines().filter(line => line.contains("a stored chunk can't be read"))
}

test "a chunk that can't be read is named at each try, and is assembled once it can be" {
  with_server(() => {
    first = FakeRank { rank: 0, of: 2 }
    _ = first.declare(2)
    _ = first.send(7, 0, "aa")
    since = checkpoint()
    faults = [1, 2, 3].map(call => "error(Disk.read_at_yielding, {call}, failed(other))")
    simulate(replay: faults.join(", "), () => {
      _ = FakeRank { rank: 1, of: 2 }.declare(0)
      expect consistently(2s, () => status_of(0).text_at("status") == "assembling")
      wait(1m)
    })

    lines = unreadable_lines(since)
    expect lines.size == 3
    expect lines.all(line => line.contains(`"run":"cmip",`))
    expect lines.all(line => line.contains(`"timestep":0,"rank":0,"chunk":7`))
    expect status_of(0).text_at("status") == "assembled" and file_of(0).body == "aa"
  })
}

type ReadError = other | busy | denied | too_many | invalid
type Trouble = read_fails(ReadError) | open_is_denied | folder_in_its_place | no_room_to_write
type Place = Int where 0 <= it < 4

test "whatever holds up an assembly, the log names a chunk just if that chunk can't be read" (
  trouble: Trouble,
  place: Place,
) {
  with_server(batch_bytes: 1 << 20, () => {
    chunks = ["a", "b"].map(text => text.repeat(20_000))
    for rank in 0..2 {
      _ = FakeRank { rank, of: 3, timestep: 5 }.upload([chunks[0], chunks[1]])
    }

    (rank, number) = (place / 2, place % 2)
    path = FakeRank { rank, of: 3, timestep: 5 }.chunk_file(number)
    var faults = ""
    match trouble {
      // Each chunk takes two reads, of which the second finds its end.
      :read_fails(reason) =>
        faults = "error(Disk.read_at_yielding, {2 * place + 1}, failed({reason}))"
      :open_is_denied => main_host().edit_disk(disk => disk.denied = [path])
      :folder_in_its_place => {
        remove_file(path)
        write_file("{path}/inside", "")
      }
      :no_room_to_write => set_free_bytes(10_000 + 20_000 * place)
    }

    since = checkpoint()
    simulate(only: [], replay: faults, () => {
      expect FakeRank { rank: 2, of: 3, timestep: 5 }.declare(0).status() == 201
      wait(500ms)
    })

    expect status_of(5).text_at("status") == "assembling"
    lines = unreadable_lines(since)
    expect lines.size == if trouble is :no_room_to_write { 0 } else { 1 }
    expect lines.all(line => line.contains(`"run":"cmip",`))
    expect lines.all(line => line.contains("\"timestep\":5,\"rank\":{rank},\"chunk\":{number}"))
  })
}

import tasks
import server/scenarios {
  Reply, anonymous, becomes_true, count_files_containing, count_writes_containing, kill, power_loss,
  send_sigterm, set_disk_fault, start, start_build, wait,
}
import ./fake_ranks { FakeRank }
import ./main

with scenarios

// Each chunk is a batch of its own, so that even a small timestep is assembled in several.
fn with_server(scene: fn()) { scenarios.run(main.main, settings: ["BATCH_BYTES=1"], scene) }

const timestep_path = "/runs/cmip/timesteps/0"

fn download() -> Reply { anonymous().get("{timestep_path}/file") }

fn reaches(status: Str) -> Bool {
  becomes_true(5m, () => anonymous().get(timestep_path).text_at("status") == status)
}

test "slabs are joined in rank order, whatever order they arrive in" {
  batch_bytes = each(1, 3, 1000)
  scenarios.run(main.main, settings: ["BATCH_BYTES={batch_bytes}"], () => {
    _ = FakeRank { rank: 3, of: 5 }.upload(["f", "gh"])
    _ = FakeRank { rank: 1, of: 5 }.upload([])
    _ = FakeRank { rank: 2, of: 5 }.upload(["e"])
    _ = FakeRank { rank: 4, of: 5 }.upload([])

    // It's a chunk's offset that places it, and not its number.
    first = FakeRank { rank: 0, of: 5 }
    _ = first.declare(4)
    _ = first.send(0, 1, "bcd")
    wait(1m)
    expect download().text_at("error") == "not_assembled"

    _ = first.send(1, 0, "a")
    expect reaches("assembled")
    expect download().body == "abcdefgh"
      and anonymous().get(timestep_path).int_at("file_bytes") == 8
    expect anonymous().with_header("range", "bytes=2-4").get("{timestep_path}/file").body == "cde"
  })
}

test "a timestep of empty slabs is an empty file" {
  with_server(() => {
    _ = FakeRank { rank: 0, of: 1 }.upload([])
    expect reaches("assembled") and download().status() == 200 and download().body == ""
  })
}

test "ranks that finish at the same time start one assembly" {
  with_server(() => {
    simulate(only: [], () => {
      _ = tasks.map_index(3, rank => FakeRank { rank, of: 3 }.upload(["<{rank}", ">"]))
      expect reaches("assembled")
    })

    expect download().body == "<0><1><2>" and count_files_containing("<0><1><2>") == 1
  })
}

test "whatever fails during assembly, the file is right and nothing is resent" {
  with_server(() => {
    _ = FakeRank { rank: 0, of: 2 }.upload(["ab", "c"])
    last = FakeRank { rank: 1, of: 2 }
    _ = last.declare(2)
    reply = simulate(() => {
      sent = last.send(0, 0, "de")
      wait(1s)
      sent
    })

    if reply.end is not :status(201) { _ = last.send(0, 0, "de") }
    expect reaches("assembled")
    power_loss()
    start([])
    expect download().body == "abcde"
  })
}

test "after a restart, an assembly goes on where it stopped" {
  with_server(() => {
    _ = FakeRank { rank: 0, of: 2 }.upload(["first chunk", "-", "-", "-", "-", "-", "-", "-"])
    set_disk_fault(:slow(1s))
    _ = FakeRank { rank: 1, of: 2 }.declare(0)
    expect becomes_true(1m, () => count_files_containing("first chunk--") == 1)
    expect reaches("assembling") and download().status() == 409

    match each(0..3) {
      0 => kill()
      1 => power_loss()
      else => send_sigterm()
    }

    expect count_files_containing("first chunk-------") == 0
    writes = count_writes_containing("first chunk")
    set_disk_fault(:ok)
    start_build(1, [])
    expect reaches("assembled") and download().body == "first chunk-------"
    expect count_writes_containing("first chunk") == writes
  })
}

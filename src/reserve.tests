// Purges and rewinds on a disk that's full, and gives back the room of what's removed.
import tasks
import server/scenarios {
  anonymous, becomes_true, checkpoint, kill, main_host, remove_file, send_sigterm, start, wait,
}
import ./fake_ranks { FakeRank, raw_put, send_and_half_close }
import ./scenes {
  ask_to_purge, ask_to_rewind, file_count, is_rewinding, purge_and_wait, resent, set_free_bytes,
  with_server,
}

with scenarios

// The store writes the key of each row that it removes, so a long name needs fewer rows to fill its
// own reserve. slow/full_disk.py has a short one, and 200,000 slabs.
const long_name = "r".repeat(100)

fn declare_slabs(timesteps: Int, ranks: Int, size: Int = 1) {
  for timestep in 0..timesteps {
    requests = List.filled_by(
      ranks,
      rank => raw_put(
        FakeRank { rank, of: ranks, run: long_name, timestep }.slab_path(),
        "\{\"ranks\":{ranks},\"size\":{size}}",
      ),
    )
    expect send_and_half_close(requests.join("")) == List.filled(ranks, 201)
  }
}

const filler = FakeRank { rank: 0, of: 1, run: "filler" }

// Leaves a little room, and sends a third run's chunks until none fits.
fn fill_disk() {
  expect filler.declare(1 << 30).status() == 201
  set_free_bytes(200_000)
  var offset = 0
  for size in [65_536, 4096] {
    while filler.send(offset, offset, "x".repeat(size)).status() != 507 { offset += size }
  }
}

test "on a full disk, a purge or a rewind of many slabs and no chunks ends, and so does another" {
  set_time_limit(120s)
  with_server(batch_bytes: 1 << 20, () => {
    _ = FakeRank { rank: 0, of: 1, run: "old" }.upload(["o".repeat(1 << 20)])
    declare_slabs(timesteps: 30, ranks: 400)
    fill_disk()

    is_rewind = each(false, true)
    if is_rewind {
      expect ask_to_rewind(2, from: 0, run: long_name).status() == 201
      wait(1s)
    } else {
      purge_and_wait(long_name)
    }

    purge_and_wait("old")
    next = FakeRank { rank: 0, of: 1, run: long_name, attempt: if is_rewind { 2 } else { 1 } }
    expect resent(() => next.declare(2)).status() == 201 and next.send(0, 0, "aa").status() == 201
  })
}

// Each of these frees no room as it goes, and takes more to remove than the store's own reserve.
table Rows          | timesteps: Int | ranks: Int | size: Int {
  slabs             | 30             | 400        | 1
  waiting_timesteps | 6000           | 1          | 1
  empty_files       | 2500           | 1          | 0
}

fn is_removed(is_rewind: Bool) -> Bool {
  has_no_rows = if is_rewind {
    not is_rewinding(FakeRank { rank: 0, of: 1, run: long_name, attempt: 2 }.send(0, 0, "a"))
  } else {
    not anonymous().get("/runs").contains(long_name)
  }

  has_no_rows and file_count("assembled") == 0
}

test "whatever a run holds, it's removed on a full disk, through a kill and as ranks take any room" {
  set_time_limit(240s)
  (rows, is_rewind) = (each(Rows.all), each(false, true))
  with_server(() => {
    declare_slabs(rows.timesteps, rows.ranks, rows.size)
    expect becomes_true(10m, () => not anonymous().get("/").contains("assembling"))
    expect filler.declare(1 << 30).status() == 201
    set_free_bytes(0)

    reply = if is_rewind {
      ask_to_rewind(2, from: 0, run: long_name)
    } else {
      ask_to_purge(long_name)
    }

    expect reply.status() == if is_rewind { 201 } else { 202 }
    kill()
    start([])
    var offset = 0
    expect becomes_true(5m, () => {
      statuses = tasks.map_index(4, at => {
        filler.send(offset + at, (offset + at) << 16, "x".repeat(1 << (10 + 2 * at))).status()
      })

      offset += 4
      expect statuses.all(status => status is 201 | 507)
      is_removed(is_rewind)
    })

    purge_and_wait("filler")
  })
}

fn reserve_size() -> Int {
  main_host().edit_disk(disk => disk.files.get("data/reserve")?.size else 0)
}

test "the reserve grows with the rows, is made if it's missing, and is given back by a purge" {
  with_server(() => {
    declare_slabs(timesteps: 10, ranks: 400)
    expect reserve_size() == 3 * step_bytes
    kill()
    remove_file("data/reserve")  // as in an earlier release's DATA
    start([])
    expect becomes_true(1s, () => reserve_size() == 3 * step_bytes)
    purge_and_wait(long_name)
    expect becomes_true(1s, () => reserve_size() == step_bytes)
  })
}

test "while the reserve can't be made up, only what would add to the disk gets 507" {
  with_server(() => {
    rank = FakeRank { rank: 0, of: 2 }
    expect rank.declare(2).status() == 201 and rank.send(0, 0, "a").status() == 201
    send_sigterm()
    remove_file("data/reserve")
    set_free_bytes(100_000)
    start([])

    expect rank.send(1, 1, "b").status() == 507
    expect FakeRank { rank: 1, of: 2 }.declare(2).status() == 507
    expect rank.send(0, 0, "a").status() == 200 and rank.send(0, 0, "x").status() == 409
    expect rank.declare(3).status() == 409

    set_free_bytes(1 << 20)
    expect rank.send(1, 1, "b").status() == 201
  })
}

test "a chunk gets the same 507, whether it's the chunk or the reserve that has no room" {
  with_server(() => {
    rank = FakeRank { rank: 0, of: 2 }
    expect rank.declare(200_000).status() == 201
    is_reserve_lost = each(false, true)
    if is_reserve_lost {
      send_sigterm()
      remove_file("data/reserve")
    }

    set_free_bytes(100_000)
    if is_reserve_lost { start([]) }
    since = checkpoint()
    refused = rank.send(0, 0, "a".repeat(200_000))
    expect refused.status() == 507
    expect refused.body == `{"error":"full","message":"there's no room to save it"}`
    expect since.was_logged(`"reason":"full","detail":"there's no room to save it","status":507`)
  })
}

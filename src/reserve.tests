// Purges and rewinds on a disk that's full, and gives back the room of what's removed.
import server/scenarios { anonymous, becomes_true, main_host, wait }
import ./fake_ranks { FakeRank, raw_put, send_and_half_close }
import ./scenes { ask_to_rewind, operator, resent, with_server }

with scenarios

// The store writes the key of each row that it removes, so a long name needs fewer rows to fill its
// own reserve. slow/full_disk.py has a short one, and 200,000 slabs.
const long_name = "r".repeat(100)

fn declare_slabs(timesteps: Int, ranks: Int) {
  for timestep in 0..timesteps {
    requests = List.filled_by(
      ranks,
      rank => raw_put(
        FakeRank { rank, of: ranks, run: long_name, timestep }.slab_path(),
        "\{\"ranks\":{ranks},\"size\":1}",
      ),
    )
    expect send_and_half_close(requests.join("")) == List.filled(ranks, 201)
  }
}

const filler = FakeRank { rank: 0, of: 1, run: "filler" }

// Leaves a little room, and sends a third run's chunks until none fits.
fn fill_disk() {
  expect filler.declare(1 << 30).status() == 201
  main_host().edit_disk(disk => disk.free_bytes = 200_000)
  var offset = 0
  for size in [65_536, 4096] {
    while filler.send(offset, offset, "x".repeat(size)).status() != 507 { offset += size }
  }
}

fn is_purged(run: Str) -> Bool {
  operator().delete("/runs/{run}").status() == 202
    and becomes_true(1m, () => not anonymous().get("/runs").contains("being purged"))
}

test "on a full disk, a purge or a rewind of many slabs and no chunks ends, and so does another" {
  set_time_limit(120s)
  with_server(batch_bytes: 1 << 20, () => {
    _ = FakeRank { rank: 0, of: 1, run: "old" }.upload(["o".repeat(1 << 20)])
    declare_slabs(timesteps: 30, ranks: 400)
    fill_disk()

    is_rewind = each(false, true)
    if is_rewind {
      expect ask_to_rewind(2, from: 0, run: long_name).status() == 201
      wait(1s)
    } else {
      expect is_purged(long_name)
    }

    expect is_purged("old")
    next = FakeRank { rank: 0, of: 1, run: long_name, attempt: if is_rewind { 2 } else { 1 } }
    expect resent(() => next.declare(2)).status() == 201 and next.send(0, 0, "aa").status() == 201
  })
}

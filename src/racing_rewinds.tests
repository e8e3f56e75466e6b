// What a rewind does to uploads and assemblies that are under way.
import tasks
import server/scenarios { count_files_containing, power_loss, read_file, remove_file, start, wait }
import ./fake_ranks { FakeRank }
import ./scenes {
  ask_to_rerun, ask_to_rewind, begin_attempt, file_of, fill, is_gone, is_unknown, reaches,
  with_server,
}

with scenarios

test "whatever fails as a chunk races a rewind, its timestep keeps all of its bytes or none" {
  set_time_limit(120s)
  with_server(batch_bytes: 1000, () => {
    rank = FakeRank { rank: 0, of: 1 }
    _ = rank.declare(10)
    _ = rank.send(0, 0, "old a")
    (_, reply) = simulate(() => {
      replies = tasks.all(() => rank.send(1, 5, "old b"), () => ask_to_rewind(2, from: 0))
      wait(1s)
      replies
    })

    if reply.end is :status(201) { expect is_unknown(0) }
    if is_unknown(0) {
      expect is_gone("old ")
      power_loss()
      start([])
      expect is_unknown(0) and count_files_containing("old ") == 0
    } else {
      _ = rank.send(1, 5, "old b")
      expect reaches("assembled") and file_of(0).body == "old aold b"
    }
  })
}

test "a rewind removes a save that was cut off, even if its file can't be locked" {
  with_server(() => {
    (rank, other) = (FakeRank { rank: 0, of: 1 }, FakeRank { rank: 0, of: 1, timestep: 1 })
    _ = rank.declare(5)
    _ = other.declare(5)
    cuts = "task_panic(Disk.publish, 1), task_panic(Disk.publish, 2)"
    simulate(replay: "{cuts}, error(Disk.lock, 1, failed(other))", () => {
      _ = other.send(0, 0, "other")  // so that there's a file to lock, however the next one goes
      _ = rank.send(0, 0, "old a")
      expect count_files_containing("old a") == 1
      begin_attempt(2, from: 0, through: 0)
      wait(1s)
    })

    expect is_gone("old a")
  })
}

test "a repeat that mends its chunk during a rewind leaves no file, however slow its save" {
  set_time_limit(120s)
  with_server(() => {
    rank = FakeRank { rank: 0, of: 2 }
    _ = rank.upload(["old a"])
    remove_file(rank.chunk_file(0))
    simulate(only: [:slow], () => {
      _ = tasks.all(() => rank.send(0, 0, "old a"), () => begin_attempt(2, from: 0))
    })

    expect is_unknown(0) and is_gone("old ")
  })
}

test "two attempts that send at once are never mixed, and other timesteps carry on" {
  set_time_limit(120s)
  with_server(() => {
    (stale, other) = (FakeRank { rank: 1, of: 2 }, FakeRank { rank: 0, of: 1, timestep: 1 })
    _ = FakeRank { rank: 0, of: 2 }.upload(["old a"])
    _ = stale.declare(5)
    simulate(only: [:slow], () => {
      _ = tasks.map_index(3, task => match task {
        0 => expect stale.send(0, 0, "old b").status() is 201 | 409
        1 => expect other.upload(["kept"]) == [201, 201]
        else => {
          begin_attempt(2, from: 0, through: 0)
          fill(0, ["new a", "new b"], attempt: 2)
        }
      })
    })

    expect is_gone("old ") and read_file(other.chunk_file(0)) == "kept"
    expect ask_to_rerun().status() == 202
    expect reaches("assembled") and file_of(0).body == "new anew b"
  })
}

test "of two rewinds that race for one number, only one begins it" {
  with_server(() => {
    for timestep in 0..2 { fill(timestep, ["aa"]) }
    statuses = simulate(
      only: [],
      () => tasks.map_index(2, at => ask_to_rewind(2, from: at, through: at).status()),
    )
    expect statuses.sorted() == [201, 409]
    for at, status in statuses { expect is_unknown(at) == (status == 201) }
  })
}

import tasks
import server/saved_state
import server/scenarios {
  anonymous, becomes_true, count_files_containing, power_loss, set_disk_fault, start, wait,
}
import ./fake_ranks { FakeRank }
import ./removal { rows_per_step }
import ./scenes {
  ask_to_purge, ask_to_rerun, file_of, fill, is_gone, reaches, set_free_bytes, status_of,
  with_server,
}
import ./slabs { Upload }

test "a purge removes one run's files, and frees its name" with scenarios {
  with_server(() => {
    expect ask_to_purge().status() == 404
    _ = FakeRank { rank: 0, of: 1 }.upload(["old ", "bytes"])
    _ = FakeRank { rank: 0, of: 2, timestep: 1 }.upload(["old part"])
    _ = FakeRank { rank: 0, of: 1, run: "cmip2" }.upload(["kept"])
    expect reaches("assembled")
    expect anonymous().delete("/runs/cmip").status() == 401 and file_of(0).body == "old bytes"

    expect ask_to_purge().status() == 202
    expect status_of(0).status() == 404 and file_of(0).status() == 404
    expect is_gone("old bytes") and is_gone("old part") and ask_to_purge().status() == 404
    expect file_of(0, "cmip2").body == "kept"
    expect FakeRank { rank: 0, of: 1, run: "cmip2" }.send(0, 0, "kept").status() == 200

    expect FakeRank { rank: 0, of: 1 }.send(0, 0, "old ").text_at("error") == "undeclared"
    expect FakeRank { rank: 0, of: 1 }.upload(["new"]) == [201, 201]
    expect reaches("assembled") and file_of(0).body == "new"
  })
}

test "a purge that races an upload and an assembly leaves no file" with scenarios {
  with_server(() => {
    _ = FakeRank { rank: 0, of: 2 }.upload(["old a", "old b"])
    last = FakeRank { rank: 1, of: 2 }
    _ = last.declare(5)
    delay = each(0ms, 1s, 4s, 8s)
    set_disk_fault(:slow(500ms))
    simulate(only: [], () => {
      _ = tasks.all(
        () => last.send(0, 0, "old c"),
        () => {
          wait(delay)
          expect ask_to_purge().status() == 202
        },
      )

      wait(30s)
    })

    expect status_of(0).status() == 404 and is_gone("old a") and is_gone("old c")
  })
}

test "whatever fails, a purge that was accepted is finished" with scenarios {
  set_time_limit(120s)
  with_server(() => {
    _ = FakeRank { rank: 0, of: 1 }.upload(["old a", "old b"])
    expect reaches("assembled")
    reply = simulate(() => {
      sent = ask_to_purge()
      wait(1s)
      sent
    })

    if reply.end is not :status(202) { _ = ask_to_purge() }
    expect status_of(0).status() == 404 and is_gone("old a")
  })
}

test "a purge works on a full disk" with scenarios {
  with_server(() => {
    _ = FakeRank { rank: 0, of: 1 }.upload(["old a", "old b"])
    late = FakeRank { rank: 0, of: 1, timestep: 1 }
    _ = late.declare(4)
    expect reaches("assembled")

    set_free_bytes(0)
    expect late.send(0, 0, "more").status() == 507
    expect FakeRank { rank: 0, of: 1 }.send(0, 0, "old a").status() == 200
    expect ask_to_purge().status() == 202 and is_gone("old a")
  })
}

test "a run takes no uploads between the steps of its purge" {
  var state = State {}, tx = saved_state.fake_tx("", Moment.epoch())
  for timestep in 0..3 {
    _ = slabs.declare(edit state, ("cmip", timestep, 0), 1, 2, tx.now, "id")
    _ = slabs.add_chunk(edit state, ("cmip", timestep, 0, 0), Upload {
      offset: 0,
      size: 1,
      sha256: "a",
    })
  }

  state.runs.put("cmip", Run { folder_id: "id", purge_at: Moment.epoch() })
  var steps = 0
  while state.runs.has("cmip") {
    expect state.timestep(("cmip", 2)) is none
    expect slabs.declare(edit state, ("cmip", 9, 0), 1, 2, tx.now, "id") fails :purging
    expect slabs.add_chunk(edit state, ("cmip", 2, 0, 1), Upload {
      offset: 1,
      size: 1,
      sha256: "b",
    }) fails :purging

    remove_some(edit state, edit tx, "cmip", limit: 2)
    steps += 1
  }

  expect steps == 4
  expect state.chunks.size() == 0 and state.slabs.size() == 0 and state.timesteps.size() == 0
}

fn is_purging() -> Bool { anonymous().get("/runs").contains("cmip (being purged)") }

test "a purge of many steps takes nothing from runs with like names, which go on taking uploads"
    with scenarios {
  set_time_limit(120s)
  with_server(() => {
    // Each table has more rows than one step removes. The last timestep has a file.
    for timestep in 0..rows_per_step {
      expect FakeRank { rank: 0, of: 2, timestep }.upload(["old part"]) == [201, 201]
    }

    _ = FakeRank { rank: 0, of: 1, timestep: rows_per_step }.upload(["old ", "file"])
    others = ["cmi", "cmip-", "cmip2"]
    for run in others { _ = FakeRank { rank: 0, of: 2, run }.upload(["<{run}"]) }
    expect becomes_true(1m, () => count_files_containing("old file") == 1)

    set_disk_fault(:slow(1s))
    expect ask_to_purge().status() == 202
    declared = tasks.map(others, run => FakeRank { rank: 1, of: 2, run }.declare(1).status())
    expect is_purging()
    if each(false, true) {
      power_loss()
      set_disk_fault(:ok)
      start([])
    }

    sent = tasks.map(others, run => FakeRank { rank: 1, of: 2, run }.send(0, 0, ">").status())
    expect declared == [201, 201, 201] and sent == [201, 201, 201]

    set_disk_fault(:ok)
    expect becomes_true(1m, () => not is_purging())
    expect is_gone("old part") and is_gone("old file")
    for run in others {
      expect FakeRank { rank: 0, of: 2, run }.upload(["<{run}"]) == [200, 200]
      expect ask_to_rerun(0, run).status() == 202
      expect reaches("assembled", 0, run, time: 1m)
      expect file_of(0, run).body == "<{run}>"
    }

    for timestep in [0, rows_per_step] {
      expect FakeRank { rank: 0, of: 3, timestep }.upload(["new"]) == [201, 201]
    }
  })
}

test "whatever fails as a chunk races a purge, the run keeps all of its bytes or none"
    with scenarios {
  set_time_limit(120s)
  with_server(() => {
    rank = FakeRank { rank: 0, of: 1 }
    _ = rank.declare(10)
    _ = rank.send(0, 0, "old a")
    simulate(() => {
      _ = tasks.all(() => rank.send(1, 5, "old b"), () => ask_to_purge())
      wait(1s)
    })

    if status_of(0).status() == 404 {
      expect is_gone("old ")
    } else {
      _ = rank.send(1, 5, "old b")
      expect reaches("assembled") and file_of(0).body == "old aold b"
    }
  })
}

test "a purge leaves a run whose name differs only in its case" with scenarios {
  with_server(() => {
    fill(0, ["aa"], run: "r")
    fill(0, ["BB"], run: "R")
    expect ask_to_purge("R").status() == 202 and file_of(0, "r").body == "aa"
    wait(1s)
    expect file_of(0, "R").status() == 404 and file_of(0, "r").body == "aa"
  })
}

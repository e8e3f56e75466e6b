import system { FakeLog }
import server/scenarios { Checkpoint, becomes_true, checkpoint, kill, start, wait }
import ./attempts { Range }
import ./fake_ranks { FakeRank }
import ./scenes { with_server }
import ./slabs
import ./state { Run }

fn reports(since: Checkpoint) -> List<Text> {
  since.log_lines().filter(line => line.contains("ranks are late"))
}

test "late ranks are logged less and less often, until they arrive" with scenarios {
  with_server(() => {
    since = checkpoint()
    _ = FakeRank { rank: 2, of: 4 }.declare(1)
    _ = FakeRank { rank: 0, of: 1, timestep: 1 }.upload(["on time"])
    wait(50s)
    kill()
    start([])
    expect reports(since).is_empty()

    wait(20s)
    [first] = reports(since) else panic("one timestep is late")
    expect first.contains(`"run":"cmip","timestep":0,"missing_count":3,"missing_ranks":"0-1,3"`)
    expect first.contains(`"incomplete_count":1,"incomplete_ranks":"2"`)

    wait(5m)
    expect reports(since).size == 3  // after 1, 2 and 4 minutes
    for rank in 0..4 { _ = FakeRank { rank, of: 4 }.upload(["a"]) }
    wait(1h, jumps: 10)
    expect reports(since).size == 3
  })
}

test "a long list of ranks is logged whole" with scenarios {
  with_server(() => {
    since = checkpoint()
    for rank in 0..600 by 2 { _ = FakeRank { rank, of: 600 }.declare(0) }
    expect becomes_true(2m, () => since.was_logged(`,597,599"`))
  })
}

test "a timestep isn't logged as late while a rewind is removing it" with Log = FakeLog.new() {
  var state = State {}, tx = saved_state.fake_tx("", Moment.epoch())
  timestep = each(0, 1)
  _ = slabs.declare(edit state, ("cmip", timestep, 0), 2, 1, tx.now, "id")
  state.runs.put("cmip", Run {
    folder_id: "id",
    rewinds: [Range { from: 1 }],
    rewind_at: Moment.epoch(),
  })

  report(edit state, edit tx, ("cmip", timestep))
  expect Log.lines.size == if timestep == 0 { 1 } else { 0 }
}

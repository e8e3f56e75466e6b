// Helpers for the tests that run the real server on a simulated network, disk and clock.
import json
import server/scenarios {
  Reply, TestClient, anonymous, becomes_true, count_files_containing, main_host, read_file,
  remove_file, wait, write_file,
}
import ./fake_ranks { FakeRank }
import ./main

pub const operator_token = "a-token-for-tests-only"

// By default each chunk is a batch of its own, so that even a small timestep takes several.
pub fn with_server(batch_bytes: Int = 1, scene: fn()) {
  scenarios.run(
    main.main,
    settings: ["OPERATOR_TOKENS=olga:{operator_token}", "BATCH_BYTES={batch_bytes}"],
    scene,
  )
}

pub fn operator() -> TestClient {
  anonymous().with_header("authorization", "Bearer {operator_token}")
}

pub const timestep_path = "/runs/cmip/timesteps/0"

pub fn reaches(status: Str, timestep: Int = 0, run: Str = "cmip", time: Duration = 5m) -> Bool {
  becomes_true(time, () => status_of(timestep, run).text_at("status") == status)
}

pub fn status_of(timestep: Int, run: Str = "cmip") -> Reply {
  anonymous().get("/runs/{run}/timesteps/{timestep}")
}

pub fn file_of(timestep: Int, run: Str = "cmip") -> Reply {
  anonymous().get("/runs/{run}/timesteps/{timestep}/file")
}

pub fn latest_status(run: Str = "cmip") -> Reply { anonymous().get("/runs/{run}/latest") }

pub const latest_file_path = "/runs/cmip/latest/file"

pub fn latest_file() -> Reply { anonymous().get(latest_file_path) }

pub fn is_unknown(timestep: Int) -> Bool {
  path = "/runs/cmip/timesteps/{timestep}"
  ["", "/slabs/0", "/file"].all(part => anonymous().get("{path}{part}").status() == 404)
    and ask_to_rerun(timestep).status() == 404
}

pub fn is_refused(reply: Reply, status: Int, code: Str) -> Bool {
  reply.status() == status and reply.text_at("error") == code
}

pub fn is_rewinding(reply: Reply) -> Bool { is_refused(reply, 503, "rewinding") }

// Sends the request again for as long as a rewind puts it off.
pub fn resent(send: fn() -> Reply) -> Reply {
  for _ in 0..1000 {
    reply = send()
    if not is_rewinding(reply) { return reply }
    wait(100ms)
  }

  panic("the rewind never ended")
}

// Sends each rank's slab as one chunk, and waits for the file.
pub fn fill(timestep: Int, slabs: [Str], attempt: Int? = none, run: Str = "cmip") {
  for rank, slab in slabs {
    sender = FakeRank { rank, of: slabs.size, run, timestep, attempt }
    expect resent(() => sender.declare(slab.size)).status() == 201
    expect sender.send(0, 0, slab).status() == 201
  }

  expect reaches("assembled", timestep, run)
}

pub fn ask_to_rerun(
  timestep: Int = 0,
  run: Str = "cmip",
  client: TestClient = operator(),
) -> Reply {
  client.post("/runs/{run}/timesteps/{timestep}/assembly", "")
}

pub fn ask_to_purge(run: Str = "cmip") -> Reply { operator().delete("/runs/{run}") }

pub fn purge_and_wait(run: Str = "cmip") {
  expect ask_to_purge(run).status() == 202
  expect becomes_true(1m, () => not anonymous().get("/runs").contains("being purged"))
}

pub fn ask_to_rewind(attempt: Int, from: Int, through: Int? = none, run: Str = "cmip") -> Reply {
  range = json.object().put("from", from)
  body = if through is some(last) { range.put("through", last).finish() } else { range.finish() }
  operator().put("/runs/{run}/attempts/{attempt}", body)
}

pub fn begin_attempt(attempt: Int, from: Int, through: Int? = none) {
  expect resent(() => ask_to_rewind(attempt, from, through)).status() == 201
}

// Returns the path of the one file that begins with this text.
pub fn file_starting_with(text: Str) -> Text {
  [path] = main_host()
      .edit_disk(disk => disk.files.filter_map((path, bytes) => if bytes.starts_with(text) {
        some(copy path)
      } else {
        none
      }))
    else panic("one file has it")
  path
}

// How many files are below DATA/chunks or DATA/assembled.
pub fn file_count(folder: Str) -> Int {
  main_host().edit_disk(disk => disk.files.keys()).count(path => path.contains("data/{folder}/"))
}

// Waits until no file has this text.
pub fn is_gone(text: Str) -> Bool { becomes_true(5m, () => count_files_containing(text) == 0) }

// Unlike the fault `:full`, this gives back the space of what's removed, as a real disk does.
pub fn set_free_bytes(bytes: Int) { main_host().edit_disk(disk => disk.free_bytes = bytes) }

pub type Damage = lost | cut_short | changed | lengthened

pub fn Damage.apply(self, path: Str) {
  text = read_file(path) else panic("the file is there")
  match self {
    :lost => remove_file(path)
    :cut_short => write_file(path, text[..text.size - 1])
    :changed => write_file(path, "{text[..text.size - 1]}X")
    :lengthened => write_file(path, "{text}X")
  }
}

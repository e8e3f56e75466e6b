// Helpers for the tests that run the real server on a simulated network, disk and clock.
import server/scenarios {
  Reply, TestClient, anonymous, becomes_true, main_host, read_file, remove_file, write_file,
}
import ./main

const operator_token = "a-token-for-tests-only"

// By default each chunk is a batch of its own, so that even a small timestep takes several.
pub fn with_server(batch_bytes: Int = 1, scene: fn()) {
  scenarios.run(
    main.main,
    settings: ["OPERATOR_TOKENS=olga:{operator_token}", "BATCH_BYTES={batch_bytes}"],
    scene,
  )
}

pub fn operator() -> TestClient {
  anonymous().with_header("authorization", "Bearer {operator_token}")
}

pub const timestep_path = "/runs/cmip/timesteps/0"

pub fn first_timestep() -> Reply { anonymous().get(timestep_path) }

pub fn download() -> Reply { anonymous().get("{timestep_path}/file") }

pub fn reaches(status: Str) -> Bool {
  becomes_true(5m, () => first_timestep().text_at("status") == status)
}

// Returns the path of the one file that begins with this text.
pub fn file_starting_with(text: Str) -> Text {
  [path] = main_host()
      .edit_disk(disk => disk.files.filter_map((path, bytes) => if bytes.starts_with(text) {
        some(copy path)
      } else {
        none
      }))
    else panic("one file has it")
  path
}

pub type Damage = lost | cut_short | changed | lengthened

pub fn Damage.apply(self, path: Str) {
  text = read_file(path) else panic("the file is there")
  match self {
    :lost => remove_file(path)
    :cut_short => write_file(path, text[..text.size - 1])
    :changed => write_file(path, "{text[..text.size - 1]}X")
    :lengthened => write_file(path, "{text}X")
  }
}

// Where the files go, and how they're written.
import settings

// A batch that uses up its job's minute of processor time is begun again, for ever. This much takes
// about 5 s, which leaves room for a slower machine.
const max_batch_bytes = 4 << 30

pub data Settings {
  chunks_folder: Path,
  assembled_folder: Path,
  reserve_file: Path,
  batch_bytes: Int,
}

pub fn read() -> Settings {
  data_folder = settings.path("DATA") else "data"
  Settings {
    chunks_folder: "{data_folder}/chunks",
    assembled_folder: "{data_folder}/assembled",
    reserve_file: "{data_folder}/reserve",
    batch_bytes: settings.int("BATCH_BYTES", min: 1, max: max_batch_bytes) else (64 << 20),
  }
}

pub fn get() -> Frozen<Settings> { settings.Given<Settings>.get() }

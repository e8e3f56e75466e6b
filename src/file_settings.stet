// Where the files go, and how they're written.
import settings

pub data Settings { chunks_folder: Path, assembled_folder: Path, batch_bytes: Int }

pub fn read() -> Settings {
  data_folder = settings.path("DATA") else "data"
  Settings {
    chunks_folder: "{data_folder}/chunks",
    assembled_folder: "{data_folder}/assembled",
    batch_bytes: settings.int("BATCH_BYTES", min: 1) else (64 << 20),
  }
}

pub fn get() -> Frozen<Settings> { settings.Given<Settings>.get() }

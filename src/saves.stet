// Keeps a list of the chunks' files that are being saved. One that a rewind has taken back may not
// be in its folder yet, so the rewind waits for it. A crash ends those saves, and empties the list.
import error
import tasks
import ./chunk_files { ChunkFile, TakenBack }

pub locked port Saves = OpenSaves

pub port type OpenSaves { files: Map<tasks.Notify, ChunkFile> = Map() }

pub fn OpenSaves.new() -> OpenSaves { OpenSaves {} }

internal fn OpenSaves.add(edit self, id: tasks.Notify, take file: ChunkFile) { @files[id] = file }

internal fn OpenSaves.remove(edit self, id: tasks.Notify) { _ = @files.swap_remove(id) }

internal fn OpenSaves.has_any(self, taken: TakenBack) -> Bool {
  @files.any((_, file) => taken.has_file(file))
}

// The file is on the list until this is dropped, even if its request panics or is stopped.
pub unique type Save { id: tasks.Notify } cleanup Saves.remove(id)

pub fn begin(file: ChunkFile) -> Save {
  save = Save { id: tasks.Notify.new() }
  Saves.add(save.id, file)
  save
}

pub fn wait_for(taken: TakenBack) {
  while Saves.has_any(taken) {
    if tasks.sleep(10ms) is not :woke { fail error.unavailable("a chunk is still being saved") }
  }
}

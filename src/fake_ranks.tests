// What a rank does in a scenario test.
import json
import server/fakes
import server/scenarios { Reply, anonymous, main_host, stored_rows }

pub data FakeRank {
  rank: Int,
  of: Int,
  run: Text = "cmip",
  timestep: Int = 0,
  attempt: Int? = none,
}

pub fn FakeRank.slab_path(self) -> Text { "/runs/{@run}/timesteps/{@timestep}/slabs/{@rank}" }

fn FakeRank.declaration_path(self) -> Text {
  @slab_path() + (@attempt.map(number => "?attempt={number}") else "")
}

fn FakeRank.declaration(self, size: Int) -> Text {
  json.object().put("ranks", @of).put("size", size).finish()
}

pub fn FakeRank.declare(self, size: Int) -> Reply {
  anonymous().put(@declaration_path(), @declaration(size))
}

pub fn FakeRank.chunk_path(self, number: Int, offset: Int) -> Text {
  "{@slab_path()}/chunks/{number}?offset={offset}"
    + (@attempt.map(attempt => "&attempt={attempt}") else "")
}

pub fn FakeRank.send(self, number: Int, offset: Int, bytes: [u8]) -> Reply {
  anonymous().call_with_bytes("PUT", @chunk_path(number, offset), bytes)
}

// Returns the path of the file that the server keeps this chunk in.
pub fn FakeRank.chunk_file(self, number: Int) -> Text {
  [run] = stored_rows("runs").filter(row => row.key.trim_chars("\"") == @run)
    else panic("the run has one row")
  paths = main_host().edit_disk(disk => disk.files.keys())
  [path] = paths.filter(
    path => path.split('/').list() is [.., "chunks", folder, name]
      and run.value.contains(folder)
      and name.starts_with("{@timestep}-{@rank}-{number}-")
  ) else panic("the chunk has one file")
  path
}

// Each line of `headers` ends with CR LF.
pub fn raw_put(path: Str, body: Str, headers: Str = "") -> Text {
  "PUT {path} HTTP/1.1\r\nhost: localhost\r\n{headers}content-type: application/json\r\ncontent-length: {body.size}\r\n\r\n{body}"
}

// Sends the requests on one connection, half-closes it, and returns the status of each reply.
pub fn send_and_half_close(requests: Str) -> List<Int> {
  (replies, _) = fakes.send_request(scenarios.port, requests, half_close: true, read_delay_ms: 0)
  replies.split_text("HTTP/1.1 ").filter_map(reply => reply.first_bytes(3).to_int())
}

// Declares a slab and sends it in these chunks, without waiting for a reply, and then half-closes.
pub fn FakeRank.upload(self, chunks: [Str]) -> List<Int> {
  var requests = raw_put(@declaration_path(), @declaration(chunks.sum(chunk => chunk.size)))
  var offset = 0
  for number, chunk in chunks {
    requests += raw_put(@chunk_path(number, offset), chunk)
    offset += chunk.size
  }

  send_and_half_close(requests)
}

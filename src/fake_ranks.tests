// What a rank does in a scenario test.
import json
import server/scenarios { Reply, anonymous }

pub data FakeRank { rank: Int, of: Int, run: Text = "cmip", timestep: Int = 0 }

pub fn FakeRank.slab_path(self) -> Text { "/runs/{@run}/timesteps/{@timestep}/slabs/{@rank}" }

pub fn FakeRank.declare(self, size: Int) -> Reply {
  anonymous().put(@slab_path(), json.object().put("ranks", @of).put("size", size).finish())
}

pub fn FakeRank.chunk_path(self, number: Int, offset: Int) -> Text {
  "{@slab_path()}/chunks/{number}?offset={offset}"
}

pub fn FakeRank.send(self, number: Int, offset: Int, bytes: [u8]) -> Reply {
  anonymous().call_with_bytes("PUT", @chunk_path(number, offset), bytes)
}

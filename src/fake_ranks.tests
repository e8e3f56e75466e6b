// What a rank does in a scenario test.
import json
import server/scenarios { Reply, anonymous }

pub data FakeRank { rank: Int, of: Int, run: Text = "cmip", timestep: Int = 0 }

pub fn FakeRank.slab_path(self) -> Text { "/runs/{@run}/timesteps/{@timestep}/slabs/{@rank}" }

pub fn FakeRank.declare(self, size: Int) -> Reply {
  anonymous().put(@slab_path(), json.object().put("ranks", @of).put("size", size).finish())
}

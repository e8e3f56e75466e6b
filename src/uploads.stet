// The routes that ranks call.
import json { Json }
import server/http { Anyone, NoLimit, Request, Response }
import server/rules
import server/verbs { Verbs }
import ./slabs
import ./state { Rank, RankCount, RunName, SlabSize, TimestepNumber, database }

pub fn add_routes(edit router: http.Router<()>) {
  // A rank that half-closes looks like a client that has left, whose write a busy server would
  // skip.
  router.with(http.Options { slow: :finish }, group => {
    group.write("PUT /runs/:run/timesteps/:timestep/slabs/:rank", declare_slab)
  })
}

data Declaration is Json { ranks: RankCount, size: SlabSize }

fn declare_slab(
  _: Anyone<NoLimit>,
  request: Request,
  run: RunName,
  timestep: TimestepNumber,
  rank: Rank,
  declared: Declaration,
) -> Response {
  database.write(request, rules.no_caller(), (state, _) => {
    receipt = slabs.declare(
      edit state,
      (run, timestep, rank),
      declared.ranks,
      declared.size,
    ) catch refusal {
      fail refusal.error()
    }

    http.empty(receipt.status)
  })
}

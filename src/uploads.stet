// The routes that ranks call.
import error
import json { Json }
import server/http { Anyone, NoLimit, Request, Response }
import server/rules
import server/verbs { Verbs }
import ./state { Rank, RunName, Slab, SlabSize, TimestepNumber, database }

pub fn add_routes(edit router: http.Router<()>) {
  // A rank that half-closes looks like a client that has left, whose write a busy server would
  // skip.
  router.with(http.Options { slow: :finish }, group => {
    group.write("PUT /runs/:run/timesteps/:timestep/slabs/:rank", declare_slab)
  })
}

data Declaration is Json { size: SlabSize }

fn declare_slab(
  _: Anyone<NoLimit>,
  request: Request,
  run: RunName,
  timestep: TimestepNumber,
  rank: Rank,
  declared: Declaration,
) -> Response {
  database.write(request, rules.no_caller(), (state, _) => {
    if state.slabs.get((run, timestep, rank)) is some(slab) {
      if slab.size != declared.size {
        fail error.conflict("the slab was declared with another size", code: "different_size")
      }

      return http.empty(200)
    }

    state.slabs.insert((run, timestep, rank), Slab { size: declared.size })
    http.empty(201)
  })
}

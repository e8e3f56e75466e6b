// A purge or a rewind can't be undone, and a route ignores whatever it doesn't read. So one that
// says more, as `?timestep=3` does, is refused before it can be taken for a wider one.
import error
import server/http { Arrived, OrderSteps, Response }

pub const purge_route = "DELETE /runs/:run"
pub const rewind_route = "PUT /runs/:run/attempts/:attempt"

// The usual order of refusals, with that one just after the 401. A handler would be too late for a
// bad path or a body that's too large.
pub data ExtrasFirst {}

pub ExtrasFirst is http.Order<Text> {
  fn answer(self, edit arrived: Arrived<Text>, steps: OrderSteps<Text>) -> Response {
    arrived.require_path()
    found = arrived.require_route()
    route = "{found.method} {arrived.pattern(found)}"
    if (route == purge_route or route == rewind_route) and arrived.request().target().has('?') {
      arrived.require_caller()
      fail error.bad_request("a purge or a rewind takes no query")
    }

    if route == purge_route and arrived.request().has_body() {
      arrived.require_caller()
      arrived.read_body(steps, 0) catch error.Error { status: 413, .. } {
        fail error.bad_request("a purge takes no body, and removes the whole run")
      }
    }

    http.UsualOrder {}.answer(edit arrived, steps)
  }
}

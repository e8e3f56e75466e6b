// The status pages, for people.
import error
import markup
import server/http { Anyone, Request, Response }
import server/page
import server/verbs { Verbs }
import ./rank_list
import ./state { RunName, State, Timestep, TimestepKey, database }
import ./status

const page_size = 50
const style: Html = embed "style.html"

pub fn add_routes(edit router: http.Router<Text>) {
  router.read("GET /", show_unfinished)
  router.read("GET /runs", show_runs)
  router.read("GET /runs/:run", show_run)
}

data Cursor is http.Query { from: Text = "" }

fn show_unfinished(_: Anyone, request: Request, cursor: Cursor) -> Response {
  database.read(request, state => {
    unfinished = state.timesteps.all_by(it => it.unfinished)
    rows = unfinished.page(cursor.from, page_size, (key, _) => timestep_row(state, key))
    respond("Unfinished timesteps", timestep_table(rows.items), rows.next)
  })
}

fn show_runs(_: Anyone, request: Request, cursor: Cursor) -> Response {
  database.read(request, state => {
    rows = state.runs.all().page<Html>(cursor.from, page_size, (name, _) => {
      item: Html = if state.is_purging(name) {
        "<li>{name} (being purged)</li>"
      } else {
        "<li>{run_link(name)}</li>"
      }

      item
    })

    respond(
      "Runs",
      if rows.items.is_empty() { nothing } else { "<ul>{rows.items}</ul>" },
      rows.next,
    )
  })
}

fn show_run(_: Anyone, request: Request, run: RunName, cursor: Cursor) -> Response {
  database.read(request, state => {
    if not state.runs.has(run) or state.is_purging(run) { fail error.not_found() }
    newest_first = state.timesteps.all().under(run).reversed()
    rows = newest_first.page(cursor.from, page_size, (key, _) => timestep_row(state, key))
    respond("Run {run}", timestep_table(rows.items), rows.next)
  })
}

const nothing: Html = "<p>There are none.</p>"

fn run_link(run: Str) -> Html { "<a href='/runs/{run}'>{run}</a>" }

fn timestep_table(rows: [Html]) -> Html {
  if rows.is_empty() { return nothing }
  """
    <table>
    <tr><th>Run</th><th>Timestep</th><th>Attempt</th><th>Status</th><th>Missing ranks</th><th>Incomplete ranks</th><th>File</th></tr>
    {rows}
    </table>
    """
}

fn timestep_row(state: State, key: TimestepKey) -> Html? {
  (run, number) = key
  timestep = try state.timestep(key)
  awaited = status.awaited_ranks(state, key, timestep.rank_count)
  download: Html = match timestep.file {
    some(file) =>
      "<a href='/runs/{run}/timesteps/{number}/file'>{file.size.with_commas()} bytes</a>"
    none => ""
  }

  row: Html = """
    <tr><td>{run_link(run)}</td><td>{number}</td><td>{state.attempt(key)}</td>
    <td>{progress(state, key, timestep)}</td>
    <td class='ranks'>{rank_list.text(awaited.missing)}</td><td class='ranks'>{rank_list.text(awaited.incomplete)}</td>
    <td>{download}</td></tr>
    """

  row
}

fn progress(state: State, key: TimestepKey, timestep: Timestep) -> Text {
  match timestep.assembly {
    :waiting => "{state.complete_slab_count(key)} of {timestep.rank_count} slabs complete"
    :running(_, position) => "assembling, {position.written.with_commas()} bytes so far"
    :finished => "assembled"
    :failed(chunk) => "failed: chunk {chunk.number} of rank {chunk.rank} is damaged"
  }
}

fn respond(title: Str, content: Html, next: Text?) -> Response {
  more: Html = if next is some(cursor) { "<p><a href='?from={cursor}'>More</a></p>" } else { "" }
  page.html(200, """
    <!doctype html><html lang='en'><meta charset='utf-8'><meta http-equiv='refresh' content='10'>
    <title>{title}</title>{style}
    <nav><a href='/'>Unfinished timesteps</a> <a href='/runs'>Runs</a></nav>
    <h1>{title}</h1>{content}{more}</html>
    """)
}

// Sends assembled files. The disk or a copy of DATA may have damaged one, so each chunk's part of
// it is compared with that chunk's hash before any of that part is sent.
import codec
import error
import io
import logging
import sha256
import server/http { Anyone, BodyWriter, Request }
import server/verbs { Verbs }
import ./assembled_files
import ./attempts { Attempt, TimestepNumber }
import ./coverage { Span }
import ./latest
import ./pieces { Piece }
import ./state { AssembledFile, Position, RunName, State, TimestepKey, database }

pub fn add_routes(edit router: http.Router<Text>) {
  // The largest chunk is hashed between two writes.
  router.with(http.Options { cpu: 5s }, group => {
    group.stream("GET /runs/:run/timesteps/:timestep/file", send_timestep)
    group.stream("GET /runs/:run/latest/file", send_latest)
  })
}

fn send_timestep(
  _: Anyone,
  edit out: http.Stream,
  request: Request,
  run: RunName,
  timestep: TimestepNumber,
) {
  claim never uses files except [files.read]

  // Nothing is sent until the file on disk is found to be as long as the one that was published.
  claim before http.Stream.send_with(_, _, _) {
    last published(_, key) returned found
      and key == (run, timestep)
      and last io.File.size returned size
      and size == found.file.size
  }

  send_file(edit out, request, published(database.state(), (run, timestep)))
}

fn send_latest(_: Anyone, edit out: http.Stream, request: Request, run: RunName) {
  claim never uses files except [files.read]
  claim before http.Stream.send_with(_, _, _) {
    last published_latest(_, name) returned found
      and name == run
      and last io.File.size returned size
      and size == found.file.size
  }

  send_file(edit out, request, published_latest(database.state(), run))
}

fn send_file(edit out: http.Stream, request: Request, source: Published) {
  opened = open_whole(source)
  size = source.file.size
  version = http.Version { tag: source.file.id, size }
  wanted = request.check_preconditions(version)
  if wanted is (:partial(_, _) | :unsatisfiable) { require_tag(request, version, source) }
  if wanted is not (:full | :partial(_, _)) { return out.send(wanted.empty_response(version)) }

  (run, timestep) = source.key
  head = http.download("{run}-{timestep}.bin", [])
    .header("etag", version.etag())
    .header("accept-ranges", "bytes")
  out.send_with(head, body => {
    if wanted is :partial(start, end) {
      body.set_range(start, end, size)
      send_span(edit body, source, opened, Span { start, end })
    } else {
      body.set_length(size)
      if size > 0 {
        send_span(edit body, source, opened, Span { start: 0, end: size })
      }
    }
  })
}

// Otherwise a client that's resuming would join parts of two runs', two attempts' or two timesteps'
// files. A re-run needs no such care, since it gives the same bytes.
fn require_tag(request: Request, version: http.Version, source: Published) {
  tag = version.etag()
  if request.header("if-range") == tag or request.header("if-match") == tag { return }
  if source.may_have_moved {
    fail error.new(
      428,
      "the latest may have been another file, so send its etag as if-range",
      code: "name_reused",
    )
  }

  if source.is_name_reused or source.attempt > 1 {
    fail error.new(
      428,
      "a purge or a rewind may have replaced this file, so send its etag as if-range",
      code: "name_reused",
    )
  }
}

data Published {
  key: TimestepKey,
  folder_id: Text,  // tells its run from a later one of the same name
  is_name_reused: Bool,
  attempt: Attempt,
  file: AssembledFile,
  may_have_moved: Bool = false,  // It was asked for as the latest, which may have been another.
}

fn published(state: State, key: TimestepKey) -> Published {
  claim if succeeds {
    result.key == key
      and state.timestep(key)?.file == result.file
      and state.attempt(key) == result.attempt
  }

  file = error.found(state.timestep(key)).file
    else fail error.conflict("the timestep hasn't been assembled yet", code: "not_assembled")
  run = state.runs.get(key.0) else panic("a timestep has a run")
  Published {
    key,
    folder_id: run.folder_id,
    is_name_reused: state.purged_names.has(key.0),
    attempt: state.attempt(key),
    file,
  }
}

fn published_latest(state: State, run: Str) -> Published {
  claim if succeeds {
    result.key == latest.find(state, run)
      and state.timestep(result.key)?.file == result.file
      and state.attempt(result.key) == result.attempt
  }

  Published {
    ..published(state, latest.find(state, run)),
    may_have_moved: latest.may_have_moved(state, run),
  }
}

fn open_whole(source: Published) -> io.File {
  opened = assembled_files.open(source.file.id) catch io.Error { reason: :missing, .. } {
    fail error.with_client_message(
      error.unavailable("the assembled file is lost, and needs a re-run", code: "file_missing"),
      "the assembled file is lost, so an operator must re-run the assembly",
    )
  }

  // An interrupted copy of DATA leaves a file short.
  if opened.size() != source.file.size { fail report_damage(source.key) }
  opened
}

// A reply that has begun can only be broken off, so the log has to say which timestep to re-run.
fn report_damage(key: TimestepKey) -> error.Error {
  logging.log(:error, "an assembled file is damaged", fields: [("run", "{key.0}")], numbers: [
    ("timestep", key.1),
  ])
  error.with_client_message(
    error.unavailable("the assembled file is damaged, and needs a re-run", code: "file_damaged"),
    "the assembled file is damaged, so an operator must re-run the assembly",
  )
}

// A download may last for hours, so this reads the store again for each batch of pieces.
fn send_span(edit body: BodyWriter, source: Published, file: io.File, span: Span) {
  var position: Position? = none
  while (position?.written else 0) < span.end {
    (batch, end) = next_pieces(database.state(), source, position, span)
    for piece in batch { send_piece(edit body, source.key, file, piece, span) }
    position = end
  }
}

fn next_pieces(
  state: State,
  source: Published,
  from: Position?,
  span: Span,
) -> (List<Piece>, Position) {
  // A download goes on only while its timestep still belongs to the same run and attempt.
  claim if succeeds {
    not state.is_hidden(source.key)
      and state.runs.row(source.key.0)?.folder_id == source.folder_id
      and state.attempt(source.key) == source.attempt
  }

  timestep = error.found(state.timestep(source.key))
  if state.runs.get(source.key.0)?.folder_id != source.folder_id { fail error.not_found() }
  if state.attempt(source.key) != source.attempt { fail error.not_found() }
  start = from else pieces.position_of(state, source.key, span.start)
  pieces.next(state, source.key, timestep.rank_count, start, span.end)
}

// The piece is read twice, since many downloads can't each hold a whole chunk in memory.
fn send_piece(edit body: BodyWriter, key: TimestepKey, file: io.File, piece: Piece, wanted: Span) {
  claim before BodyWriter.add(_, _) {
    last hash_of(_, span) returned hash and span == piece.span and hash == piece.sha256
  }

  if hash_of(file, piece.span) != piece.sha256 { fail report_damage(key) }
  start = max(piece.span.start, wanted.start)
  file.read_with(start, min(piece.span.end, wanted.end) - start, bytes => body.add(bytes))
}

fn hash_of(file: io.File, span: Span) -> Text {
  var seen = sha256.Sha256.new()
  file.read_with(span.start, span.end - span.start, bytes => seen.add(bytes))
  codec.hex(seen.digest())
}

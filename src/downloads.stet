// Sends assembled files. The disk or a copy of DATA may have damaged one, even while it's sent,
// so each byte is checked against its chunk's hash between its last read and its sending.
import error
import io
import logging
import server/http { Anyone, BodyWriter, Request }
import server/saved_state
import server/verbs { Verbs }
import ./assembled_files
import ./attempts { Attempt, TimestepNumber }
import ./blocks { Block }
import ./coverage { Span }
import ./latest
import ./pieces { Piece }
import ./state { AssembledFile, Position, RunName, State, TimestepKey, database }

pub fn add_routes(edit router: http.Router<Text>) {
  // The largest chunk is hashed between two writes.
  router.with(http.Options { cpu: 5s }, group => {
    group.stream("GET /runs/:run/timesteps/:timestep/file", send_timestep)
    group.stream("GET /runs/:run/latest/file", send_latest)
  })
}

fn send_timestep(
  _: Anyone,
  edit out: http.Stream,
  request: Request,
  run: RunName,
  timestep: TimestepNumber,
) {
  claim never uses files except [files.read]

  // Nothing is sent until the file on disk is found to be as long as the one that was published.
  claim before http.Stream.send_with(_, _, _) {
    last published(_, key) returned found
      and key == (run, timestep)
      and last io.File.size returned size
      and size == found.file.size
  }

  while not send_file(edit out, request, published(database.state(), (run, timestep))) {}
}

fn send_latest(_: Anyone, edit out: http.Stream, request: Request, run: RunName) {
  claim never uses files except [files.read]
  claim before http.Stream.send_with(_, _, _) {
    last published_latest(_, name) returned found
      and name == run
      and last io.File.size returned size
      and size == found.file.size
  }

  while not send_file(edit out, request, published_latest(database.state(), run)) {}
}

// Returns false, and sends nothing, if the file has been replaced or taken back since it was found.
fn send_file(edit out: http.Stream, request: Request, source: Published) -> Bool {
  download = prepare(request, source) else return false
  (wanted, version) = (download.wanted, source.version())
  if wanted is not (:full | :partial(_, _)) {
    out.send(wanted.empty_response(version))
    return true
  }

  (run, timestep) = source.key
  head = http.download("{run}-{timestep}.bin", [])
    .header("etag", version.etag())
    .header("accept-ranges", "bytes")
  out.send_with(head, body => {
    if wanted is :partial(start, end) {
      body.set_range(start, end, source.file.size)
    } else {
      body.set_length(source.file.size)
    }

    if download.part is some(part) { send_part(edit body, source, download.file, part) }
  })

  true
}

// The bytes to send, their first batch of pieces, and where the next batch begins.
data Part { span: Span, pieces: List<Piece>, next: Position }

data Download { file: io.File, wanted: http.ConditionalResult, part: Part? }

// An open file outlasts its removal. So if it's still its timestep's once it's open, the reply can
// begin, whatever happens next.
fn prepare(request: Request, source: Published) -> Download? {
  // A file is called lost only if it's still on record after it wasn't found.
  claim before report_loss() {
    assembled_files.open(source.file.id) returned none
      and last saved_state.Database<State>.state returned current
      and current.timestep(source.key)?.file == source.file
  }

  claim before assembled_files.open(_) { saved_state.Database<State>.state never called }

  opened = assembled_files.open(source.file.id)
  size_on_disk = opened?.size()
  state = database.state()
  if state.timestep(source.key)?.file != source.file { return none }
  file = take opened else fail report_loss()

  // An interrupted copy of DATA leaves a file short.
  if size_on_disk != source.file.size { fail report_damage(source.key) }

  wanted = request.check_preconditions(source.version())
  if wanted is (:partial(_, _) | :unsatisfiable) { require_tag(request, source) }
  span = match wanted {
    :partial(start, end) => Span { start, end }
    :full if source.file.size > 0 => Span { start: 0, end: source.file.size }
    else => return Download { file, wanted, part: none }
  }

  (pieces, next) = next_pieces(state, source, none, span)
  Download { file, wanted, part: Part { span, pieces, next } }
}

// Otherwise a client that's resuming would join parts of two runs', two attempts' or two timesteps'
// files. A re-run needs no such care, since it gives the same bytes.
fn require_tag(request: Request, source: Published) {
  tag = source.version().etag()
  if request.header("if-range") == tag or request.header("if-match") == tag { return }
  if source.may_have_moved {
    fail error.new(
      428,
      "the latest may have been another file, so send its etag as if-range",
      code: "name_reused",
    )
  }

  if source.is_name_reused or source.attempt > 1 {
    fail error.new(
      428,
      "a purge or a rewind may have replaced this file, so send its etag as if-range",
      code: "name_reused",
    )
  }
}

data Published {
  key: TimestepKey,
  folder_id: Text,  // tells its run from a later one of the same name
  is_name_reused: Bool,
  attempt: Attempt,
  file: AssembledFile,
  may_have_moved: Bool = false,  // It was asked for as the latest, which may have been another.
}

fn Published.version(self) -> http.Version { http.Version { tag: @file.id, size: @file.size } }

fn published(state: State, key: TimestepKey) -> Published {
  claim if succeeds {
    result.key == key
      and state.timestep(key)?.file == result.file
      and state.attempt(key) == result.attempt
  }

  file = error.found(state.timestep(key)).file
    else fail error.conflict("the timestep hasn't been assembled yet", code: "not_assembled")
  run = state.runs.get(key.0) else panic("a timestep has a run")
  Published {
    key,
    folder_id: run.folder_id,
    is_name_reused: state.purged_names.has(key.0),
    attempt: state.attempt(key),
    file,
  }
}

fn published_latest(state: State, run: Str) -> Published {
  claim if succeeds {
    result.key == latest.find(state, run)
      and state.timestep(result.key)?.file == result.file
      and state.attempt(result.key) == result.attempt
  }

  Published {
    ..published(state, latest.find(state, run)),
    may_have_moved: latest.may_have_moved(state, run),
  }
}

fn report_loss() -> error.Error {
  error.with_client_message(
    error.unavailable("the assembled file is lost, and needs a re-run", code: "file_missing"),
    "the assembled file is lost, so an operator must re-run the assembly",
  )
}

// A reply that has begun can only be broken off, so the log has to say which timestep to re-run.
fn report_damage(key: TimestepKey) -> error.Error {
  logging.log(:error, "an assembled file is damaged", fields: [("run", "{key.0}")], numbers: [
    ("timestep", key.1),
  ])
  error.with_client_message(
    error.unavailable("the assembled file is damaged, and needs a re-run", code: "file_damaged"),
    "the assembled file is damaged, so an operator must re-run the assembly",
  )
}

// A download may last for hours, so this reads the store again for each batch of pieces.
fn send_part(edit body: BodyWriter, source: Published, file: io.File, part: Part) {
  var batch = (copy part.pieces, part.next)
  loop {
    for piece in batch.0 { send_piece(edit body, source.key, file, piece, part.span) }
    if batch.1.written >= part.span.end { return }
    batch = next_pieces(database.state(), source, batch.1, part.span) catch gone {
      // Small pieces may all be held back still. It's too late for another file, and a 404 would
      // be wrong for the latest, so the reply is begun and broken off.
      body.add_now([])
      fail gone
    }
  }
}

fn next_pieces(
  state: State,
  source: Published,
  from: Position?,
  span: Span,
) -> (List<Piece>, Position) {
  // A download goes on only while its timestep still belongs to the same run and attempt.
  claim if succeeds {
    not state.is_hidden(source.key)
      and state.runs.row(source.key.0)?.folder_id == source.folder_id
      and state.attempt(source.key) == source.attempt
  }

  timestep = error.found(state.timestep(source.key))
  if state.runs.get(source.key.0)?.folder_id != source.folder_id { fail error.not_found() }
  if state.attempt(source.key) != source.attempt { fail error.not_found() }
  start = from else pieces.position_of(state, source.key, span.start)
  pieces.next(state, source.key, timestep.rank_count, start, span.end)
}

fn send_piece(edit body: BodyWriter, key: TimestepKey, file: io.File, piece: Piece, wanted: Span) {
  // What's sent is the wanted part of the very bytes that have just matched a block of this piece.
  claim before BodyWriter.add(_, sent) {
    last blocks.of(piece, _) returned some(all)
      and last Block.matches(block, bytes) returned true
      and all.any(one => identical(one, block))
      and bytes.slice(
        max(wanted.start, block.span.start) - block.span.start,
        min(wanted.end, block.span.end) - block.span.start,
      ) == sent
  }

  found = blocks.of(piece, span => read_span(file, span)) else fail report_damage(key)
  for block in found {
    (start, end) = (max(wanted.start, block.span.start), min(wanted.end, block.span.end))
    if start >= end { continue }
    bytes = read_span(file, block.span) else fail report_damage(key)
    if not block.matches(bytes) { fail report_damage(key) }
    body.add(bytes[start - block.span.start..end - block.span.start])
  }
}

// Returns none if the file ends too soon. Unlike `read_exact`, it lets other tasks run meanwhile.
fn read_span(file: io.File, span: Span) -> List<u8>? {
  var bytes = List.filled(span.end - span.start, u8(0))
  if file.read_at(span.start, edit bytes) == bytes.size { bytes } else { none }
}

// Sends assembled files. The disk or a copy of DATA may have damaged one, even while it's sent,
// so each byte is checked against its chunk's hash between its last read and its sending.
import error
import io
import logging
import server/http { Anyone, BodyWriter, ConditionalResult, Request }
import server/saved_state
import server/verbs { Verbs }
import ./addresses { Address, Published }
import ./assembled_files
import ./attempts { TimestepNumber }
import ./blocks { Block }
import ./coverage { Span }
import ./pieces { Piece, PieceBatch }
import ./state { Position, RunName, State, TimestepKey, database }

// An open file of the right length, and a state in which it was still its timestep's.
data Opened { source: Published, file: io.File, state: Frozen<State> }

// The bytes of a file that are to be sent. Their first batch is found before the reply begins.
data Content { span: Span, first_batch: PieceBatch }

// All that a reply needs. It holds no state, since it may be kept for hours.
data Download {
  source: Published,
  file: io.File,
  wanted: ConditionalResult,
  content: Content? = none,
}

pub fn add_routes(edit router: http.Router<Text>) {
  // The largest chunk is hashed between two writes.
  router.with(http.Options { cpu: 5s }, group => {
    group.stream("GET /runs/:run/timesteps/:timestep/file", send_timestep)
    group.stream("GET /runs/:run/latest/file", send_latest)
  })
}

fn send_timestep(
  _: Anyone,
  edit out: http.Stream,
  request: Request,
  run: RunName,
  timestep: TimestepNumber,
) {
  claim never uses files except [files.read]

  // Nothing is sent until the file on disk is found to be as long as the one that was published.
  claim before http.Stream.send_with(_, _, _) {
    last addresses.published(_, key) returned found
      and key == (run, timestep)
      and last io.File.size returned size
      and size == found.file.size
  }

  send_file(edit out, request, :timestep((run, timestep)))
}

fn send_latest(_: Anyone, edit out: http.Stream, request: Request, run: RunName) {
  claim never uses files except [files.read]
  claim before http.Stream.send_with(_, _, _) {
    last addresses.published_latest(_, name) returned found
      and name == run
      and last io.File.size returned size
      and size == found.file.size
  }

  send_file(edit out, request, :latest(run))
}

fn send_file(edit out: http.Stream, request: Request, address: Address) {
  download = plan(request, open_current(address))
  (source, wanted) = (download.source, download.wanted)
  version = source.version()
  if wanted is not (:full | :partial(_, _)) { return out.send(wanted.empty_response(version)) }

  (run, timestep) = source.key
  head = http.download("{run}-{timestep}.bin", [])
    .header("etag", version.etag())
    .header("accept-ranges", "bytes")
  out.send_with(head, body => {
    if wanted is :partial(start, end) {
      body.set_range(start, end, source.file.size)
    } else {
      body.set_length(source.file.size)
    }

    if download.content is some(content) { send_content(edit body, source, download.file, content) }
  })
}

// A re-run, a rewind or a purge may take a file away between its lookup and its opening. The
// address is then looked up again, and has either another file or none.
fn open_current(address: Address) -> Opened {
  loop {
    source = address.look_up(database.state())
    return open_if_current(source) else continue
  }
}

// An open file outlasts its removal. So if it's still its timestep's once it's open, the reply can
// begin, whatever happens next. Otherwise this returns none.
fn open_if_current(source: Published) -> Opened? {
  // A file is called lost only if it's still on record after it wasn't found.
  claim before loss_error() {
    assembled_files.open(source.file.id) returned none
      and last saved_state.Database<State>.state returned current
      and current.timestep(source.key)?.file == source.file
  }

  claim before assembled_files.open(_) { saved_state.Database<State>.state never called }

  found = assembled_files.open(source.file.id)
  size_on_disk = found?.size()
  state = database.state()
  if state.timestep(source.key)?.file != source.file { return none }
  file = take found else fail loss_error()

  // An interrupted copy of DATA leaves a file short.
  if size_on_disk != source.file.size { fail logged_damage_error(source.key) }
  Opened { source, file, state }
}

fn plan(request: Request, take opened: Opened) -> Download {
  Opened { source, file, state } = take opened
  wanted = judge_conditions(request, source)
  span = span_of(wanted, source.file.size) else return Download { source, file, wanted }
  content = Content { span, first_batch: next_pieces(state, source, none, span) }
  Download { source, file, wanted, content }
}

// If the address may have had other bytes, a range has to name this file. Otherwise a client that's
// resuming would join parts of two runs', two attempts' or two timesteps' files.
fn judge_conditions(request: Request, source: Published) -> ConditionalResult {
  wanted = request.check_preconditions(source.version())
  if wanted is (:partial(_, _) | :unsatisfiable) and source.reuse is some(reuse) {
    tag = source.version().etag()
    if request.header("if-range") != tag and request.header("if-match") != tag {
      fail error.new(428, "{reuse.reason}, so send its etag as if-range", code: "name_reused")
    }
  }

  wanted
}

// Returns none if there are no bytes to send.
fn span_of(wanted: ConditionalResult, file_size: Size) -> Span? {
  match wanted {
    :partial(start, end) => Span { start, end }
    :full if file_size > 0 => Span { start: 0, end: file_size }
    else => none
  }
}

// A download may last for hours, so this reads the store again for each batch of pieces.
fn send_content(edit body: BodyWriter, source: Published, file: io.File, content: Content) {
  var batch = content.first_batch
  loop {
    for piece in batch.pieces { send_piece(edit body, source.key, file, piece, content.span) }
    if batch.end.written >= content.span.end { return }
    batch = next_pieces(database.state(), source, batch.end, content.span) catch gone {
      // Small pieces may all be held back still. It's too late for another file, and a 404 would
      // be wrong for the latest, so the reply is begun and broken off.
      body.add_now([])
      fail gone
    }
  }
}

fn next_pieces(state: State, source: Published, from: Position?, span: Span) -> PieceBatch {
  // A download goes on only while its timestep still belongs to the same run and attempt.
  claim if succeeds {
    not state.is_hidden(source.key)
      and state.runs.row(source.key.0)?.folder_id == source.folder_id
      and state.attempt(source.key) == source.attempt
  }

  timestep = error.found(state.timestep(source.key))
  if state.runs.get(source.key.0)?.folder_id != source.folder_id { fail error.not_found() }
  if state.attempt(source.key) != source.attempt { fail error.not_found() }
  start = from else pieces.position_of(state, source.key, span.start)
  pieces.next(state, source.key, timestep.rank_count, start, span.end)
}

fn send_piece(edit body: BodyWriter, key: TimestepKey, file: io.File, piece: Piece, wanted: Span) {
  // What's sent is the wanted part of the very bytes that have just matched a block of this piece.
  claim before BodyWriter.add(_, sent) {
    last blocks.of(piece, _) returned some(all)
      and last Block.matches(block, bytes) returned true
      and all.any(one => identical(one, block))
      and bytes.slice(
        max(wanted.start, block.span.start) - block.span.start,
        min(wanted.end, block.span.end) - block.span.start,
      ) == sent
  }

  found = blocks.of(piece, span => read_span(file, span)) else fail logged_damage_error(key)
  for block in found {
    (start, end) = (max(wanted.start, block.span.start), min(wanted.end, block.span.end))
    if start >= end { continue }
    bytes = read_span(file, block.span) else fail logged_damage_error(key)
    if not block.matches(bytes) { fail logged_damage_error(key) }
    body.add(bytes[start - block.span.start..end - block.span.start])
  }
}

// Returns none if the file ends too soon. Unlike `read_exact`, it lets other tasks run meanwhile.
fn read_span(file: io.File, span: Span) -> List<u8>? {
  var bytes = List.filled(span.end - span.start, u8(0))
  if file.read_at(span.start, edit bytes) == bytes.size { bytes } else { none }
}

fn loss_error() -> error.Error {
  error.with_client_message(
    error.unavailable("the assembled file is lost, and needs a re-run", code: "file_missing"),
    "the assembled file is lost, so an operator must re-run the assembly",
  )
}

// Unlike a loss, damage may be found once the reply has begun, and can then only break it off. So
// this also logs which timestep to re-run.
fn logged_damage_error(key: TimestepKey) -> error.Error {
  (run, timestep) = key
  logging.log(:error, "an assembled file is damaged", fields: [("run", "{run}")], numbers: [
    ("timestep", timestep),
  ])
  error.with_client_message(
    error.unavailable("the assembled file is damaged, and needs a re-run", code: "file_damaged"),
    "the assembled file is damaged, so an operator must re-run the assembly",
  )
}

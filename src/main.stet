// Collects the chunks that a climate model's ranks upload, and assembles them into timesteps.
// NOTES.md lists the rules that must always hold, and README.md says what checks each one.

import cores
import error
import io
import logging
import settings
import system
import server/auth
import server/config
import server/http
import server/saved_state
import ./assembled_files
import ./assembly
import ./chunk_files
import ./downloads
import ./file_removals
import ./file_settings
import ./late_ranks
import ./purge
import ./removal
import ./reserve { Ledger, Reserve }
import ./rewind
import ./saves { OpenSaves, Saves }
import ./slabs
import ./state { database }
import ./status
import ./status_page
import ./storing
import ./strict_routes
import ./upload_log
import ./uploads

// No other route or job can record a chunk with `add_chunk`, and so skip saving its bytes.
claim never uses slabs.add_chunk except [storing.store_chunk]

// Nor can one replace or remove a chunk's bytes.
claim never uses io.save except [chunk_files.ChunkFile.save]
claim never uses chunk_files.ChunkFile.save except [storing.store_chunk]
claim never uses chunk_files.ChunkFile.remove except [storing.store_chunk]
claim never uses chunk_files.remove_folder except [storing.store_chunk, file_removals.remove_folder]
claim never uses chunk_files.TakenBack.remove except [file_removals.remove_chunks]
claim never uses io.remove_tree except [chunk_files.remove_folder]

claim never uses io.remove except [
  chunk_files.ChunkFile.remove,
  chunk_files.TakenBack.remove,
  assembled_files.remove,
]

// Only a purge or a rewind queues the jobs that remove them.
claim never uses file_removals.queue_folder except [purge.begin_purge]
claim never uses file_removals.queue_chunks except [rewind.begin]

// No other route can send an assembled file, and so skip checking its bytes.
claim never uses assembled_files.open except [downloads.send_timestep, downloads.send_latest]
claim never uses http.BodyWriter.add except [downloads.send_piece]

// What a rank sends is always safe to repeat, and has to be compared with what it sent before.
const store_options = saved_state.Options { idempotency_key_ttl: 0s }

const http_config = http.Config {
  max_body: 65_536,
  // Every rank sends at the same moment, so their chunks should wait for memory and not get 503.
  // With the default queue and a time limit on their own route, a burst of 6 GB was partly refused.
  queue_timeout: 5m,
  time_limit: 5m,
  max_queued: 10_000,
  // An audit line for each chunk would bury the refusals and the late ranks.
  audit_public_writes: false,
}

// Only operators sign in, so a route that takes a `SignedIn` is for them alone.
fn add_routes(edit router: http.Router<Text>) {
  uploads.add_routes(edit router)
  status.add_routes(edit router)
  status_page.add_routes(edit router)
  downloads.add_routes(edit router)
  assembly.add_routes(edit router)
  purge.add_routes(edit router)
  rewind.add_routes(edit router)
  late_ranks.add_reports(edit router)
  removal.add_workers(edit router)
  router.health("/healthz", () => true)
}

fn respond_to_failure(request: http.Request, failure: error.Error) -> http.Response {
  upload_log.if_refused(request, failure)
  http.coded_errors(request, failure)
}

fn main() {
  with Log = logging.JsonLogger.new() { serve() }
}

fn serve() {
  system.private_file_modes()  // so that this machine's other users can't read what it saves
  host = settings.host("HOST") else "127.0.0.1"
  port = settings.port("PORT") else 8080
  operators = if settings.has("OPERATOR_TOKENS") {
    config.tokens_from_env("OPERATOR_TOKENS")
  } else {
    config.empty_tokens()
  }

  files = file_settings.read()

  // Check the settings first, since opening the data may upgrade it, and that can't be undone.
  http_config.validate(host)
  reserve.empty(files.reserve_file)
  with saved_state.Store = database.open(store_options),
      settings.Given = settings.give(files),
      Saves = OpenSaves.new(),
      Reserve = Ledger.new() {
    chunk_files.prepare()
    cores.each(config.core_count(port), _ => {
      http.serve(
        host,
        port,
        http_config,
        request => auth.by_token(request.bearer(), operators),
        respond_to_failure,
        add_routes,
        store: database.upkeep(),
        order: strict_routes.ExtrasFirst {},
      )
    })
  }
}

# Notes

## Rules that must always hold
1. My slab counts as complete only when its chunks cover its declared size exactly once, with no gap
   and no overlap.
2. If I send a chunk again as its timestep's attempt, my slab stays just what that attempt first had
   acknowledged. The same bytes are acknowledged, and different bytes are refused.
3. A chunk that was acknowledged is never lost, whatever restarts, until its run is purged or its
   timestep is taken back by a rewind.
4. A file that I download is the complete slabs joined in rank order, and is as long as their declared
   sizes together. I never get a wrong byte, whenever the file was damaged, or part of a file as if it
   were the whole.
5. Once every slab is complete, the timestep gets assembled. After a restart that goes on where it
   stopped, and nobody resends anything.
6. The status names exactly the ranks that are missing or incomplete.
7. Only an operator can purge or rewind a run, and that takes nothing from any other run.
8. When my chunk is acknowledged, new or repeated, the service holds exactly those bytes, and still does
   after a crash.
9. Once every damaged chunk of a complete timestep has been resent and acknowledged, it gets assembled
   with no operator, whatever the order, and whatever assembly or restart was under way.
10. Mending never harms a sound chunk, and never brings back any of a purged run, or of what a rewind
    took back.
11. No timestep and no download, even a resumed one, mixes the bytes of two attempts, whatever races or
    restarts.
12. A rewind takes nothing outside its range, and nothing that a later attempt has sent.
13. Once a rewind is acknowledged, nothing that it took back comes back.
14. When I ask for the latest, I get a timestep of that run that had a file at that moment, and no
    higher one had.
15. Finding it is about as quick in a run of 100,000 timesteps as in a run of ten, even if most are
    unfinished.
16. A purge or a rewind never takes more than I asked for, and part of an upload never passes as a chunk.
17. A full disk never stops a purge or a rewind from finishing.

## Other rules
- Ranks count from 0. A chunk's number only identifies it, and its offset places it. So numbers may
  skip, and the same bytes under a new number are an overlap.
- An attempt's first declaration fixes a timestep's number of ranks. So a timestep that no rank has
  begun, or that was taken back, is unknown, and isn't reported as late.
- A wrong size or chunk can't be taken back, except by rewinding its timestep or purging the run.
- A slab may be empty, and is then complete once it's declared. A chunk may not be.
- A path whose run name or number is out of range gets 404. But a rewind to attempt 0 or less gets 409
  `wrong_attempt`, like any other that's neither the next nor a repeat.
- An `idempotency-key` header is ignored, so a repeat is always compared with what was stored.
- An encoded chunk gets 415 before any refusal that depends on what's stored, even as a repeat, and
  mends nothing. Each item of each `content-encoding` line counts, but an empty one names nothing.
  Compressed bytes with no such header are ordinary bytes, and a declaration's header is ignored.
- A chunk with a `content-range` line, even an empty one, gets 400 `partial_chunk` just after that 415.
  It too stores and mends nothing, even as a repeat.
- There are no quotas, so one client can fill the memory or the disk, and stop every run until a purge
  or a rewind.
- With the disk or the memory full, a new chunk or a re-run gets 507. So does a repeat that has no room
  on the disk to mend its chunk, and a repeated declaration may. A repeat of a sound chunk, purging and
  rewinding still work.
- The disk counts as full while DATA/reserve can't be made up. That file is emptied as the service
  starts, so that the store has room to recover from a crash, and is written again before any upload.
- If the store can't be written at all, even a sound repeat gets 507 if its timestep has failed on it,
  or an assembly is reading it again, since a 200 would break rule 9.
- Nothing is purged by age. An upload that gets a 5xx, or that a crash cuts off, may leave an unused
  file in DATA/chunks, until its run is purged or its timestep is taken back. If that purge was already
  under way, a crash may leave an empty folder for good.
- Late ranks are logged a minute after a timestep's first declaration, and then after 2, 4, 8 minutes
  and so on. The status page shows them at once.
- Four batches are assembled at a time. If the disk fails or is full, an assembly stays `assembling`
  and is retried at least once a minute. Any failure to open or read a chunk counts as "can't be read"
  in the log, unless the chunk is gone or the try was stopped.
- If an assembly finds a chunk damaged or gone, it tries that batch once more, and then the status is
  `failed` and names the chunk. Any acknowledged repeat of that chunk begins a new assembly, even if its
  file had been restored from a backup. No other repeat disturbs an assembly or an assembled file.
- A repeat mends a chunk whose file is gone, has other bytes or gives a read error, whatever the
  timestep's status. A repeat of a sound chunk writes no chunk.
- A re-run starts from the first byte, and replaces an assembly that's under way. The earlier file is
  served until the new one is finished.
- Chunks are in DATA/chunks and assembled files in DATA/assembled, outside the store, so a backup has
  to copy DATA/chunks too.
- Damage to an assembled file is found when it's downloaded, and its status stays `assembled`. Until
  it's re-run, a file that's lost or has the wrong length gets 503. So does a download that reaches a
  chunk whose bytes have changed, or if its reply has begun, it breaks off before the first wrong byte.
  A purge or a rewind may break one off too.
- A download hashes each chunk that it touches, so a few bytes of a 64 MiB chunk take about 70 ms.
- A purge takes any run, finished or not, and hides it at once. Uploads get 409 until it's done, and
  after that a declaration begins a new run of the same name, as attempt 1. The name itself is kept for
  good. A purge works during a rewind too. If the clock is set back during a purge, that waits until
  the clock has caught up.
- Each timestep number belongs to the latest attempt whose range holds it, or else to attempt 1, even
  if its run doesn't exist. An upload from any other attempt gets 409 `wrong_attempt`, even as a repeat,
  and stores and mends nothing. Of the named refusals, only `encoded_chunk`, `partial_chunk` and
  `purging` come first.
- An upload that races a rewind of its timestep is refused, or is taken back with the rest.
- A rewind hides its range at once, and an assembly that was under way there publishes nothing. Until
  the range's records are removed, the new attempt's uploads and the next rewind get 503 `rewinding`,
  which after a large rewind may be many seconds. A repeat of a rewind still gets 200, and a wrong
  number 409. The files may take longer to go.
- A purge or a rewind with any query, even a bare `?`, or a purge with a body of one byte or more, gets
  400 and changes nothing. That's so for a repeat and an unknown run too. Only the 401 comes first.
- A rewind's refusals come in this order: 401, 400, 404, `purging`, `wrong_attempt` and `rewinding`.
  A `through` of null is the same as none, and a field with any other name gets 400.
- A run whose timesteps have all been taken back is still a run, and keeps its attempts.
- `rewound a run` is logged once the rewind is on disk, so a crash at that moment may lose the line.
- A run's latest timestep is the highest that has an assembled file, of any attempt, even if it's being
  re-run, its re-run has failed, or its file is lost or damaged. A rewind may lower it, and does so at once.
- A download whose file is replaced or taken back before it's open looks its address up again. So
  `file_missing` means that the file is really lost, and a rewind never gives the latest a 404.
- A download of the latest stays with the timestep that it began with, even if a higher one is finished.
- A range of the latest file needs its `etag`, or gets 428 `name_reused`, unless that address can't have
  had another timestep's file: the run has just one, was never rewound, and no purged run had its name.

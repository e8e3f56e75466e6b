# Notes

## Rules that must always hold
1. My slab counts as complete only when its chunks cover its declared size exactly once, with no gap
   and no overlap.
2. If I send a chunk again as its timestep's attempt, my slab stays just what that attempt first had
   acknowledged. The same bytes are acknowledged, different bytes are refused, and mending never harms a
   sound chunk.
3. When my chunk is acknowledged, new or repeated, the service holds exactly those bytes. It never loses
   them, whatever crashes or restarts, until their run is purged or their timestep is taken back by a rewind.
4. A file that I download is the complete slabs joined in rank order, and is as long as their declared
   sizes together. I never get a wrong byte, whenever the file was damaged, or part of a file as if it
   were the whole.
5. Once every slab is complete, and any damaged chunk has been resent and acknowledged, the timestep gets
   assembled with no operator, whatever the order, and whatever assembly or restart was under way. After
   a restart an assembly goes on where it stopped, and nobody resends anything.
6. The status names exactly the ranks that are missing or incomplete.
7. Only an operator can purge or rewind a run, and that never takes more than was asked for. It takes
   nothing from any other run, and a rewind takes nothing outside its range or that a later attempt has sent.
8. Once a purge or a rewind is acknowledged, nothing that it took comes back, even by mending.
9. No timestep and no download, even a resumed one, mixes the bytes of two attempts, whatever races or
   restarts.
10. When I ask for the latest, I get a timestep of that run that had a file at that moment, and no higher
    one had. Finding it is about as quick in a run of 100,000 timesteps as in a run of ten, even if most
    are unfinished.
11. Part of an upload never passes as a chunk.
12. A full disk never stops a purge or a rewind from finishing.

## Other rules

### Uploads
- A chunk's number only identifies it, and its offset places it. So numbers may skip, and the same bytes
  under a new number are an overlap.
- A slab may be empty, and is then complete once it's declared. A chunk may not be.
- An attempt's first declaration fixes a timestep's number of ranks. A wrong number, size or chunk can't
  be taken back, except by rewinding its timestep or purging the run.
- An `idempotency-key` header is ignored, so a repeat is always compared with what was stored.
- Each item of each of a chunk's `content-encoding` lines counts, but an empty one names nothing. A
  `content-range` line counts even if it's empty. Compressed bytes with no header are ordinary bytes, and
  a declaration's `content-encoding` is ignored.
- A repeat mends a chunk whose file is gone, has other bytes or gives a read error, whatever the
  timestep's status. A repeat of a sound chunk writes no chunk.
- An upload that gets a 5xx, or that a crash cuts off, may leave an unused file in DATA/chunks, until its
  run is purged or its timestep is taken back. If that purge was already under way, a crash may leave an
  empty folder for good.

### Refusals
- A request with several faults gets the first refusal in its row, and stores, mends and removes
  nothing. A repeat is refused for its headers, its query or its attempt just as a new request is.

  | Request | Order of its refusals |
  |-|-|
  | A declaration | `purging`, `wrong_attempt`, `rewinding`, `rank_out_of_range`, `different_ranks`, `different_size` |
  | A chunk | `encoded_chunk`, `partial_chunk`, `purging`, `wrong_attempt`, `rewinding`, `different_offset`, `different_bytes`, `undeclared`, `empty_chunk`, `past_the_end`, `overlap` |
  | A rewind | 401, 400 for any query (even a bare `?`) or a bad range, 404 for an unknown run, `purging`, `wrong_attempt`, `rewinding` |
  | A purge | 401, 400 for any query or a body of one byte or more, 404 |
- A path whose run name or number is out of range gets 404. But a rewind to attempt 0 or less gets 409
  `wrong_attempt`, like any other that's neither the next nor a repeat.

### A full disk or memory
- With the disk or the memory full, a new chunk or a re-run gets 507, but purges and rewinds still work.
  A repeated chunk gets 507 in just two cases. One is that there's no room to mend it. The other is that
  the store can't be written at all, and its timestep has failed on it or an assembly is reading it
  again, since a 200 would break rule 5. For an upload, the disk also counts as full while DATA/reserve
  can't be made up. That file is emptied as the service starts, so that the store has room to recover
  from a crash, and is written again before any upload.
- There are no quotas, and nothing is purged by age. So one client can stop every run until a purge or a rewind.

### Late ranks and assemblies
- Late ranks are logged a minute after a timestep's first declaration, and then after 2, 4, 8 minutes
  and so on. The status page shows them at once. A timestep that no rank has begun, or that was taken
  back, is unknown, and isn't reported as late.
- Four batches are assembled at a time. If the disk fails or is full, an assembly stays `assembling`
  and is retried at least once a minute. Any failure to open or read a chunk counts as "can't be read"
  in the log, unless the chunk is gone or the try was stopped.
- If an assembly finds a chunk damaged or gone, it tries that batch once more before it fails. Any
  acknowledged repeat of that chunk then begins a new assembly, even if its file had been restored from a
  backup. No other repeat disturbs an assembly or an assembled file.
- A re-run starts from the first byte, and replaces an assembly that's under way. The earlier file is
  served until the new one is finished.

### Downloads
- Damage to an assembled file is found when it's downloaded, and its status stays `assembled`. A file
  that's lost or has the wrong length fails every download, whatever its range or conditions. Changed
  bytes fail only a download that reaches their chunk.
- A download hashes each chunk that it touches, so a few bytes of a 64 MiB chunk take about 70 ms.
- A download whose file is replaced or taken back before it's open looks its address up again. So
  `file_missing` means that the file is really lost, and a rewind never gives the latest a 404. A purge or
  a rewind may break off a reply that has begun.
- The latest timestep may be of any attempt, and stays the latest while it's being re-run, its re-run has
  failed, or its file is lost or damaged. A rewind may lower it, and does so at once. A download of it
  stays with the timestep that it began with, even if a higher one is finished.

### Purges and rewinds
- A purge takes any run, finished or not, even during a rewind. After it, a declaration begins a new run
  of the same name. A run that doesn't exist yet takes only attempt 1.
- In a rewind's body, a `through` of null is the same as none, and a field with any other name gets 400.
  A repeat of a rewind gets 200, even while its records are being removed.
- An upload that races a rewind of its timestep is refused, or is taken back with the rest. An assembly
  that was under way there gives no file.
- A run whose timesteps have all been taken back is still a run, and keeps its attempts.
- `rewound a run` is logged once the rewind is on disk, so a crash at that moment may lose the line.

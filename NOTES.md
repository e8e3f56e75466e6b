# Notes

## Open questions
- **What should a sound repeat get if its timestep has failed on it, and the store can't be written at
  all?** On a full disk it gets 200, and the store's small reserve records the new assembly. If even
  that fails, it gets 507, since a 200 would break rule 9. So does one that an assembly is reading again.

## Rules that must always hold
1. My slab counts as complete only when its chunks cover its declared size exactly once, with no gap
   and no overlap.
2. If I send a chunk again, my slab stays just what was first acknowledged. The same bytes are
   acknowledged, and different bytes are refused.
3. A chunk that was acknowledged is never lost, whatever restarts, until its run is purged.
4. A file that I download is the complete slabs joined in rank order, and is as long as their declared
   sizes together. I never get a wrong byte, or part of a file as if it were the whole.
5. Once every slab is complete, the timestep gets assembled. After a restart that goes on where it
   stopped, and nobody resends anything.
6. The status names exactly the ranks that are missing or incomplete.
7. Only an operator can purge a run, and that takes nothing from any other run.
8. When my chunk is acknowledged, new or repeated, the service holds exactly those bytes, and still does
   after a crash.
9. Once every damaged chunk of a complete timestep has been resent and acknowledged, it gets assembled
   with no operator, whatever the order, and whatever assembly or restart was under way.
10. Mending never harms a sound chunk, and never brings back any of a purged run.

## Other rules
- Ranks count from 0. A chunk's number only identifies it, and its offset places it. So numbers may
  skip, and the same bytes under a new number are an overlap.
- The first declaration fixes a timestep's number of ranks. So a timestep that no rank has begun is
  unknown, and isn't reported as late.
- A wrong size or chunk can't be taken back, except by purging the run.
- A slab may be empty, and is then complete once it's declared. A chunk may not be.
- A path whose run name or number is out of range gets 404.
- An `idempotency-key` header is ignored, so a repeat is always compared with what was stored.
- An encoded chunk gets 415 before any refusal that depends on what's stored, even as a repeat, and
  mends nothing. Each item of each `content-encoding` line counts, but an empty one names nothing.
  Compressed bytes with no such header are ordinary bytes, and a declaration's header is ignored.
- There are no quotas, so one client can fill the memory or the disk, and stop every run until a purge.
- With the disk or the memory full, a new chunk or a re-run gets 507. So does a repeat that has no room
  on the disk to mend its chunk. Other repeats and purging still work.
- Files with no record aren't swept, and nothing is purged by age. An upload that gets a 5xx, or that a
  crash cuts off, may leave an unused file in DATA/chunks, until its run is purged. If that purge was
  already under way, a crash may leave an empty folder for good.
- Late ranks are logged a minute after a timestep's first declaration, and then after 2, 4, 8 minutes
  and so on. The status page shows them at once.
- Four batches are assembled at a time. If the disk fails or is full, an assembly stays `assembling`
  and is retried at least once a minute.
- If an assembly finds a chunk damaged or gone, it tries that batch once more, and then the status is
  `failed` and names the chunk. Any acknowledged repeat of that chunk begins a new assembly, even if its
  file had been restored from a backup. No other repeat disturbs an assembly or an assembled file.
- A repeat mends a chunk whose file is gone, has other bytes or gives a read error, whatever the
  timestep's status. A repeat of a sound chunk writes no chunk.
- A re-run starts from the first byte, and replaces an assembly that's under way. The earlier file is
  served until the new one is finished.
- Chunks are in DATA/chunks and assembled files in DATA/assembled, outside the store, so a backup has
  to copy DATA/chunks too.
- Damage to an assembled file is found when it's downloaded, and its status stays `assembled`. Until
  it's re-run, a file that's lost or has the wrong length gets 503. So does a download that reaches a
  chunk whose bytes have changed, or if its reply has begun, it breaks off before that chunk. A purge
  may break one off too.
- A download hashes each chunk that it touches, so a few bytes of a 64 MiB chunk take about 70 ms.
- A purge takes any run, finished or not, and hides it at once. Uploads get 409 until it's done, and
  after that a declaration begins a new run of the same name. The name itself is kept for good.

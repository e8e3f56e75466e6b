# Notes

## Open questions
- **Do scientists read many small ranges of a file?** A download hashes each chunk that it touches, so
  a few bytes of a 64 MiB chunk take about 70 ms. Smaller chunks make that quicker. So would hashes of
  small blocks, but the service would have to store those.
- **How does the service learn how many ranks to wait for?** The spec doesn't say. Each rank gives
  the count when it declares its slab, and the first declaration fixes it for that timestep. So a
  timestep that no rank has begun is unknown, and isn't reported as late.
- **Can a rank take back a wrong size or a wrong chunk?** Not today, since the spec refuses different
  bytes. The only way out is to purge the run.
- **Should a resend mend a stored chunk that's damaged or gone?** Today it gets 200 and changes nothing,
  as the spec says of a repeat, so with no backup the run has to be purged. It could rewrite the file.
- **Should a compressed chunk be refused?** `content-encoding` is ignored, so a gzipped body is stored
  as it is, and can't be taken back. It could get 415, or be unpacked.
- **Who is an operator, and who may upload?** Re-running and purging need a token. Uploading and
  reading are open to whoever can reach the service, which is taken to be on the cluster's network.
  There are no quotas, so one client can fill the memory or the disk, and stop every run until a purge.
- **May the service remove files in DATA/chunks that it has no record of?** It doesn't, since after a
  restore of an older store they could be chunks that it had acknowledged. So a few can be left, as below.
- **When is a run old?** When an operator says so. Nothing is purged by age.

## Rules that must always hold
1. My slab counts as complete only when its chunks cover its declared size exactly once, with no gap
   and no overlap.
2. If I send a chunk again, nothing changes. The same bytes are acknowledged, and different bytes are
   refused.
3. A chunk that was acknowledged is never lost, whatever restarts, until its run is purged.
4. A file that I download is the complete slabs joined in rank order, and is as long as their declared
   sizes together. I never get a wrong byte, or part of a file as if it were the whole.
5. Once every slab is complete, the timestep gets assembled. After a restart that goes on where it
   stopped, and nobody resends anything.
6. The status names exactly the ranks that are missing or incomplete.
7. Only an operator can purge a run, and that takes nothing from any other run.

## Other rules
- Ranks count from 0. A chunk's number only identifies it, and its offset places it. So numbers may
  skip, and the same bytes under a new number are an overlap.
- A slab may be empty, and is then complete once it's declared. A chunk may not be.
- A path whose run name or number is out of range gets 404.
- An `idempotency-key` header is ignored, so a repeat is always compared with what was stored.
- With the disk or the memory full, a new chunk or a re-run gets 507. Repeats and purging still work.
- An upload that gets a 5xx, or that a crash cuts off, may leave an unused file in DATA/chunks, until its
  run is purged. If that purge was already under way, the file may be left for good.
- Late ranks are logged a minute after a timestep's first declaration, and then after 2, 4, 8 minutes
  and so on. The status page shows them at once.
- Four batches are assembled at a time. If the disk fails or is full, an assembly stays `assembling`
  and is retried at least once a minute.
- If a stored chunk is damaged or gone, the status is `failed` and names it. Resending doesn't mend
  it: restore its file from a backup, and re-run.
- A re-run starts from the first byte, and replaces an assembly that's under way. The earlier file is
  served until the new one is finished.
- Chunks are in DATA/chunks and assembled files in DATA/assembled, outside the store, so a backup has
  to copy DATA/chunks too.
- Damage to an assembled file is found when it's downloaded, and its status stays `assembled`. Until
  it's re-run, a file that's lost or has the wrong length gets 503. So does a download that reaches a
  chunk whose bytes have changed, or if its reply has begun, it breaks off before that chunk. A purge
  may break one off too.
- A purge takes any run, finished or not, and hides it at once. Uploads get 409 until it's done, and
  after that a declaration begins a new run of the same name. The name itself is kept for good.

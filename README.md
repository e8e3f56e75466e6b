# Model Output Chunk Assembler

An HTTP service that collects a climate model's output from its ranks, in chunks, and assembles each
timestep into one file. It says which ranks are late, and after a restart it goes on where it stopped.

## Running it

    stet build
    OPERATOR_TOKENS=olga:[REDACTED] tmp/main

Each rank declares its slab, and then sends its chunks. Here a timestep has two ranks:

    step=127.0.0.1:8080/runs/cmip/timesteps/0
    curl -X PUT $step/slabs/0 --json '{"ranks": 2, "size": 6}'
    curl -X PUT "$step/slabs/0/chunks/0?offset=0" --data-binary 'abc'
    curl $step    # {"status":"waiting","attempt":1,"ranks":2,"missing_ranks":[1],"incomplete_ranks":[0]}

    curl -X PUT "$step/slabs/0/chunks/1?offset=3" --data-binary 'def'
    curl -X PUT $step/slabs/1 --json '{"ranks": 2, "size": 2}'
    curl -X PUT "$step/slabs/1/chunks/0?offset=0" --data-binary 'gh'
    sleep 1; curl $step/file    # abcdefgh

A run's latest timestep, which is the highest that has an assembled file, has a fixed address:

    curl 127.0.0.1:8080/runs/cmip/latest             # {"timestep":0,"status":"assembled",…}
    curl -OJ 127.0.0.1:8080/runs/cmip/latest/file    # saves cmip-0.bin

The status page is at http://127.0.0.1:8080/. An operator can re-run the assembly, take
timesteps back, or purge the run:

    curl -X POST $step/assembly -H 'authorization: Bearer [REDACTED]'
    curl -X PUT 127.0.0.1:8080/runs/cmip/attempts/2 --json '{"from": 0}' \
      -H 'authorization: Bearer [REDACTED]'
    curl -X DELETE 127.0.0.1:8080/runs/cmip -H 'authorization: Bearer [REDACTED]'

Neither a rewind nor a purge can be undone, so one with any query, or a purge with a body, gets 400.
A purge waits while the clock is set back, and its run's name gets 409 `purging` until it's done.

**Anyone who can reach the service can upload and read,** so keep it on the cluster's own network.

| Setting | Default | |
|-|-|-|
| `HOST`, `PORT` | 127.0.0.1, 8080 | Where it listens. `HOSTS` lists the names that it answers to |
| `DATA` | data | Its folder. Chunks are kept until a purge or a rewind, so allow twice the model's output |
| `OPERATOR_TOKENS` | none | `name:token` pairs, with commas between. Without it, nobody can re-run, rewind or purge |
| `BATCH_BYTES` | 67108864 | How much an assembly writes between saves of its progress, up to 4 GiB |

The log is JSON on standard error. Look for `refused a chunk`, `mended a chunk`, `ranks are late`,
`rewound a run`, `a stored chunk is damaged`, `a stored chunk can't be read` and `an assembled file is
damaged`.

## Routes

`STEP` is `/runs/:run/timesteps/:timestep`.

| Route | |
|-|-|
| `PUT STEP/slabs/:rank` | Declares the timestep's number of `ranks`, and this slab's `size` in bytes |
| `PUT STEP/slabs/:rank/chunks/:number?offset=N` | Stores the body at that offset in the slab, in any order |
| `GET STEP/slabs/:rank` | The slab's `size`, and the `gaps` that have yet to arrive |
| `GET STEP` | `missing_ranks`, `incomplete_ranks`, its `attempt`, and a `status` of waiting, assembling, assembled or failed |
| `GET STEP/file` | The assembled file, or a range of it. Until there is one, 409. If it's lost or damaged, 503, or the reply breaks off |
| `GET /runs/:run/latest` | The latest timestep's status, and its number as `timestep`. Until the run has a file, 409 |
| `GET /runs/:run/latest/file` | That timestep's file or a range of it, with the name, the `etag` and the failures of `STEP/file` |
| `POST STEP/assembly` | Assembles it again from its chunks (operators) |
| `PUT /runs/:run/attempts/:n` | Begins attempt n, and takes back the timesteps `from` one number `through` another, or all later ones (operators) |
| `GET /runs/:run/attempts` | Each `attempt`, with its `from` and any `through` |
| `DELETE /runs/:run` | Purges the run (operators) |
| `GET /`, `/runs`, `/runs/:run` | Pages: the unfinished timesteps, the runs, and one run's timesteps |
| `GET /healthz` | Whether it's ready |

A `PUT` gets 201 once it's on disk, or 200 if it's a repeat. A refusal is a 4xx with a code such as
`{"error":"overlap",…}`, which src/slabs.stet lists. After a 408, a 5xx or no reply, send it again.
On a full disk, even a repeated declaration may get 507.
Nothing is unpacked, so a chunk whose `content-encoding` names anything but `identity` gets 415.
A chunk's upload can't be resumed, as by `curl -C`, so one with any `content-range` gets 400
`partial_chunk`. Send it again whole. Other headers, such as `content-md5`, are ignored.

If a timestep has `failed`, its `damaged_chunk` names a chunk whose file is lost or damaged. Send that
chunk again as it was first sent. That mends it, and the timestep is assembled again with no operator.
If the disk fails to read a chunk, its timestep stays `assembling`, and the log names the chunk at each
try. Resending it mends a read error too. A download's 503 `file_missing` or `file_damaged` lasts until
an operator re-runs the assembly, as its message says.

A rank may write its declaration and all of its chunks on one connection, half-close it, and then read
the replies. Each chunk needs a `content-length` or chunked encoding, since a half-close alone can't
be told from a crash. With thousands of chunks, read the replies as they come.

A run begins as attempt 1. When its model restarts from a checkpoint, an operator begins the next
attempt, and the timesteps in its range are unknown from then on. The restarted ranks add `attempt=N`
to the query of each declaration and chunk for those timesteps, and may declare other ranks and sizes.
With no `attempt`, N is 1. An upload from any attempt but its timestep's gets 409 `wrong_attempt`, so
the crashed job's ranks can do no harm. Until a rewind has removed its records, the new attempt's
uploads and the next rewind get 503 `rewinding`. After a large one, that may be many seconds. If a
declaration gets that, send it again with the chunks behind it.

If a purged run had the same name, or the timestep's attempt is above 1, a request for a range needs the
file's `etag` as `if-range` or `if-match`, or it gets 428 `name_reused`. That keeps a resumed download
from joining two runs' or two attempts' files. The latest moves from one timestep to another, so **send
the `etag` with any range of `latest/file`.** Without it, that gets the same 428 once the run has two
files or has been rewound. If the latest has moved on, `if-range` gets the whole of the new file, so to
finish an earlier download, use its timestep's own address.

A chunk may have 64 MiB, a slab 1 TiB, and a timestep 65,536 ranks. A run's name is up to 100 letters,
digits, `-`, `_` or `.`. The service needs about 0.3 KB of memory for each chunk that it keeps, and
1 MB for each rank that sends at once. With less, part of a burst may get 503. So may one in chunked
encoding that's over a quarter of the memory, so send a `content-length` if you can. While a rewind
removes files, it needs 0.2 KB more for each chunk of its run.

Removing records takes room on the disk, so the file DATA/reserve keeps some for purges and rewinds:
about 0.2 KB for each slab, chunk and timestep, and 1 KB for each assembled file. Don't remove it, though
a backup needn't copy it. It keeps no room on a file system that compresses, and can't help a disk that
was full before this release first ran, or that another program keeps filling. A rewind adds a record, so
about a thousand that free nothing could use the reserve up.

## What's proved, and what's tested

The proofs are about the stored records and the order of the calls to the disk, and not about what the
disk then holds. So "has a file" means that one is on record, even if it's since been lost. They trust
the store and its job queue. They leave out what a purge or a rewind is removing, unless they name it.
That's called *hidden*, since callers stop seeing it at once. The numbers are those of the rules in NOTES.md.

**Proved, for every route and job:**
- A slab is complete exactly when its chunks cover its declared size, and no two of them overlap (1).
- A timestep is `waiting` exactly as long as some rank's slab isn't complete, and has no file until
  then (4, 5).
- A chunk's record, a declared size and a number of ranks stay as they are until a purge or a rewind.
  A run is never given another folder for its chunks (3).
- A run's record is removed only by a purge, after all of its other records. A purge can't be called
  off, and the name is remembered (3, 4, 7).
- A timestep passes to another attempt only while it's hidden. It comes back with no record of its old
  slabs or chunks (11, 13).
- A run's attempts are never changed, and last until it's purged. A rewind hides its range until all
  of that range's records are gone, and never hides it again (12, 13).
- A new file is begun at its first byte, and is published only by the assembly that wrote it (4).
- An assembly fails only on a chunk that it had already noted as damaged (9).

**Proved, of the functions that the routes and jobs call.** Most of the code that passes a request to
them, and makes a reply of their answer, is only tested.

*Uploads*
- A timestep belongs to the latest attempt whose range holds it, or else to attempt 1. An upload from
  any other attempt is refused, even as a repeat (11). The next three lines are about the right attempt.
- A declaration is accepted exactly when its rank is in range, and it agrees with any earlier number of
  ranks and size. A new one is recorded as it was given.
- A new chunk is accepted exactly when its slab is declared, it isn't empty, and all of its bytes are
  still missing (1).
- A chunk that arrives again is a repeat exactly when its offset, size and SHA-256 are the same, and is
  otherwise refused (2).
- A repeat or a refusal changes no record of a slab or a chunk (1, 2).
- A new chunk is recorded only after its file is saved, and acknowledged only after it's recorded, under
  the attempt, rank, number and offset that it came with (3).
- A repeat is acknowledged only after its file was found to have just those bytes and was synced, or
  was saved again (8).
- Only an upload saves a chunk's file, and only with its own bytes, after finding that its timestep isn't
  hidden or taken back. A repeat saves it only if it didn't find those bytes there (10).
- Only a purge, a rewind or an upload that fails removes chunks' files. Such an upload removes just the
  new file that it saved, or the folder of a run that's purged or being purged (3, 7, 10).
- Before a repeat is acknowledged, any note that its chunk is damaged is cleared. If the timestep had
  failed on that chunk, a new assembly begins. One that's under way stays where it was (9).

*Assembly and status*
- An assembly works in batches. Each reads just the chunks that hold the next bytes of the slabs, in
  rank order, and the last ends with the last slab (4).
- A batch begins at the saved position, which moves forward only over a batch that was written and
  synced. The same change queues the next batch, or publishes the file (5).
- The lists of missing and incomplete ranks are exact and in order. The count of complete slabs is of
  just the other ranks (6).
- A slab's `gaps` have just the bytes that are in none of its chunks (1).

*Purges and rewinds*
- A rewind begins exactly when its number is the run's next, and no purge or earlier rewind is removing
  that run's records. It hides just its range, and gives just that to the new attempt (12).
- Unless the run is being purged, a rewind is a repeat exactly when an earlier one had its number and
  range. A repeat changes nothing (12).
- Neither a purge nor a rewind changes another run's records, and a rewind changes none of a timestep
  outside its range (7, 12).

*Downloads*
- A download calls a file lost only if it's still on record after it wasn't found on the disk.
- A download looks up its next chunks only while its timestep has the same run and attempt (11).
- The timestep that's found as a run's latest has a file, and no higher one has. Hidden timesteps don't
  count. One is found whenever there is one, and a download of the latest looks up its file (14).

**Checked as it runs:**
- A file is published only if the chunks that were taken add up to the declared sizes. A download is
  refused if the file on disk has any other length, and it's proved that none skips that check (4).
- An assembly compares each chunk with its SHA-256, and stops at one that's damaged. It doesn't read
  back the file that it wrote, so an `assembled` file may still turn out to be damaged (4).
- A download checks each block of 64 KiB in memory, against hashes that lead to its chunk's SHA-256.
  It's proved that what it sends of a chunk comes from a block that has just passed that check (4).
- Only an operator begins a purge or a rewind, and no two runs share a folder of chunks (7).

**Only tested:**
- Reading requests, including half-closed uploads, `content-encoding` and `content-range` (16), and that
  the hash is SHA-256. What's put in a reply, on a page or in the log.
- That no two different chunks share a file, so that saving or refusing one can't harm another (3, 10).
- Copying a chunk's bytes into the assembled file, and that the batches together make the whole of it (4).
- Which bytes a download sends, and when a range needs the `etag`. So it's only tested that a resumed
  download never joins two different files (4, 11).
- That acknowledged chunks outlast crashes, power cuts and disk faults, and that an assembly, a
  purge or a rewind that was begun gets finished (3, 5).
- That a purge or a rewind finishes on a full disk, even through a kill and while ranks send (17).
- That a repeat which races an assembly still gets its timestep assembled, and that one which races a
  purge leaves none of the run's bytes (9, 10).
- Which files a re-run, a purge or a rewind removes. A rewind should take just its range's files from
  earlier attempts, including those of an upload that raced it or was cut off (7, 10, 12, 13).
- That a download which races a re-run or a rewind gets a file, if its address had one throughout.
- That finding the latest costs about the same in a run of any length (15), and whether a run that has
  no latest gets 404 or 409.
- That a chunk costs about the same to record, whatever order they come in.
- That only an operator may re-run an assembly.
- That a purge or a rewind with a query, or a purge with a body, is refused (16).
- That a slab saved by an earlier release is read with the right count of bytes.

src/main.tests compares the server with a plain model, through damage, restarts, re-runs, rewinds and
purges. test/real_size.py kills the built program under 400 ranks, test/long_run.py gives it a run of
100,000 timesteps, and test/busy_readers.py downloads through re-runs and rewinds. slow/large_burst.sh
sends it 6 GB at once, and slow/full_disk.py purges 200,000 slabs on a simulated full disk.

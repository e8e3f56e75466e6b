# Model Output Chunk Assembler

An HTTP service that collects a climate model's output from its ranks, in chunks, and assembles each
timestep into one file. It says which ranks are late, and after a restart it goes on where it stopped.

## Running it

    stet build
    OPERATOR_TOKENS=olga:[REDACTED] tmp/main

Each rank declares its slab, and then sends its chunks. Here a timestep has two ranks:

    step=127.0.0.1:8080/runs/cmip/timesteps/0
    curl -X PUT $step/slabs/0 --json '{"ranks": 2, "size": 6}'
    curl -X PUT "$step/slabs/0/chunks/0?offset=0" --data-binary 'abc'
    curl $step    # {"status":"waiting","ranks":2,"missing_ranks":[1],"incomplete_ranks":[0]}

    curl -X PUT "$step/slabs/0/chunks/1?offset=3" --data-binary 'def'
    curl -X PUT $step/slabs/1 --json '{"ranks": 2, "size": 2}'
    curl -X PUT "$step/slabs/1/chunks/0?offset=0" --data-binary 'gh'
    sleep 1; curl $step/file    # abcdefgh

The status page is at http://127.0.0.1:8080/. An operator can re-run the assembly, or purge the run:

    curl -X POST $step/assembly -H 'authorization: Bearer [REDACTED]'
    curl -X DELETE 127.0.0.1:8080/runs/cmip -H 'authorization: Bearer [REDACTED]'

**Anyone who can reach the service can upload and read,** so keep it on the cluster's own network.

| Setting | Default | |
|-|-|-|
| `HOST`, `PORT` | 127.0.0.1, 8080 | Where it listens. `HOSTS` lists the names that it answers to |
| `DATA` | data | Its folder. Chunks are kept until a purge, so allow twice the model's output |
| `OPERATOR_TOKENS` | none | `name:token` pairs, with commas between. Without it, nobody can re-run or purge |
| `BATCH_BYTES` | 67108864 | How much an assembly writes between saves of its progress, up to 4 GiB |

The log is JSON on standard error. Look for `refused a chunk`, `mended a chunk`, `ranks are late`,
`a stored chunk is damaged` and `an assembled file is damaged`.

## Routes

`STEP` is `/runs/:run/timesteps/:timestep`.

| Route | |
|-|-|
| `PUT STEP/slabs/:rank` | Declares the timestep's number of `ranks`, and this slab's `size` in bytes |
| `PUT STEP/slabs/:rank/chunks/:number?offset=N` | Stores the body at that offset in the slab, in any order |
| `GET STEP/slabs/:rank` | The slab's `size`, and the `gaps` that have yet to arrive |
| `GET STEP` | `missing_ranks`, `incomplete_ranks`, and a `status` of waiting, assembling, assembled or failed |
| `GET STEP/file` | The assembled file, or a range of it. Until there is one, 409. If it's lost or damaged, 503, or the reply breaks off |
| `POST STEP/assembly` | Assembles it again from its chunks (operators) |
| `DELETE /runs/:run` | Purges the run (operators) |
| `GET /`, `/runs`, `/runs/:run` | Pages: the unfinished timesteps, the runs, and one run's timesteps |
| `GET /healthz` | Whether it's ready |

A `PUT` gets 201 once it's on disk, or 200 if it's a repeat. A refusal is a 4xx with a code such as
`{"error":"overlap",…}`, which src/slabs.stet lists. After a 408, a 5xx or no reply, send it again.
Nothing is unpacked, so a chunk whose `content-encoding` names anything but `identity` gets 415.

If a timestep has `failed`, its `damaged_chunk` names a chunk whose file is lost or damaged. Send that
chunk again as it was first sent. That mends it, and the timestep is assembled again with no operator.

A rank may write its declaration and all of its chunks on one connection, half-close it, and then read
the replies. Each chunk needs a `content-length` or chunked encoding, since a half-close alone can't
be told from a crash. With thousands of chunks, read the replies as they come.

If a purged run had the same name, a request for a range needs the file's `etag` as `if-range` or
`if-match`, or it gets 428. That keeps a resumed download from joining two runs' files.

A chunk may have 64 MiB, a slab 1 TiB, and a timestep 65,536 ranks. A run's name is up to 100 letters,
digits, `-`, `_` or `.`. The service needs about 0.3 KB of memory for each chunk that it keeps, and
1 MB for each rank that sends at once. With less, part of a burst may get 503. So may one in chunked
encoding that's over a quarter of the memory, so send a `content-length` if you can.

## What's proved, and what's tested

The proofs trust the store and its job queue. They're about the stored records and the order of the
calls to the disk, and not about what the disk then holds. They leave out a run that's being purged,
unless they name it. The numbers are those of the rules in NOTES.md.

**Proved, for every route and job:**
- A slab is complete exactly when its chunks cover its declared size, and no two of them overlap (1).
- A chunk's record, a declared size and a number of ranks are never changed or removed. Nor is the
  folder that a run's chunks are in, even by an operator (3).
- A run's record is removed only by a purge, after all of its other records. A purge can't be called
  off, and the name is remembered (3, 4, 7).
- A timestep is `waiting` exactly as long as some rank's slab isn't complete, and has no file until
  then (4, 5).
- A new file is begun at its first byte, and is published only by the assembly that wrote it (4).
- An assembly fails only on a chunk that it had already marked as its suspect (9).

**Proved, of the functions that the routes and jobs call:**
- A declaration is accepted exactly when its rank is in range, and it agrees with any earlier number
  of ranks and size. A new one is recorded as it was given. A repeat or a refusal changes nothing.
- A new chunk is accepted exactly when its slab is declared, it has some bytes and all of them are
  missing. A refusal changes nothing (1).
- A slab's `gaps` have just the bytes that are in none of its chunks (1).
- A chunk that arrives again changes no record of a chunk or a slab. It counts as a repeat exactly when
  its offset, size and SHA-256 are the same, and is otherwise refused (2).
- An upload's chunk is recorded only after its file has been saved. It's acknowledged only if it's a
  repeat, or the store has saved its record, under the rank, number and offset that it came with (3).
- A chunk, new or repeated, is acknowledged only after its bytes were saved to its file, or that file
  was read, had just those bytes, and was synced (8).
- Only an upload saves a chunk's file. It saves its own bytes to its own file, after finding that no
  purge of its run has begun. A repeat does so only if it didn't find those bytes there (10).
- Only a purge's job and a refused upload remove chunks' files. A new chunk removes just the file that
  it saved, and a repeat never does. Either removes its run's folder only if that run is being purged
  or is gone (3, 7, 10).
- Once its file is sound, and before it's acknowledged, a repeat checks whether its timestep suspects it
  or has failed on it, and if so clears that. Clearing a failure begins a new assembly. Clearing a
  suspect leaves the assembly where it was (9).
- Each batch of an assembly takes just the chunks that hold the next bytes of the slabs in rank order,
  and the last batch ends with the last slab. It reads them in that order (4).
- A batch begins at the saved position. That moves on only to the end of a batch that was written and
  synced, in the change that queues the next one or publishes the file (5).
- The lists of missing and incomplete ranks are exact and in order. The count of complete slabs is of
  just the other ranks (6).
- A step of a purge changes no record of any other run (7).

**Checked as it runs:**
- A file is published only if the chunks that were taken add up to the declared sizes. A download is
  refused if the file on disk has any other length, and it's proved that none skips that check (4).
- A chunk that the disk has damaged stops the assembly. Each chunk's part of a download is compared
  with that chunk's SHA-256 before any of it is sent (4).
- Only an operator begins a purge, and no two runs share a folder of chunks (7).

**Only tested:**
- Reading requests, including half-closed uploads and `content-encoding`, and that the hash is SHA-256.
  Sending replies, and what's put on a page or in the log.
- Copying a chunk's bytes into the file, and that the batches together make the whole file.
- Which bytes of the file a download sends, and when a range needs the `etag`.
- That a slab saved by an earlier release is read with the right count of bytes.
- That acknowledged chunks outlast crashes, power cuts and disk faults, and that an assembly or a
  purge that was begun gets finished.
- That a repeat which races an assembly still gets its timestep assembled, and that one which races a
  purge leaves none of the run's bytes (9, 10).
- That a chunk costs about the same to record, whatever order they come in.
- Who may re-run an assembly, which files a re-run or a purge removes, and that a refused chunk's
  file is never that of an accepted one.

src/main.tests compares the server with a plain model, through damage, restarts, re-runs and purges.
test/real_size.py kills the built program under 400 ranks, and slow/large_burst.sh sends it 6 GB at
once.

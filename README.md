# Model Output Chunk Assembler

An HTTP service that collects a climate model's output from its ranks, in chunks, and assembles each
timestep into one file. It says which ranks are late, and after a restart it goes on where it stopped.

## Running it

    stet build
    OPERATOR_TOKENS=olga:[REDACTED] tmp/main

Each rank declares its slab, and then sends its chunks. Here a timestep has two ranks:

    step=127.0.0.1:8080/runs/cmip/timesteps/0
    curl -X PUT $step/slabs/0 --json '{"ranks": 2, "size": 6}'
    curl -X PUT "$step/slabs/0/chunks/0?offset=0" --data-binary 'abc'
    curl $step    # {"status":"waiting","ranks":2,"missing_ranks":[1],"incomplete_ranks":[0]}

    curl -X PUT "$step/slabs/0/chunks/1?offset=3" --data-binary 'def'
    curl -X PUT $step/slabs/1 --json '{"ranks": 2, "size": 2}'
    curl -X PUT "$step/slabs/1/chunks/0?offset=0" --data-binary 'gh'
    sleep 1; curl $step/file    # abcdefgh

The status page is at http://127.0.0.1:8080/. An operator can re-run the assembly, or purge the run:

    curl -X POST $step/assembly -H 'authorization: Bearer [REDACTED]'
    curl -X DELETE 127.0.0.1:8080/runs/cmip -H 'authorization: Bearer [REDACTED]'

**Anyone who can reach the service can upload and read,** so keep it on the cluster's own network.

| Setting | Default | |
|-|-|-|
| `HOST`, `PORT` | 127.0.0.1, 8080 | Where it listens. `HOSTS` lists the names that it answers to |
| `DATA` | data | Its folder. Chunks are kept until a purge, so allow twice the model's output |
| `OPERATOR_TOKENS` | none | `name:token` pairs, with commas between. Without it, nobody can re-run or purge |
| `BATCH_BYTES` | 67108864 | How much an assembly writes between saves of its progress |

The log is JSON on standard error. Look for `refused a chunk`, `ranks are late` and
`a stored chunk is damaged`.

## Routes

`STEP` is `/runs/:run/timesteps/:timestep`.

| Route | |
|-|-|
| `PUT STEP/slabs/:rank` | Declares the timestep's number of `ranks`, and this slab's `size` in bytes |
| `PUT STEP/slabs/:rank/chunks/:number?offset=N` | Stores the body at that offset in the slab, in any order |
| `GET STEP/slabs/:rank` | The slab's `size`, and the `gaps` that have yet to arrive |
| `GET STEP` | `missing_ranks`, `incomplete_ranks`, and a `status` of waiting, assembling, assembled or failed |
| `GET STEP/file` | The assembled file, or a range of it. Until there is one, 409 |
| `POST STEP/assembly` | Assembles it again from its chunks (operators) |
| `DELETE /runs/:run` | Purges the run (operators) |
| `GET /`, `/runs`, `/runs/:run` | Pages: the unfinished timesteps, the runs, and one run's timesteps |
| `GET /healthz` | Whether it's ready |

A `PUT` gets 201 once it's on disk, or 200 if it's a repeat. A refusal is a 4xx with a code such as
`{"error":"overlap",…}`, which src/slabs.stet lists. After a 408, a 5xx or no reply, send it again.

A rank may write its declaration and all of its chunks on one connection, half-close it, and then read
the replies. Each chunk needs a `content-length` or chunked encoding, since a half-close alone can't
be told from a crash. With thousands of chunks, read the replies as they come.

A chunk may have 64 MiB, a slab 1 TiB, and a timestep 65,536 ranks. A run's name is up to 100 letters,
digits, `-`, `_` or `.`. The service needs about 0.3 KB of memory for each chunk that it keeps, and
1 MB for each rank that sends at once. With less, part of a burst may get 503.

## What's proved, and what's tested

**Proved,** of the stored records, for a run that isn't being purged. The proofs trust the store.
- A slab is complete exactly when its chunks cover its declared size, and no two of them overlap.
  Every route and job keeps that true.
- A new chunk of a declared slab is accepted exactly when it has some bytes and all of them are
  missing. A refusal changes nothing.
- A chunk that arrives again changes nothing. It's acknowledged exactly when its offset, size and
  SHA-256 are the same.
- No route or job changes or removes a chunk's record, a declared size or a number of ranks.
- The lists of missing and incomplete ranks are exact. Putting them on a page or in the log is only
  tested.

**Checked as it runs:** a file is published only if every slab is complete and the bytes assembled add
up to the declared sizes, a chunk that the disk has damaged stops the assembly, and only an operator
begins a purge.

**Only tested:** reading requests and sending replies, that a file's bytes are the slabs in rank order, that acknowledged chunks outlast
crashes, power cuts and disk faults, that an assembly starts and resumes, half-closed uploads, re-runs,
and that a purge leaves no files. test/real_size.py kills the built program under 400 ranks, and
slow/large_burst.sh sends it 6 GB at once.

# Model Output Chunk Assembler

A climate model runs as hundreds of processes, and each writes only its own part of the output. This
HTTP service collects those parts, and joins them into one file for each of the model's timesteps. It
says which processes are late, and after a crash or a restart it goes on where it stopped.

## The words that it uses

- A **run** is one simulation, with a name such as `cmip`. Its output is a series of numbered **timesteps**.
- A **rank** is one of the model's processes. Ranks are numbered from 0.
- A **slab** is one rank's part of one timestep. The rank **declares** it by giving its size.
- A **chunk** is a part of a slab that's sent in one request. It has a number, and an offset in its slab.
  A slab is **complete** when its chunks cover it exactly once.
- An **assembly** joins a timestep's complete slabs into one file, in rank order. A **re-run** does it again.
- An **operator** is someone who has one of the service's tokens. An operator can **purge** a run, which
  removes all of it, or **rewind** it, which takes back some of its timesteps so that they can be sent again.
- An **attempt** is one try at sending a run's timesteps. A run begins as attempt 1, and each rewind
  begins the next, as when a model that crashed is restarted from a checkpoint.

## Try it

Run these commands in this folder. The first ones build the service and start it, with its data in data/.

    stet build
    OPERATOR_TOKENS=olga:[REDACTED] tmp/main 2> service.log &
    sleep 2

This timestep has two ranks. Rank 0 declares a slab of six bytes and sends the first three. The status
then says that rank 1 is missing, and that rank 0 is incomplete.

    run=127.0.0.1:8080/runs/cmip
    step=$run/timesteps/0
    curl -X PUT $step/slabs/0 --json '{"ranks": 2, "size": 6}'
    curl -X PUT "$step/slabs/0/chunks/0?offset=0" --data-binary 'abc'
    curl $step    # {"status":"waiting","attempt":1,"ranks":2,"missing_ranks":[1],"incomplete_ranks":[0]}

The page at http://127.0.0.1:8080/ shows the same. Once the rest arrives, the service assembles the file.

    curl -X PUT "$step/slabs/0/chunks/1?offset=3" --data-binary 'def'
    curl -X PUT $step/slabs/1 --json '{"ranks": 2, "size": 2}'
    curl -X PUT "$step/slabs/1/chunks/0?offset=0" --data-binary 'gh'
    sleep 1
    curl $step/file    # abcdefgh

To finish, purge the run as an operator, and stop the service.

    curl -X DELETE $run -H 'authorization: Bearer [REDACTED]'
    kill $!

**Anyone who can reach the service can upload and read,** so keep it on the cluster's own network.

In the rest of this page, `STEP` stands for `/runs/:run/timesteps/:timestep`.

## For a rank

| Route | What it does |
|-|-|
| `PUT STEP/slabs/:rank` | Declares the timestep's number of `ranks`, and this slab's `size` in bytes. |
| `PUT STEP/slabs/:rank/chunks/:number?offset=N` | Stores the body at that offset in the slab. |
| `GET STEP/slabs/:rank` | Gives the slab's `size`, and the `gaps` that have yet to arrive. |

**To send a slab,** declare it, and then send its chunks in any order. A `PUT` gets 201 once it's on
disk, or 200 if it repeats an earlier one. A chunk may have 64 MiB, a slab 1 TiB, and a timestep 65,536
ranks. A run's name is up to 100 letters, digits, `-`, `_` or `.`.

**To send without waiting,** write the declaration and all of the chunks on one connection, half-close
it, and then read the replies. Each chunk needs a `content-length` or chunked encoding, since a half-close
alone can't be told from a crash. With thousands of chunks, read the replies as they come.

**If a request fails** with a 408, a 5xx or no reply, send it again. Any other 4xx is a refusal, with a
code such as `{"error":"overlap",…}`, and src/slabs.stet lists those. Always send a chunk whole and as it
is. One whose `content-encoding` names anything but `identity` gets 415 `encoded_chunk`, and one with any
`content-range`, as from `curl -C`, gets 400 `partial_chunk`. Other headers, such as `content-md5`, are ignored.

**To mend a chunk** that the service's disk has lost or damaged, send it again as it was first sent. If
a timestep's status is `failed`, its `damaged_chunk` names the one to send. The timestep is then assembled
again with no operator.

**To send after a rewind,** add `attempt=N` to the query of each declaration and chunk for the timesteps
that were taken back. They may have other ranks and sizes than before. With no `attempt`, N is 1. An
upload from any attempt but its timestep's gets 409 `wrong_attempt`, so a crashed job's ranks can do no
harm. If a declaration gets 503 `rewinding`, send it again with the chunks behind it.

## For a scientist

| Route | What it does |
|-|-|
| `GET /`, `/runs`, `/runs/:run` | Shows a page of the unfinished timesteps, the runs, or one run's timesteps. |
| `GET STEP` | Gives the timestep's `status`, which is waiting, assembling, assembled or failed, and its `attempt`. |
| `GET STEP/file` | Sends the assembled file, or a range of it. Until there is one, it gives 409. |
| `GET /runs/:run/latest` | Gives the latest timestep's status, and its number as `timestep`. Until the run has a file, it gives 409. |
| `GET /runs/:run/latest/file` | Sends that timestep's file, with the same name, `etag` and failures as `STEP/file`. |
| `GET /runs/:run/attempts` | Lists each `attempt`, with the `from` and any `through` of the timesteps that it began with. |

**To see which ranks are late,** open the page at `/`, or read a timestep's status. Its `missing_ranks`
haven't declared their slabs, and its `incomplete_ranks` have yet to send some of their bytes.

**To get the newest output,** download `latest/file`. A run's latest timestep is the highest that has an
assembled file. `curl -OJ` saves it under its own name, such as cmip-0.bin.

**To resume a download,** send the file's `etag` as `if-range` or `if-match` with the range. Without that,
a range gets 428 `name_reused` if its address may have had other bytes. That's so at either address if a
purged run had the same name. It's also so at `STEP/file` if the timestep's attempt is above 1, and at
`latest/file` once the run has two files or has been rewound. If the latest has moved on, `if-range` gets
the whole of the new file, so use the timestep's own address to finish an earlier download.

**If a download gets 503** `file_missing` or `file_damaged`, ask an operator to re-run the assembly. If
damage is found after the reply has begun, the reply breaks off before the first wrong byte.

## For an operator

These routes need the header `authorization: Bearer TOKEN`.

| Route | What it does |
|-|-|
| `POST STEP/assembly` | Assembles the timestep again from its chunks. |
| `PUT /runs/:run/attempts/:n` | Rewinds the run, and begins attempt n. |
| `DELETE /runs/:run` | Purges the run. |

**To set the service up,** give it these environment variables. `GET /healthz` says when it's ready.

| Setting | Default | What it sets |
|-|-|-|
| `HOST`, `PORT` | 127.0.0.1, 8080 | It listens here. `HOSTS` lists the names that it answers to. |
| `DATA` | data | It keeps everything in this folder. |
| `OPERATOR_TOKENS` | none | These are `name:token` pairs, with commas between. Without any, nobody is an operator. |
| `BATCH_BYTES` | 67108864 | An assembly saves its progress after each batch of this many bytes, which may be up to 4 GiB. |

**To restart a model from a checkpoint,** rewind its run with the next attempt's number. The body
`{"from": 4}` takes back timestep 4 and all later ones, and `{"from": 4, "through": 6}` takes back just
those three. They're unknown at once. Until their records are removed, the new attempt's uploads and the
next rewind get 503 `rewinding`, which after a large rewind may be for many seconds.

**To remove an old run,** purge it. It's unknown at once, and uploads to its name get 409 `purging` until
it's all gone. If the clock is set back meanwhile, the purge waits for it to catch up. Neither a purge nor
a rewind can be undone, so one with any query, or a purge with a body, gets 400 and takes nothing.

**To find out what's wrong,** read the log, which is JSON on standard error.

| Event | What it means |
|-|-|
| `ranks are late` | A timestep has waited a minute or more for the ranks that are named. |
| `refused a chunk` | A chunk wasn't accepted, for the reason that's given. |
| `a stored chunk is damaged` | Its timestep has failed, and its rank has to send it again. |
| `a stored chunk can't be read` | Its timestep stays `assembling`, and this is logged at each try. Sending it again mends a read error too. |
| `mended a chunk` | A repeat has replaced a lost or damaged chunk. |
| `an assembled file is damaged` | Its timestep needs a re-run. |
| `rewound a run` | An attempt has begun. |

**To size the machine,** allow twice the model's output on the disk, since chunks are kept until a purge
or a rewind. Allow about 0.3 KB of memory for each chunk that's kept, and 1 MB for each rank that sends at
once. With less, part of a burst may get 503. So may a burst in chunked encoding that's over a quarter of
the memory, so have ranks send a `content-length`. While a rewind removes files, it needs 0.2 KB more for
each chunk of its run.

**If the disk fills up,** uploads get 507, and even a repeated declaration may. Purge or rewind a run to
free it. Removing records takes room itself, so the file DATA/reserve keeps about 0.2 KB for each slab,
chunk and timestep, and 1 KB for each assembled file. Don't remove that file. It keeps no room on a file
system that compresses, and can't help a disk that was full before the file was first made, or that
another program keeps filling. A rewind adds a record, so about a thousand that free nothing could use it up.

**To back it up,** copy DATA/chunks as well as the store of records, since the chunks are outside that.
So are the assembled files, in DATA/assembled. A backup needn't copy DATA/reserve.

## What's proved, and what's only tested

`stet prove` checks the proofs, and `stet test --scripts` runs the tests.

The proofs are about the stored records and the order of the calls to the disk, and not about what the
disk then holds. So "has a file" means that one is on record, even if it's since been lost. They trust
Stet's store and its job queue. They leave out what a purge or a rewind is removing, unless they name it.
That's called *hidden*, since callers stop seeing it at once.

### Proved for every route and background job

- A slab is complete exactly when its chunks cover its declared size, and no two of them overlap.
- A chunk's record, a declared size and a number of ranks stay as they are until a purge or a rewind.
  A run is never given another folder for its chunks.
- A timestep is `waiting` exactly as long as some rank's slab isn't complete, and has no file until then.
- A new file is begun at its first byte, and becomes its timestep's only as its own assembly finishes.
- An assembly fails only on a chunk that it had already noted as damaged.
- A run's record is removed only by a purge, after all of its other records. A purge can't be called
  off, and the run's name is remembered.
- A run's attempts are never changed, and last until it's purged. A rewind hides its timesteps until all
  of their records are gone, and never hides them again.
- A timestep passes to another attempt only while it's hidden. It comes back with no record of its old
  slabs or chunks.

### Proved of the functions that make the decisions

Most of the code that passes a request to these functions, and makes a reply of their answer, is only
tested. What they accept may still fail, as on a full disk.

When a rank uploads:
- A timestep belongs to the attempt that the last rewind of it began, or else to attempt 1. An upload
  from any other attempt is refused, even as a repeat. The next three lines are about the right attempt.
- A declaration is accepted exactly when its rank is in range, and it agrees with any earlier number of
  ranks and size. A new one is recorded as it was given.
- A new chunk is accepted exactly when its slab is declared, it isn't empty, and all of its bytes are
  among those that the slab still lacks.
- A chunk that arrives again is a repeat exactly when its offset, size and hash are the same, and is
  otherwise refused.
- A repeat or a refusal changes no record of a slab or a chunk.
- A new chunk is recorded only after its file is saved, and acknowledged only after it's recorded, under
  the attempt, rank, number and offset that it came with.
- A repeat is acknowledged only after its file was found to have just those bytes and was synced, or
  was saved again.
- Before a repeat is acknowledged, any note that its chunk is damaged is cleared. If the timestep had
  failed on that chunk, a new assembly begins. One that's under way stays where it was.
- Only an upload saves a chunk's file, and only with its own bytes, after finding that its timestep isn't
  hidden or taken back. A repeat saves it only if it didn't find those bytes there.
- A slab's `gaps` have just the bytes that are in none of its chunks.

When a timestep is assembled, and a scientist asks for it:
- The lists of missing and incomplete ranks are exact and in order. The count of complete slabs is of
  just the other ranks.
- Each batch of an assembly reads just the chunks that hold the next bytes of the slabs, in rank order,
  and the last batch ends with the last slab.
- A batch begins at the saved position, which moves forward only over a batch that was written and
  synced. The change that saves it also queues the next batch, or gives the timestep its file.
- The timestep that's found as a run's latest has a file, and no higher one has. One is found whenever
  there is one, and a download of the latest looks up its file.
- A download calls a file lost only if it's still on record after it wasn't found on the disk.
- A download looks up its next chunks only while its timestep has the same run and attempt.

When an operator purges or rewinds:
- A rewind begins exactly when its number is the run's next, and no purge or earlier rewind is removing
  that run's records. It hides just the timesteps that it names, and gives just those to the new attempt.
- Unless the run is being purged, a rewind is a repeat exactly when an earlier one had the same number,
  `from` and `through`. A repeat changes nothing.
- As a purge or a rewind removes records, it changes none of another run's. A rewind also changes none
  of a timestep that it didn't name.
- Only a purge, a rewind or an upload that fails removes chunks' files. Such an upload removes just the
  new file that it saved, or the folder of a run that's purged or being purged.

### Checked every time, as the service runs

- A timestep gets its file only if the chunks that were taken add up to the declared sizes. A download is
  refused if the file on disk has any other length, and it's proved that none skips that check.
- An assembly compares each chunk with its hash, and stops at one that's damaged. It doesn't read back
  the file that it wrote, so an `assembled` file may still turn out to be damaged.
- A download checks each block of 64 KiB in memory, against hashes that lead to its chunk's hash. It's
  proved that what it sends of a chunk comes from a block that has just passed that check.
- Only an operator begins a purge or a rewind, and no two runs share a folder of chunks.

### Only tested

- Requests are read rightly, including half-closed uploads, `content-encoding` and `content-range`. The
  replies, the pages and the log say what they should, and a chunk's hash is its SHA-256.
- No two different chunks share a file, so saving or refusing one can't harm another.
- Acknowledged chunks outlast crashes, power cuts and disk faults. An assembly, a purge or a rewind that
  was begun gets finished.
- A repeat that races an assembly still gets its timestep assembled, and one that races a purge leaves
  none of the run's bytes.
- Each chunk's bytes are copied into the assembled file, and the batches together make the whole of it.
- A download sends the bytes that were asked for, and asks for the `etag` when it should. So it's only
  tested that a resumed download never joins two different files.
- A download that races a re-run or a rewind gets a file, if its address had one throughout.
- Only an operator may re-run an assembly. A purge or a rewind with a query, or a purge with a body, is refused.
- A re-run, a purge or a rewind removes the right files. For a rewind those are its timesteps' files
  from earlier attempts, including those of an upload that raced it or was cut off.
- A purge or a rewind finishes on a simulated full disk, even through a kill and while ranks send.
- Finding the latest costs about the same in a run of any length, and recording a chunk costs about the
  same whatever order they come in.
- A slab that was stored in the older form, as a list of its gaps, is read with the right count of bytes.

src/main.tests compares the service with a plain model, through damage, restarts, re-runs, rewinds and
purges. test/real_size.py kills the built program under 400 ranks, test/long_run.py gives it a run of
100,000 timesteps, and test/busy_readers.py downloads through re-runs and rewinds. Two slower scripts are
run by hand: `slow/large_burst.sh tmp/main` sends 6 GB at once, and `slow/full_disk.py tmp/main` purges
200,000 slabs on a simulated full disk.

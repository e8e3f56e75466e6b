# Reviews

These are kept as they were written. The owner has since settled their questions, and README.md and
NOTES.md say what holds today.

## 2027-01-07, of bfb6d8e

Two small bugs. No acknowledged chunk was lost, and no attempts were mixed.

### Bugs

**1. A download can send a wrong byte as a whole file, if the file is damaged while it's being sent.**
- Input: assemble a timestep from one chunk of 64 MiB. Begin `GET /runs/r/latest/file`, and read 1,000
  bytes. Change the byte at 60 MiB of the file in DATA/assembled, in place. Read the rest.
- Right answer: the chunk's true bytes, or a reply that breaks off. Rule 4 says "I never get a wrong byte".
- What it did: 200 and the full length, with the changed byte, and no sign to the client. The next
  download got 503 `file_damaged`. The damage has to come while that very chunk is being sent, so
  it's rare, though a slow client makes that time longer.

**2. The status page gets 500 while a run that filled the memory is being purged.**
- Input: with `STET_MEMORY=64M`, declare `{"ranks": 2, "size": 1}` for rank 0 of each timestep of one
  run, until that gets 507 (about 510,000 timesteps). `GET /` gets 200. Purge the run, and `GET /` again.
- Right answer: 200, without that run, since a purge "hides it at once". Purging is what NOTES.md tells
  an operator to do when the memory is full.
- What it did: 500 for the first four seconds or so, in two tries of two, and it logged "task stopped:
  it used its 250 ms of processor time". Then it recovered. With 450,000 timesteps, and so some memory
  to spare, the page was only slower.

### For the owner to decide

Each was seen, and is as README.md or NOTES.md says, or is left open by them.
- **Should a chunk with a `content-range` be refused?** It's ignored. Resuming the upload of `abcdef`
  by `curl -T file -C 3 '…/chunks/0?offset=0'` stores `def` at offset 0, with 201. The rank then fills
  the gap that's reported, and the file is `defdef`. Only a rewind or a purge takes that back. A wrong
  `content-md5` is ignored too.
- **Should a rewind or a purge refuse a query?** `PUT /runs/r/attempts/2?through=3` with `{"from": 0}`
  takes back every timestep, and `DELETE /runs/r?timestep=3` purges the whole run. A stray field in
  the body gets 400.
- **Should a purged run's ranks be kept out?** One that's still running begins a new run of that name,
  and fixes its timestep's number of ranks. The next job's declaration then gets 409 `different_ranks`.
- **Should `assembled` mean that the file is sound?** With a byte of an unfinished file changed during
  a restart, the timestep is published as `assembled`, and is the latest. Its download gets 503 until
  an operator re-runs it, though every chunk is sound. So does a file that's lost later.
- **Should an assembly name a chunk that it can't read?** With a folder in the chunk's place, standing
  in for a bad sector, the status stays `assembling`. Neither it nor the log names the chunk, and the
  log's line doesn't name the run or the timestep, so nobody knows what to resend.
- **Should a chunk that's lost be noticed before its assembly?** Until the last slab is complete, the
  status shows its rank as done. By then that rank may no longer have the bytes.
- **Should a timestep that no rank has begun be reported as late?** It's unknown, so a model that dies
  between two timesteps shows nothing on the status page.
- **Is a long `rewinding` acceptable?** README.md says "for a moment". After a rewind of 120,000
  assembled timesteps, the new attempt got 503 for 31 s, and the log said "rewinds is stuck".
- **Should there be quotas?** One client's declarations, with no token, filled the memory, and another
  run's re-run then got 507.

### What was tried, on the built program

- Odd names, numbers, queries, JSON, ranges and etags. Uploads that were cut short, chunked, encoded or
  half-closed. Strangers on the operators' routes, and paging.
- Twelve uploaders and three downloaders of the latest, for 150 s, through 480 rewinds, 63 kills and
  stops, re-runs and damaged chunks. Every whole download was one attempt's bytes, never those of one
  that had been taken back, and no file was left over.
- A timestep of 65,536 ranks, a backlog of over 100,000 re-runs, and a purge of 220,000 chunks under
  400 ranks, some of whom waited 13 s for their 409. Also 400 ranks with 1,024 file descriptors.
- An unfinished file cut short or removed during a restart, a re-run during a download, DATA's folders
  behind links, a second process on the same DATA, full memory, and the log of late ranks.
- Not tried: a full disk, a real read error, a power cut, or a change of the clock.

## 2027-01-07, a second review, of ba49fe0

It looked mostly at what the first left out: a full disk, read errors and the clock. Three bugs, none of
which loses data or gives a wrong byte. The code is unchanged since the first review, so its two stand.

The faults were given to the built program by a small tracer. It failed a write with ENOSPC once DATA
would pass a set size, failed chosen calls with other errors, or shifted the clock that the program read.

### Bugs

**1. On a full disk, purging a run of many slabs and no chunks never ends, and then no run can be purged.**
- Input: assemble 8 MiB in the run `old`. In the run `cmip6-ssp585`, declare 400 ranks for each of 500
  timesteps, and send no chunk. Fill the disk with a third run's chunks, until they get 507. Purge
  `cmip6-ssp585`, which gets 202. Then purge `old`.
- Right answer: both purges finish, and uploads work again. NOTES.md says that with the disk full,
  "purging and rewinding still work", and that's its way out of a full disk.
- What it did: the first run stayed "being purged". The purge of `old` got 507, and so did a new
  declaration, still after 85 s and after a restart. It went on only when room was made from outside.
  A rewind of 250 such timesteps did the same. A purge of 100 was fine, and so was one of 150 whose
  slabs each had a chunk.

**2. A purge stops for as long as the clock is set back.**
- Input: declare rank 0 of two for 20,000 timesteps of a run. Purge it, and set the clock back an hour
  just after the 202. Declare a slab in a run of that name.
- Right answer: 201 within a few seconds, as it is after a rewind with the same change of the clock.
- What it did: 409 `purging`, after 20 s and after a restart, until the clock was put forward again.
  With the clock set back a minute, it took 60 s. The clock has to move during the purge, so it's rare.

**3. On a full disk, a repeated declaration gets 507.**
- Input: fill the disk with chunks, and then with declarations, until both get 507. Send a declaration
  that was acknowledged earlier, unchanged.
- Right answer: 200. NOTES.md lists what gets 507 on a full disk, and says "Other repeats … still work".
- What it did: 507 `full`, in 36 tries of 36 over 12 s, while a repeated chunk got 200. A rank that
  begins again from its declaration is held up, though all that it has to send may be stored already.

### For the owner to decide

- **Should a download that gets a read error name its timestep in the log?** With EIO on the assembled
  file, it gets 503 `unsure`, "it may have been done, so check before you try again". The log has no
  `an assembled file is damaged`, and names no run or timestep, so nobody learns what to re-run.
- **Should a failed timestep name all of its damaged chunks?** It names one, and each resend begins the
  assembly again from the first byte. With 200 chunks of 1 MiB lost, resending each as it was named took
  200 rounds and 61 s, where one assembly takes half a second.

### What was tried, on the built program

- A full disk, with restarts, repeats, purges, rewinds and a backlog of assemblies. Eight kinds of error
  on a chunk's write, sync and read, and on a download. EIO on an assembly, the store and a purge.
- The clock set back before and during an assembly and a purge, and during a rewind.
- DATA from three earlier releases (0a2cb65, 274eb2a and b80797c), each killed during an assembly and a
  purge, and with a gap and a failed timestep. The latest, mending and a rewind were then right.
- Half-closed uploads with a refusal, a read or `expect: 100-continue` among their chunks, and run
  names of dots. `.` and `..` get 400.
- A file of 4.5 GiB, with ranges around 4 GiB. An upload and a download that each took over five minutes.
- The pages with 60 timesteps of 65,536 ranks, for 30 readers at once. A restart, a mending and a rewind
  after 1.6 million slabs had filled the memory.
- Not tried: a power cut, or a real file system that's full.

# Notes

## Open questions
- **How does the service learn how many ranks to wait for?** The spec doesn't say. Each rank gives
  the count when it declares its slab, and the first declaration fixes it for that timestep. So a
  timestep that no rank has begun is unknown, and isn't reported as late.
- **Can a rank take back a wrong size or a wrong chunk?** Not today, since the spec refuses different
  bytes. The only way out is to purge the run.
- **Who is an operator, and who may upload?** Re-running and purging need a token. Uploading and
  reading are open to whoever can reach the service, which is taken to be on the cluster's network.
- **When is a run old?** When an operator says so. Nothing is purged by age.

## Rules that must always hold
1. My slab counts as complete only when its chunks cover its declared size exactly once, with no gap
   and no overlap.
2. If I send a chunk again, nothing changes. The same bytes are acknowledged, and different bytes are
   refused.
3. A chunk that was acknowledged is never lost, whatever restarts, until its run is purged.
4. A file that I download is the complete slabs joined in rank order, and is as long as their declared
   sizes together. I never get part of one.
5. Once every slab is complete, the timestep gets assembled. After a restart that goes on where it
   stopped, and nobody resends anything.
6. The status names exactly the ranks that are missing or incomplete.
7. Only an operator can purge a run, and that takes nothing from any other run.

# Notes

## Open questions about the spec
- **Can anything but a leader fail?** The spec only names leaders. So crews never fail here, and a
  replica's disk is never lost. A crew that died while it held a lock would block that material.
- **May a count go below zero?** The spec doesn't say. Here it may not: a job that would overdraw
  any material is answered "out of stock", and changes nothing.
- **What is the time saved measured against?** Against the same jobs and the same plan of failures,
  on shards that keep a result hidden until its transaction is decided.

## Rules that must always hold
1. No transaction is reported committed before everything it read from has committed.
2. An abort undoes everything that was built on it.
3. An abort leaves unrelated work alone.
4. Final counts equal the starting counts plus exactly the committed changes, on every replica.
5. An answer is never taken back, whichever leader fails afterward.
6. Nobody takes stock that isn't there, or is told "out of stock" because of work that's then undone.
7. Every job is done exactly once, as long as the network delivers enough to make progress.

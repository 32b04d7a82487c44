# Notes

## Open questions about the spec
- **Can anything but a leader fail?** The spec only names leaders. So crews never fail here, and a
  replica's disk is never lost. A crew that died while it held a lock would block that material.
- **May a count go below zero?** The spec doesn't say. Here it may not: a job that would overdraw
  any material is answered "out of stock", and changes nothing.
- **What is the time saved measured against?** Against the same jobs and the same plan of failures,
  on shards that keep a result hidden until its transaction is decided.
- **Must both runs meet the same failures?** Here a planned failure waits for its moment, which may
  never come, so with the default options about one seed in fourteen is uneven, and the report says
  so. Failing leaders at fixed job counts would be even, but would miss the awkward moments.

## Rules that must always hold
1. No transaction is reported committed before everything it read from has committed.
2. An abort undoes everything that was built on it.
3. An abort leaves unrelated work alone.
4. Final counts equal the starting counts plus exactly the committed changes, on every replica.
5. An answer is never taken back, whichever leader fails afterward.
6. Nobody takes stock that isn't there, or is told "out of stock" because of work that's then undone.
7. Every job is done exactly once, as long as the network delivers enough to make progress.

## Other rules that a user would notice
- A job changes one to three materials. One in four is a delivery, and the rest take stock.
- An "out of stock" answer ends its job, which isn't tried again. It depends on the order of the
  jobs, so the two runs may end with different counts. The report's details are the leaning run's.
- Material number m is kept by shard m modulo the number of shards.
- A failing leader either crashes, and loses some of the messages that it had just sent, or is cut
  off from its replicas while crews can still reach it. It's back within 30 ticks, where a tick is a
  little over the slowest round trip.
- Failures are spread evenly over the jobs, and one whose moment never comes doesn't happen. The two
  runs follow one plan, but it may hit different shards, and the report says if they met different
  numbers of failures before their jobs were done. Its table counts later ones too.
- `--fail-at abort` and `--fail-at election` need an earlier failure, so every other failure is then
  at `prepare`.
- A part is refused if what it read is no longer current, as when late copies of an aborted
  transaction's messages win it a lock again. A trace shows that as a lock that was lost.
- A transaction that both lost its leader and read from an aborted one counts as part of a cascade.
- With one replica, a record is durable at once, so `--replication` only sets the length of a tick.
  Cutting that replica off does no harm, though it counts as a failure.
- Lost messages can also unseat a leader. That isn't listed as a failure, but the transactions that
  it loses count as "aborted with a leader".
- `--loss` ends with the last job, so that the replicas can catch up before they're audited.
- A run stalls if 10,000 ticks pass in which no job is finished and no leader is failed.
- `--hop` and `--replication` are from 1us to 1m, so that the simulated clock doesn't run out.

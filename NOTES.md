# Notes

## Open questions about the spec
None.

## Rules that must always hold
1. No transaction is reported committed before everything it read from has committed.
2. An abort undoes everything that was built on it.
3. An abort leaves unrelated work alone.
4. Final counts equal the starting counts plus exactly the committed changes, on every replica.
5. An answer is never taken back, whichever leader fails afterward.
6. Nobody takes stock that isn't there, or is told "out of stock" because of work that's then undone.
7. Every job gets exactly one final answer, as long as the network delivers enough to make progress.
   The final counts are the starting counts plus exactly the jobs answered "done".
8. No job starts before all that it's after are reported done, and none is skipped unless one of
   those ended out of stock, given up or skipped, whichever leaders fail.
9. No job is given up before its deadline, or if it has none.
10. No try of a job begins after its deadline.
11. A job that's given up leaves no lock behind to stop other jobs from finishing.
12. A job is shown as late just if it was done after its deadline.
13. No failure strikes a leader that has been replaced.
14. A trace shows every abort before a crew hears of it.

## Other rules that a user would notice
- Only leaders fail. Crews never do, and a replica's disk is never lost.
- No count goes below zero. A job that would overdraw any material is answered "out of stock", and
  changes nothing.
- The time saved is measured against the same jobs and the same plan of failures, on shards that
  keep a result hidden until its transaction is decided.
- A drawn job changes one to three materials. One in four is a delivery, and the rest take stock.
- An "out of stock" answer ends its job, which isn't tried again. It depends on the order of the
  jobs, so the two runs may end with different counts. The report's details are the leaning run's.
- Material number m is kept by shard m modulo the number of shards.
- A failing leader either crashes, and loses some of the messages that it had just sent, or is cut
  off from its replicas while crews can still reach it. It's back within 30 ticks, where a tick is a
  little over the slowest round trip.
- Drawn failures are spread evenly over the jobs, skipped ones included. A failure whose moment never
  comes doesn't happen. The two runs follow one plan, but it may hit different shards, and the report
  says if they met different numbers of failures before their jobs were done. Its table counts later
  ones too.
- The warning that the runs did different work goes by their totals of jobs given up or skipped. Equal
  totals give none, even if the jobs differ, and a job that's late or out of stock isn't counted.
- A `fail` line isn't used up if its moment comes while that leader is still failed. It strikes the
  next time that a working leader of that shard does the same for that job, if one does.
- A leader is replaced once another replica takes over in a later term. What it does from then on uses
  up no failure, staged or drawn, unless it takes over again in a still later term.
- If one step of a leader sets off several failures, only one strikes, and the rest go on waiting. A
  `fail` line goes before a drawn failure, an earlier moment before a later one, and then file order.
- `--fail-at abort` and `--fail-at election` need an earlier failure, so every other failure is then
  at `prepare`.
- A part is refused if what it read is no longer current, as when late copies of an aborted
  transaction's messages win it a lock again. A trace shows that as a lock that was lost.
- A refusal that a new leader finds to be durable is traced as that leader's abort, just after it takes
  over, even if the old leader had shown it too. It's no moment for `--fail-at abort`.
- A transaction that both lost its leader and read from an aborted one counts as part of a cascade.
- With one replica, a record is durable at once, so `--replication` only sets the length of a tick.
  Cutting that replica off does no harm, though it counts as a failure.
- A replica stands for election after at least 4 ticks of silence, or more if `--loss` is over 5%: 8 at
  20%, 15 at 45% and never more than 20. So a failed leader is replaced later on a lossy network.
- Lost messages can still unseat a leader, though seldom unless most are lost. That isn't listed as a
  failure, but the transactions that it loses count as "aborted with a leader".
- `--loss` ends with the last job, so that the replicas can catch up before they're audited.
- A run stalls if 10,000 ticks pass in which no job is finished, no leader is failed and no lock of a
  job that was given up gets its turn. It does so even if a deadline is still to come.
- If a shard doesn't hear that a job was given up, that job's lock is granted in its turn, and its
  crew then lets go of it.
- `--hop` and `--replication` are from 1us to 1m, so that the simulated clock doesn't run out.
- A job that's going to be skipped still holds its crew until all that it's after have their answers.
- The time for which a job is held isn't part of its wait.
- The row `jobs skipped` is there only with `--day`. The report's heading counts every job, even one
  that's skipped or given up.
- A deadline passes after all else that happens in the same microsecond.
- A try that found too little stock changes nothing, so its job is given up on time even if that try
  has gone to the shards. If it's aborted afterward, that doesn't count as "aborted with a leader".
- A try that's given up before it has all its locks isn't counted among the report's transactions.
- A day's file is UTF-8. Its lines may be indented, comments too, and spaces around a comma or a
  colon don't matter. A `#` later in a line starts no comment. A starting count has no sign.
- Names are case-sensitive. A material, a job and a crew may share one, and no word is reserved.
- With `--trace` and `--answers`, the trace comes first. They may name different runs.
- With `--day`, the message for a failed audit still gives transactions, crews and materials by number.

# Notes

## Open questions about the spec
None.

## Rules that must always hold
1. No transaction is reported committed before everything it read from has committed.
2. An abort undoes everything that was built on it, and leaves unrelated work alone.
3. On every replica, the final counts equal the starting counts plus exactly the committed changes,
   which are those of the jobs answered "done".
4. Every job gets exactly one final answer, as long as the network delivers enough to make progress.
   No answer is ever taken back, whichever leader fails afterward.
5. Nobody takes stock that isn't there, or is told "out of stock" because of work that's then undone.
6. No job starts before all that it's after are reported done, and none is skipped unless one of
   those ended out of stock, given up or skipped, whichever leaders fail.
7. No job is given up before its deadline, or if it has none. No try of a job begins after its
   deadline, and a job is shown as late just if it was done after it.
8. A job that's given up leaves no lock behind to stop other jobs from finishing.
9. No failure strikes a leader that has been replaced.
10. A trace shows every abort before a crew hears of it.

## Other rules that a user would notice

### Jobs
- A drawn job changes one to three materials. One in four is a delivery, and the rest take stock.
- Material number m is kept by shard m modulo the number of shards.
- A job that would overdraw any material is answered "out of stock", changes nothing and isn't tried
  again. That depends on the order of the jobs, so the two runs may end with different counts.
- A deadline passes after all else that happens in the same microsecond. A try that found too little
  stock changes nothing, so its job is given up on time even if that try has gone to the shards.
- If a shard doesn't hear that a job was given up, that job's lock is granted in its turn, and its
  crew then lets go of it.

### Failures
- A failing leader either crashes, and loses some of the messages that it had just sent, or is cut
  off from its replicas while crews can still reach it. It's back within 30 ticks.
- Drawn failures fall due evenly over the jobs' final answers, skips included. The two runs follow one
  plan, but it may hit different shards. `--fail-at abort` and `--fail-at election` need an earlier
  failure, so every other failure is then at `prepare`.
- A failure, staged or drawn, waits until a working leader reaches its moment, and doesn't happen if
  none does. A leader isn't working while it's failed, or once another replica has taken over in a
  later term, unless it takes over again in a still later one. If one step of a leader sets off
  several failures, one strikes and the rest go on waiting: a `fail` line goes before a drawn failure,
  and among `fail` lines an earlier moment goes first, and then file order.
- With one replica, a record is durable at once, so `--replication` only sets the length of a tick.
  Cutting that replica off does no harm, though it counts as a failure.

### Lost messages
- A replica stands for election after at least 4 ticks of silence, or more if `--loss` is over 5%: 8 at
  20%, 15 at 45% and never more than 20. So a failed leader is replaced later on a lossy network. Lost
  messages can unseat a leader too, though seldom unless most are lost, and that isn't listed as a
  failure.
- `--loss` ends with the last job, so that the replicas can catch up before they're audited.
- A run stalls if 10,000 ticks pass in which no job gets its final answer, no failure strikes and no
  lock of a job that was given up gets its turn. It does so even if a deadline is still to come.

### The report
- The heading counts every job, even one that's skipped or given up. The row `jobs skipped` is there
  only with `--day`, and `jobs given up` and `jobs done late` only if some job has a deadline.
- A try that's given up before it has all its locks isn't counted among the transactions.
- An abort counts as "in a cascade" if the transaction read from an aborted one, even if it also lost
  its leader. Any other counts as "with a leader", even if it was lost messages that unseated the
  leader, unless it came after its job was given up.
- The warning about different work goes by the runs' totals of jobs given up or skipped, whichever
  jobs those were. The one about different numbers of failures comes after it, and counts only those
  before a run's last answer, while the table counts later ones too.

### The trace and other output
- A part is refused if what it read is no longer current, as when late copies of an aborted
  transaction's messages win it a lock again. A trace shows that as a lock that was lost.
- A refusal that a new leader finds to be durable is traced as that leader's abort, just after it takes
  over, even if the old leader had shown it too. It's no moment for `--fail-at abort`.
- With `--trace` and `--answers`, the trace comes first. They may name different runs.
- The message for a failed audit gives transactions, crews and materials by number, even with `--day`.

### A day's file
- It's UTF-8. Its lines may be indented, comments too, and spaces around a comma or a colon don't
  matter. A `#` later in a line starts no comment. A starting count has no sign.
- Names are case-sensitive. A material, a job and a crew may share one, and no word is reserved.

# lean: commits that lean on commits

A shop fitting firm's crews all update the same few material counts, which are kept by replicated
shards. Here a shard shows a prepared result to the next transaction while it's still being
replicated. That transaction *leans* on the first: its reply waits until the first has committed,
and it's undone if the first aborts.

The command runs the same jobs twice on a simulated network, once leaning and once waiting, and
fails leaders at awkward moments. It audits both runs, and reports the time saved, the jobs' waits,
the dependency chains and the cascaded aborts. The jobs are drawn from a seed, or read from a file.

## Running it
`stet build` writes the program to tmp/main.

    tmp/main                                    # 8 crews, 400 jobs and 4 leader failures
    tmp/main --failures 0 --replication 40ms    # the time saved, with no luck of failures in it
    tmp/main --failures 20 --fail-at vote --loss 10 --repeats 10 --seed 7
    tmp/main --crews 3 --jobs 2 --materials 2 --shards 2 --failures 1 --fail-at prepare --trace leaning
    tmp/main --day monday.txt --answers leaning
    tmp/main --help

`T3.8` is crew 3's eighth transaction, and `A <- B` means that B leans on A. A job's wait runs from
its start until its crew has its final answer, retries included. Times are simulated, and the same
options always give the same report. The exit code is 1 if the audit finds a broken rule, 2 for a
wrong option or day, 3 if a run stalls, as it may when most messages are lost, and 101 if the output
can't be written or a check inside a node fails.

A job needs each of its shards to keep one leader from its lock until its part is durable. So the more
messages are lost, the longer replicas wait for a heartbeat before they hold an election. A lone job on
up to 50 shards finishes at up to 45% loss. Beyond that, this is where a lone job's stalls begin, with
the default replicas and delays:

| The job's shards | No seed stalled at | Some stalled at |
|-:|-:|-:|
| 1 | 85% loss | 90% |
| 10 | 75% | 80% |
| 20 | 70% | 75% |
| 50 | 65% | 70% |
| 200 | 60% | 65% |

That's from 20 seeds each, or 8 on 200 shards.

A run keeps its whole history in memory. 800,000 jobs take under a minute and 2.6 GB. Time also grows
with the square of how many transactions wait in one line: 4,000 take about 5 seconds.

## A firm's own day
`--day FILE` takes the place of `--crews`, `--jobs`, `--materials` and `--stock`:

    # Monday
    material shelves 10
    material brackets 4

    job van bob: shelves +5
    job cafe ann after van: shelves -12, brackets -4
    job bank cat after cafe: shelves -4, brackets -1
    job polish bob after van, bank: shelves -1
    fail cafe shelves prepare cut-off
    deadline cafe 1s

- A name is a word without commas or colons. A material or a job is declared once, before it's used.
  A bad file is refused before anything runs, with the number of its first bad line.
- `material NAME COUNT` gives a starting count, from 0 to 1000000000. Materials are dealt among the
  shards in file order.
- `job NAME CREW: CHANGES` makes all its changes or none. Each amount has a sign, and a size from 1 to
  1000000000. Crews work at once, each through its jobs in file order.
- `after A, B` holds a job, and so its crew, until those jobs have their final answers. It then starts
  if they were all done, and is otherwise skipped. A skipped job has no wait.
- `fail JOB MATERIAL MOMENT KIND` fails the leader of that material's shard for 30 ticks, just after it
  first does `grant`, `prepare`, `vote` or `commit` for any try of that job. KIND is `crash` or
  `cut-off`. A line strikes at most once a run, and never a leader that's still failed or has been
  replaced. No other failures are drawn unless you give `--failures`.
- `deadline JOB TIME` limits that job's wait, in both runs. TIME is written as for `--hop`, from 1us to
  1m, and a job has at most one. If the job has no answer when the time is up, its crew lets go of its
  locks and goes on to the next. Its answer is `given up`, those after it are skipped, and the report
  counts it in the row `jobs given up`.
- **Changes that have already gone to the shards can't be called back at the deadline,** since they
  may have committed. The crew waits to hear, and the job is then `done (late)`, or is given up if
  that try aborted. So a wait can outlast its deadline, most of all when a leader fails.
- A late job counts as done, for the counts and for the jobs after it, and the report's last row is
  `jobs done late`. An answer at the deadline's very moment is in time.

If the two runs gave up or skipped different numbers of jobs in all, a line straight after the time
saved or lost says so, since a run can end sooner by doing less.

The report and the trace use the file's names, and `cafe.2` is that job's second try.
`--answers leaning` or `--answers waiting` still audits both runs, but prints just this for that one:

    van: done
    cafe: done
    bank: out of stock (shelves 3 of 4, brackets 0 of 1)
    polish: skipped (after bank)
    shelves = 3
    brackets = 0

## How it works
1. A crew locks and reads its counts, one shard at a time. Each count comes with the undecided
   transaction that wrote it, if there is one.
2. It sends each shard its part, with what it read there. If that's still current, the leader logs
   the part and **frees the lock at once**, so the next crew reads the new count. A waiting shard
   would keep it hidden until the outcome.
3. A shard votes yes to the others once the part is durable **and all it read from has committed**.
   When every shard has voted yes, the transaction has committed, and the crew is told.
4. A new leader refuses a transaction whose lock or part was lost with the old one. Each shard then
   undoes that transaction and all that's built on it, and the crews start those jobs again.

The nodes' rules are in src/crew.stet, src/leader.stet and src/replica.stet, on top of
src/ledger.stet, src/locks.stet and src/raft.stet. Their messages are in src/protocol.stet. None of
them uses a clock or a network, which src/simulation.stet supplies.

## How sure it is
Each proof is about one node, and holds for any messages in any order. **That the nodes keep the
rules together isn't proved.** That's audited in every run, and tested.

### Proved
A *part* is one shard's share of a transaction. It's *pending* from when it's prepared until it
commits or aborts, and *durable* once most of the shard's replicas have stored it. It has *read from*
each part that was pending when it was prepared, and that changed a material that it read.

**A ledger,** which is one node's copy of a shard's counts:
- Its counts equal the starting counts plus exactly the changes that it has committed, each once.
- No change takes a count below zero, or is made to a count other than the one that was read.
- A count that it gives out is the committed count plus the pending changes. It names the last
  transaction that made one of those.
- A part commits only after all that it read from has, and an outcome never changes.
- An abort undoes all that read from it, directly or through others, and nothing else.

**A leader,** for as long as it leads:
- It lets one transaction at a time hold a material's lock, and grants it with the ledger's counts.
- Once it hears that a transaction is given up, that transaction holds none of its locks, and never
  gets one or waits for one again.
- It prepares a part just when that part is new, holds a lock that this leader granted, and read
  counts that are still current. It refuses only a new one that lacks such a lock or such counts.
- It votes yes for a part only once it knows that the part is durable, and all that the part read from
  has committed.
- It commits a part only once that's durable, and each of the transaction's other shards has voted
  yes or one of them has reported the commit.
- It tells crews and shards only the outcomes in its ledger.
- It undoes a prepared part only when another shard reports an abort, and then undoes only that
  transaction and what's built on it.
- Without such a report, it aborts a new part in only two cases: its refusal of the part has become
  durable, or it granted the part's lock and the part leaned on a transaction that aborted.
- It logs only what it has itself prepared, committed, aborted or refused.
- It asks its ledger only for steps that the ledger allows, so the ledger's rules hold for it.

**A crew:**
- It sends no part until each of the job's shards has granted it a lock.
- A part lists all the job's shards, and all that the crew read on that one, with whom it leans on.
  It makes that shard's changes, or none at all if any of the job's counts is too low.
- No part takes more than the count that it read.
- Once it has started a job, it moves on just when it hears that the job committed, or gives it up.
  It tries again just when it hears of an abort, and hasn't been told that the time is up.
- It gives up only a job that has a deadline, and only once it's told that the time is up. It does so
  at once, unless it has all its locks and enough stock, and so may have sent changes. In that case it
  gives up just if that try aborts.
- As it gives up, it tells each shard whose lock it has, and the next one that it needs.
- It asks for no lock and sends no part for a job until it's told that every job in its `after` list
  was done.
- It skips a job just when it has been told the answers of that whole list, and one wasn't "done". It
  names the first of those.
- It gives a job one final answer, as it moves on. After a commit, that's "out of stock" if a count
  that it read was too low, and otherwise "done", even past the deadline.

**A replica's log:**
- Its term, which numbers the elections, never goes back. The vote that it has recorded for a term
  never changes. That it sends no other vote is only tested.
- A leader counts an entry as durable only when its tally says that most replicas have stored it.
- A leader isn't told that an entry is durable until the log says so.

**The command** prints a report or answers only for runs that have passed the audit. A trace is
printed before the audit.

**Where the proofs stop:**
- A node takes what it's told on trust. That includes other jobs' answers, that a deadline has passed,
  and what other replicas have stored. That those are true and timely is only audited or tested.
- No proof spans a change of leader. A new leader trusts the log, and knows nothing of the old one's
  locks or give-ups. An old one that's cut off may still be granting the same locks. So it's audited,
  and not proved, that an answer survives a failure.
- They don't say that any message arrives or any job finishes, or that the program can't panic, as it
  would if a count overflowed.

### Checked as it runs
The program stops if a replica is given a record that its ledger can't take, if a log would lose an
entry that it knew to be durable, or if a grant lacks a reading that the crew needs. So the proofs
about a replica's own ledger rest on the first of those checks.

At the end of every run, src/audit.stet checks these across all the nodes:
- No commit was reported before the transaction was durable on every shard, and all that it read
  from had been reported committed. None read from a transaction that aborted, and no answer was
  taken back.
- Each writer that a leader named had changed that material, and left the count that was read. A
  waiting shard named none.
- Every abort read from an aborted transaction, or had a part that never became durable on a shard
  whose leader was replaced, or changed nothing and came after its job was given up.
- Running the committed transactions one at a time gives the same readings, the same "out of stock"
  answers and the same final counts on every replica. Every job that wasn't skipped or given up
  committed once, and every replica committed just the transactions that were answered "committed".
- Every job got one final answer. It was "done" just if the job's changes were committed, and unless
  the job was skipped or given up, it came after that commit was reported.
- No try of a job began before all that it's after were answered "done". A skip came after all their
  answers, and named the first that wasn't "done".
- No job was given up before its deadline, without one, or while it had sent changes that no shard
  had answered. No try began after its job's deadline, and an answer came later than that only if the
  last try had sent changes.

A part counts as durable there once a replica says so, and the simulator finds it in the logs of
most of that shard's replicas. A run doesn't end while any shard's leader still has a lock out.

### Only tested
- That the protocol always passes that audit and finishes, under crashes, cut-off leaders, and lost,
  late and repeated messages. That includes a lone job on up to 50 shards at up to 45% loss.
- That a job that's given up stops no other from finishing, even if a shard doesn't hear of it, and
  that nothing is submitted after its deadline.
- That a shard's replicas agree on one log, and that a leader's records add up to its own ledger.
- That a replica passes on its leader's messages, and that locks are granted in turn.
- The simulator's failures, staged or drawn, and that none strikes a leader that has been replaced.
- That a trace shows every abort, with a true reason, before a crew hears of it.
- The audit itself, and the report's figures and warnings.
- Reading a day, and listing its answers. Generated days are compared with a plain model.
- That a job is shown and counted as late just if it was done after its deadline.

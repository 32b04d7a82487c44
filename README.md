# lean: commits that lean on commits

A shop fitting firm's crews all update the same few material counts. The counts are divided among
*shards*, and each shard is a group of *replicas*, one of which leads. A change is safe only once most
of the replicas have stored it, and waiting for that between one update and the next is slow.

So here a shard shows a result to the next transaction while it's still being replicated. That
transaction *leans* on the first: its reply waits until the first has committed, and it's undone if
the first aborts.

This program shows what leaning gains and what it costs. It runs the same jobs twice on a simulated
network, once leaning and once waiting, and fails leaders at awkward moments. It then audits both runs
and compares them. The main rules of each node are proved. That the nodes keep the rules together is
audited in every run and tested, but isn't proved. [How sure it is](#how-sure-it-is) has the details.

## A first run
Build the program, and run it with no options:

    stet build
    tmp/main

It makes up 50 jobs for each of eight crews, and prints this report. Times are simulated, so the same
options always give the same report.

    8 crews did 400 jobs on 4 materials, kept by 3 shards of 3 replicas (seed 1).

                                   leaning       waiting
    time for all jobs         2,190.477 ms  7,681.297 ms
    mean wait                    43.172 ms    150.886 ms
    longest wait                664.182 ms    627.101 ms
    leader failures                      4             4
    transactions                       435           404
      leaned on another                429             0
      committed a change               394           396
      found too little stock             6             4
      aborted with a leader              2             4
      aborted in a cascade              33             0

    Time saved: 5,490.820 ms, or 71.5% of the time with waiting.

    Dependency chains (each transaction's place in a line of unanswered ones):
      1   14  ####
      2   16  #####
      3   19  ######
      4   37  ###########
      5  125  ###################################
      6  144  ########################################
      7   64  ##################
      8   16  #####
      longest: T0.1 <- T1.1 <- T5.1 <- T3.1 <- T2.1 <- T7.1 <- T4.1 <- T6.1

    Leader failures:
      at 249.762 ms, shard 2 replica 0 was cut off just after preparing, before replication
      at 736.075 ms, shard 2 replica 2 crashed just after preparing, before replication
      at 953.042 ms, shard 2 replica 1 crashed in the middle of an abort
      at 1,839.118 ms, shard 0 replica 0 was cut off just after preparing, before replication

    Cascaded aborts:
      T3.11 took 17 with it: T2.11, T7.11, T4.11, T6.11, T1.12, T5.12, T0.12, T6.12, T3.12, T4.12, (7 more)
      T5.24 took 16 with it: T4.24, T1.24, T0.24, T3.24, T7.23, T2.23, T6.24, T7.24, T2.24, T5.25, (6 more)

    Counts:     start  committed  final
      shelves     100        -90     10
      brackets    100        -68     32
      panels      100       +131    231
      rails       100        -72     28

    Audit: both runs kept every rule.

### Reading the report
- **The table** compares the two runs. A job's *wait* runs from its start until its crew has its final
  answer. Each try of a job is one *transaction*, and a job is tried again if that aborts. So leaning
  took 435 transactions to do 400 jobs: 2 were lost with a failed leader, and 33 fell in a *cascade*
  because they had leaned on an aborted one.
- **Time saved** is the verdict, and reads `Time lost` if leaning was slower. A warning follows it if
  the runs gave up or skipped different numbers of jobs, or met different numbers of failures, since
  either skews the comparison. The sections below it describe the leaning run.
- **Dependency chains** shows how deep the leaning went. Here 144 transactions were each the sixth in
  a line of unanswered ones. `T3.11` is crew 3's eleventh transaction, and `A <- B` means that B leans
  on A.
- **Leader failures** says when each leader failed, and what it had just done.
- **Cascaded aborts** lists each transaction that a failure aborted and that took others with it.
- **Counts** shows that each final count is its starting count plus the committed changes.
- **Audit** says that both runs passed [the audit](#checked-as-it-runs). If one doesn't, the program
  names the broken rule and prints no report.

### Other things to try
`tmp/main --help` lists every option. This shows the time saved on slower replicas, with no luck of
failures in it:

    tmp/main --failures 0 --replication 40ms

This fails leaders just after they vote, on a network that loses and repeats messages:

    tmp/main --failures 20 --fail-at vote --loss 10 --repeats 10 --seed 7

This prints each event of a small leaning run before its report:

    tmp/main --crews 3 --jobs 2 --materials 2 --shards 2 --failures 1 --fail-at prepare --trace leaning

The exit code is 0 for a report, 1 if the audit finds a broken rule, and 2 for a wrong option or day.
It's 3 if a run stalls (see [Limits](#limits)), and 101 if the output can't be written or a check
inside a node fails.

## A firm's own day
To run your own materials and jobs, write them in a file. Save this as `monday.txt`:

    # Monday
    material shelves 10
    material brackets 4

    job van bob: shelves +5
    job cafe ann after van: shelves -12, brackets -4
    job bank cat after cafe: shelves -4, brackets -1
    job polish bob after van, bank: shelves -1
    fail cafe shelves prepare cut-off
    deadline cafe 1s

Then run it:

    tmp/main --day monday.txt --answers leaning

That audits both runs, and prints each job's answer in the leaning one, and then the final counts:

    van: done
    cafe: done
    bank: out of stock (shelves 3 of 4, brackets 0 of 1)
    polish: skipped (after bank)
    shelves = 3
    brackets = 0

`--answers waiting` does the same for the waiting run. Without `--answers`, you get the report. The
report and the trace use the file's names, and `cafe.2` is that job's second try. `--day` takes the
place of `--crews`, `--jobs`, `--materials` and `--stock`.

### Writing a day
- A name is a word without commas or colons. A material or a job is declared once, before it's used.
  A bad file is refused before anything runs, with the number of its first bad line.
- `material NAME COUNT` gives a starting count, from 0 to 1000000000. Materials are dealt among the
  shards in file order.
- `job NAME CREW: CHANGES` makes all its changes or none. Each amount has a sign, and a size from 1 to
  1000000000. Crews work at once, each through its jobs in file order.
- `after A, B` holds a job, and so its crew, until those jobs have their final answers. It then starts
  if they were all done, and is otherwise skipped. The time for which it's held isn't part of its
  wait, and a skipped job has no wait.
- `fail JOB MATERIAL MOMENT KIND` fails the leader of that material's shard, just after it first does
  `grant`, `prepare`, `vote` or `commit` for any try of that job. KIND is `crash` or `cut-off`. The
  failure lasts 30 ticks, where a tick is a little over the slowest round trip. A line strikes at most
  once a run, and never a leader that's still failed or has been replaced. No other failures are drawn
  unless you give `--failures`.
- `deadline JOB TIME` limits that job's wait, in both runs. TIME is written as for `--hop`, from 1us to
  1m, and a job has at most one. If the job has no answer when the time is up, its crew lets go of its
  locks and goes on to the next. Its answer is `given up`, those after it are skipped, and the report
  counts it in the row `jobs given up`.
- **Changes that have already gone to the shards can't be called back at the deadline,** since they
  may have committed. The crew waits to hear, and the job is then `done (late)`, or is given up if
  that try aborted. So a wait can outlast its deadline, most of all when a leader fails.
- A late job counts as done, for the counts and for the jobs after it, and the report's last row is
  `jobs done late`. An answer at the deadline's very moment is in time.

## Limits
- **A run may stall when most messages are lost.** A job needs each of its shards to keep one leader
  from its lock until its part is durable, so a job on many shards stalls sooner. A lone job on up to
  50 shards finishes at up to 45% loss. The table below shows where stalls begin beyond that.
- **A lost message may still arrive as a repeat,** so `--repeats` takes back some of `--loss`. With
  both, the network is kinder than `--loss` alone says.
- **A run keeps its whole history in memory.** Eight crews do 800,000 jobs in under a minute, and that
  takes 2.6 GB.
- **Thousands of crews are slow,** since time grows with the square of how many transactions wait in
  one line. With one job each, 4,000 crews take about 5 seconds. With the default 50 jobs each,
  `--crews 1000` took 20 seconds, while eight crews did as many jobs in under 2.
- **Only leaders fail.** Crews never do, and a replica's disk is never lost.
- **`--hop` and `--replication` are from 1us to 1m,** so that the simulated clock doesn't run out.

This is where a lone job's stalls begin, with the default replicas and delays. Each row is from 20
seeds, or 8 on 200 shards.

| The job's shards | No seed stalled at | Some stalled at |
|-:|-:|-:|
| 1 | 85% loss | 90% |
| 10 | 75% | 80% |
| 20 | 70% | 75% |
| 50 | 65% | 70% |
| 200 | 60% | 65% |

## How it works
1. A crew locks and reads its counts, one shard at a time. Each count comes with the undecided
   transaction that wrote it, if there is one.
2. It sends each shard its part, with what it read there. If that's still current, the leader logs
   the part and **frees the lock at once**, so the next crew reads the new count. A waiting shard
   would keep it hidden until the outcome.
3. A shard votes yes to the others once the part is durable **and all it read from has committed**.
   When every shard has voted yes, the transaction has committed, and the crew is told.
4. A new leader refuses a transaction whose lock or part was lost with the old one. Each shard then
   undoes that transaction and all that's built on it, and the crews start those jobs again.

### Where the code is
- The nodes' rules are in src/crew.stet, src/leader.stet and src/replica.stet, on top of
  src/ledger.stet, src/locks.stet and src/raft.stet. Their messages are in src/protocol.stet.
- None of those uses a clock or a network, which src/simulation.stet supplies. src/failures.stet says
  which failure comes next, src/outages.stet says whom it may strike, and src/stalls.stet spots a stall.
- A run leaves a history (src/history.stet), from which the audit, the report and the answers are made.
- A module's tests are beside it. Those of whole runs are in src/run_tests/, and those of the command
  are in src/command_tests/, with a file for each topic. The scripts in test/ run the built program.

`stet prove` checks the proofs, and `stet test --scripts` runs all the tests. NOTES.md lists the rules
that must always hold, and the smaller ones that this page leaves out.

## How sure it is
Each proof is about one node, and holds for any messages in any order. **That the nodes keep the
rules together isn't proved.** That's audited in every run, and tested.

### Proved
A *part* is one shard's share of a transaction. It's *pending* from when it's prepared until it
commits or aborts, and *durable* once most of the shard's replicas have stored it. It has *read from*
each part that was pending when it was prepared, and that changed a material that it read.

**A ledger,** which is one node's copy of a shard's counts:
- Its counts equal the starting counts plus exactly the changes that it has committed, each once.
- No change takes a count below zero, or is made to a count other than the one that was read.
- A count that it gives out is the committed count plus the pending changes. It names the last
  transaction that made one of those.
- A part commits only after all that it read from has, and an outcome never changes.
- An abort undoes all that read from it, directly or through others, and nothing else.

**A leader,** for as long as it leads:
- It lets one transaction at a time hold a material's lock, and grants it with the ledger's counts.
- Once it hears that a transaction is given up, that transaction holds none of its locks, and never
  gets one or waits for one again.
- It prepares a part just when that part is new, holds a lock that this leader granted, and read
  counts that are still current. It refuses only a new one that lacks such a lock or such counts.
- It votes yes for a part only once it knows that the part is durable, and all that the part read from
  has committed.
- It commits a part only once that's durable, and each of the transaction's other shards has voted
  yes or one of them has reported the commit.
- It tells crews and shards only the outcomes in its ledger.
- It undoes a prepared part only when another shard reports an abort, and then undoes only that
  transaction and what's built on it.
- Without such a report, it aborts a new part in only two cases: its refusal of the part has become
  durable, or it granted the part's lock and the part leaned on a transaction that aborted.
- It logs only what it has itself prepared, committed, aborted or refused.
- It asks its ledger only for steps that the ledger allows, so the ledger's rules hold for it.

**A crew:**
- It sends no part until each of the job's shards has granted it a lock.
- A part lists all the job's shards, and all that the crew read on that one, with whom it leans on.
  It makes that shard's changes, or none at all if any of the job's counts is too low.
- No part takes more than the count that it read.
- Once it has started a job, it moves on just when it hears that the job committed, or gives it up.
  It tries again just when it hears of an abort, and hasn't been told that the time is up.
- It gives up only a job that has a deadline, and only once it's told that the time is up. It does so
  at once, unless it has all its locks and enough stock, and so may have sent changes. In that case it
  gives up just if that try aborts.
- As it gives up, it tells each shard whose lock it has, and the next one that it needs.
- It asks for no lock and sends no part for a job until it's told that every job in its `after` list
  was done.
- It skips a job just when it has been told the answers of that whole list, and one wasn't "done". It
  names the first of those.
- It gives a job one final answer, as it moves on. After a commit, that's "out of stock" if a count
  that it read was too low, and otherwise "done", even past the deadline.

**A replica's log:**
- Its term, which numbers the elections, never goes back. The vote that it has recorded for a term
  never changes. That it sends no other vote is only tested.
- A leader counts an entry as durable only when its tally says that most replicas have stored it.
- A leader isn't told that an entry is durable until the log says so.

**The command** prints a report or answers only for runs that have passed the audit. A trace is
printed before the audit.

**Where the proofs stop:**
- A node takes what it's told on trust. That includes other jobs' answers, that a deadline has passed,
  and what other replicas have stored. That those are true and timely is only audited or tested.
- No proof spans a change of leader. A new leader trusts the log, and knows nothing of the old one's
  locks or give-ups. An old one that's cut off may still be granting the same locks. So it's audited,
  and not proved, that an answer survives a failure.
- They don't say that any message arrives or any job finishes, or that the program can't panic, as it
  would if a count overflowed.

### Checked as it runs
The program stops if a replica is given a record that its ledger can't take, if a log would lose an
entry that it knew to be durable, or if a grant lacks a reading that the crew needs. So the proofs
about a replica's own ledger rest on the first of those checks.

At the end of every run, src/audit.stet checks these across all the nodes:
- No commit was reported before the transaction was durable on every shard, and all that it read
  from had been reported committed. None read from a transaction that aborted, and no answer was
  taken back.
- Each writer that a leader named had changed that material, and left the count that was read. A
  waiting shard named none.
- Every abort read from an aborted transaction, or had a part that never became durable on a shard
  whose leader was replaced, or changed nothing and came after its job was given up.
- Running the committed transactions one at a time gives the same readings, the same "out of stock"
  answers and the same final counts on every replica. Every job that wasn't skipped or given up
  committed once, and every replica committed just the transactions that were answered "committed".
- Every job got one final answer. It was "done" just if the job's changes were committed, and unless
  the job was skipped or given up, it came after that commit was reported.
- No try of a job began before all that it's after were answered "done". A skip came after all their
  answers, and named the first that wasn't "done".
- No job was given up before its deadline, without one, or while it had sent changes that no shard
  had answered. No try began after its job's deadline, and an answer came later than that only if the
  last try had sent changes.

A part counts as durable there once a replica says so, and the simulator finds it in the logs of
most of that shard's replicas. A run doesn't end while any shard's leader still has a lock out.

### Only tested
Tests cover each of these, but no proof does:
- The protocol passes that audit and finishes, under crashes, cut-off leaders, and lost, late and
  repeated messages. That includes a lone job on up to 50 shards at up to 45% loss.
- A job that's given up stops no other from finishing, even if a shard doesn't hear of it, and nothing
  is submitted after its deadline.
- A shard's replicas agree on one log, and a leader's records add up to its own ledger.
- A replica passes on its leader's messages, and locks are granted in turn.
- Staged and drawn failures strike at their moments, and none strikes a leader that has been replaced.
- A run that makes no progress is stopped as stalled.
- A trace shows every abort, with a true reason, before a crew hears of it.
- The audit notices a broken rule, and the report's figures and warnings are right.
- A day is read as it was written, and its answers are listed correctly. Generated days are compared
  with a plain model.
- A job is shown and counted as late just if it was done after its deadline.

# lean: commits that lean on commits

A shop fitting firm's crews all update the same few material counts, which are kept by replicated
shards. Here a shard shows a prepared result to the next transaction while it's still being
replicated. That transaction *leans* on the first: its reply waits until the first has committed,
and it's undone if the first aborts.

The command runs the same jobs twice on a simulated network, once leaning and once waiting, and
fails leaders at awkward moments. It audits both runs, and reports the time saved, the dependency
chains and the cascaded aborts.

## Running it
`stet build` writes the program to tmp/main.

    tmp/main                                    # 8 crews, 400 jobs and 4 leader failures
    tmp/main --failures 0 --replication 40ms    # the time saved, with no luck of failures in it
    tmp/main --failures 20 --fail-at vote --loss 10 --repeats 10 --seed 7
    tmp/main --crews 3 --jobs 2 --materials 2 --shards 2 --failures 1 --fail-at prepare --trace leaning
    tmp/main --help

`T3.8` is crew 3's eighth transaction, and `A <- B` means that B leans on A. Times are simulated, and
the same options always give the same report. The exit code is 1 if the audit finds a broken rule,
2 for a wrong option, and 3 if a run stalls, as it may when most messages are lost.

A run keeps its whole history in memory. 800,000 jobs take about 50 seconds and 2.3 GB.

## How it works
1. A crew locks and reads its counts, one shard at a time. Each count comes with the undecided
   transaction that wrote it, if there is one.
2. It sends each shard its part. The leader logs the part and **frees the lock at once**, so the next
   crew reads the new count. A waiting shard would keep it hidden until the outcome.
3. A shard votes yes to the others once the part is durable **and all it read from has committed**.
   When every shard has voted yes, the transaction has committed, and the crew is told.
4. A new leader refuses a transaction whose lock or part was lost with the old one. Each shard then
   undoes that transaction and all that's built on it, and the crews start those jobs again.

The nodes' rules are in src/crew.stet, src/leader.stet and src/replica.stet, on top of
src/ledger.stet, src/locks.stet and src/raft.stet. Their messages are in src/protocol.stet. None of
them uses a clock or a network, which src/simulation.stet supplies.

## How sure it is
**Proved, for one replica's ledger:**
- Its counts equal the starting counts plus exactly the changes that it has committed, each once.
- An abort leaves nothing pending that names an aborted transaction as one that it read from, and
  undoes only what can be traced back to that abort.
- An outcome never changes, and nothing has committed unless all that it names has. These two rest
  on conditions that are checked on every call, and that stop the program if they fail.
- A count that differs from the committed one always comes with a writer to depend on. That it's
  the right writer is only tested.

**Checked at the end of every run,** by src/audit.stet, across all the nodes:
- No commit was reported before the transaction, and all that it read from, was durable on every
  shard. None read from a transaction that aborted, and no answer was taken back.
- Every abort read from an aborted transaction, or had its lock from a leader that was replaced.
- Running the committed transactions one at a time gives the same readings, the same "out of stock"
  answers and the same final counts on every replica. Every job was done once.

**Only tested:** that the protocol always passes that audit and finishes, under crashes, cut-off
leaders, and lost, late and repeated messages. So are the replicated log, the locks, the audit
itself and the report's figures.
